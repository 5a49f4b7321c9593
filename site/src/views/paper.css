.paper {
  container-type: inline-size;
  max-width: 76rem;
  margin-inline: auto;
  padding: 1.5rem 1.5rem 1.75rem 2.25rem;
  border-top: 5px solid var(--primary);
  border-radius: 3px;
  background: var(--paper);
  color: var(--ink);
  font-family: var(--font-heading);
  box-shadow: 0 1px 2px #0002, 0 10px 30px -12px #0003;
  print-color-adjust: exact;
}

header { margin-bottom: 1rem; text-align: center }
h1 { margin: 0 0 0.3rem; font-size: 1.75rem; font-weight: 600; overflow-wrap: anywhere }
dl { display: flex; flex-wrap: wrap; justify-content: center; gap: 0.1rem 1.5rem; margin: 0 }
dl div { display: flex; align-items: baseline; gap: 0.4rem }
dd { margin: 0; font-size: 1rem }

dt, h2 {
  color: var(--primary-text);
  font: 600 0.7rem var(--font-sans);
  letter-spacing: 0.08em;
  text-transform: uppercase;
}

h2 { margin: 0.8rem 0 0; overflow-wrap: anywhere }
.blank { margin: 3rem 0; color: var(--muted-foreground); text-align: center }

/* The type shrinks to keep a cycle on one line. Past its least size, a cycle folds between angas. */
.cycles { font-size: clamp(12px, 100cqw / (var(--row-width) + 1.5), 20px) }
.cycle { break-inside: avoid; scroll-margin-block: 5rem; border-bottom: 1px solid var(--rule) }

/* The later cycles of a long sheet are laid out only when they're in view. That clips them, so their
   boxes are stretched to take in their numbers. */
@media screen {
  .cycle:nth-of-type(n + 9) {
    content-visibility: auto;
    contain-intrinsic-block-size: auto 5.3em;
    margin-left: -1.4rem;
    padding-left: 1.4rem;
    border-image: linear-gradient(to right, transparent 1.4rem, var(--rule) 0) 1;
  }
}

.angas { position: relative; display: flex; flex-wrap: wrap }

.anga {
  display: flex;
  flex: var(--beats) 1 auto;
  flex-wrap: wrap;
  margin-block: 1.05em 0.4em;
  border-right: 1.5px solid var(--ink);
}

.anga:last-child { border-right: 5px double var(--ink) }

.beat, .count {
  position: relative;
  display: flex;
  flex: 1 0 auto;
  width: calc(var(--width) * 1em);
  box-shadow: -1px 0 var(--rule);
}

.beat { min-height: 3.8em }
.beat:first-child, .count:first-child { box-shadow: none }

.ruler { border-bottom: 1.5px solid var(--ink) }
@media screen and (width >= 60rem) {
  .ruler {
    position: sticky;
    top: -1rem;
    z-index: 1;
    padding-top: 0.25rem;
    background: var(--paper);
    box-shadow: -2rem 0 var(--paper);
  }
}

.ruler .anga { margin-block: 0 0.3em }
.count { align-items: baseline; gap: 0.3em; overflow: hidden; font-family: var(--font-sans) }
.count b { padding-left: 0.5em; font-size: 0.8em }
.count small { color: var(--muted-foreground); font-size: 0.72em }

.cycle-number {
  position: absolute;
  top: 2.9em;
  right: calc(100% + 0.6rem);
  color: var(--muted-foreground);
  font: 0.72em var(--font-sans);
}

/* A cell's share of its beat is its share of the time, unless that would crowd a neighbor. */
.cell {
  position: relative;
  display: flex;
  flex-basis: 0;
  flex-direction: column;
  align-items: start;
  min-width: calc(var(--width) * 1em);
  line-height: 1;
}

.lines { display: grid; align-content: end; gap: 2px; width: 100%; height: max(0.6em, 8px) }
.lines i { border-top: 1.5px solid var(--ink) }
.swara { display: grid; justify-items: center; padding-left: 0.2em }
.sign { height: 1.1em; font-size: 1.08em; font-weight: 600 }
.dots { display: flex; align-items: center; gap: 0.1em; height: 0.32em }
.dots.above { align-items: end; height: 0.42em }
.dots i { width: 0.28em; height: 0.28em; border-radius: 50%; background: var(--primary-text) }
.outside .swara { color: var(--miss) }
.outside .sign { text-decoration: underline wavy 1px; text-underline-offset: 0.1em }

.lyric {
  padding: 0.1em 0 0 0.25em;
  color: var(--lyric);
  font-size: 0.9em;
  font-style: italic;
  white-space: nowrap;
}

.label {
  position: absolute;
  bottom: 100%;
  left: 0.3em;
  color: var(--tone, var(--muted-foreground));
  font: 600 0.72em/1.35 var(--font-sans);
  white-space: nowrap;
}

.round-1, .round-2, .round-3 {
  background: color-mix(in srgb, var(--tone) 14%, transparent);
  box-shadow: inset 0 -2px var(--tone);
}

.wait { background: repeating-linear-gradient(135deg, var(--rule) 0 1px, transparent 1px 6px) }

.spare { position: relative }
footer { margin-top: 0.9rem }

.flag { position: absolute; inset-block: -0.95em 0; border-left: 2px solid; color: var(--hit) }
.flag.missed { border-left-style: dashed; color: var(--miss) }
.cell:has(.flag) .label { left: 1.7em }

.flag::before {
  content: "";
  position: absolute;
  width: 0.9em;
  height: 0.75em;
  background: currentColor;
  clip-path: polygon(0 0, 100% 50%, 0 100%);
}

.cell button { position: absolute; inset: 0; width: 100%; height: 100%; min-height: 0; padding: 0; border-radius: 3px; background: none; cursor: pointer }

@media screen {
  .cell button:hover { background: color-mix(in srgb, var(--ink) 8%, transparent) }
  .cell.picked, .cell.sounding, .count.now { border-radius: 3px; background: var(--glow) }
}

@media screen and (width < 40rem) {
  .paper { padding: 1rem 0.6rem 1rem 1.4rem }
  h1 { font-size: 1.4rem }
  dd { font-size: 0.9rem }
  .cycle-number { right: calc(100% + 0.35rem) }
}

@media print {
  .paper { padding: 0 0 0 1.5rem; border: 0; background: none; box-shadow: none }
  .cycles { font-size: clamp(10px, 100cqw / (var(--row-width) + 1.5), 18px) }
}
