.paper {
  container-type: inline-size;
  max-width: 76rem;
  margin-inline: auto;
  padding: 1.5rem 1.5rem 1.75rem 2.25rem;
  border-top: 5px solid var(--primary);
  border-radius: 3px;
  background: var(--paper);
  color: var(--ink);
  font-family: var(--font-heading);
  box-shadow: 0 1px 2px #0002, 0 10px 30px -12px #0003;
  print-color-adjust: exact;
}

header { margin-bottom: 1rem; text-align: center }
h1 { margin: 0 0 0.3rem; font-size: 1.75rem; font-weight: 600; overflow-wrap: anywhere }
dl { display: flex; flex-wrap: wrap; justify-content: center; gap: 0.1rem 1.5rem; margin: 0 }
dl div { display: flex; align-items: baseline; gap: 0.4rem }
dd { margin: 0; font-size: 1rem }

dt, h2 {
  color: var(--primary-text);
  font: 600 0.7rem var(--font-sans);
  letter-spacing: 0.08em;
  text-transform: uppercase;
}

h2 { margin: 0.8rem 0 0; overflow-wrap: anywhere }
.cycles > h2 { break-before: avoid }
.blank { margin: 3rem 0; color: var(--muted-foreground); text-align: center }

/* The type shrinks to keep a cycle on one line. Past its least size, a cycle folds between angas. */
.cycles {
  --lift: 0em;

  /* Every beat gets the same share of the room that's left by a whole cycle and its bar lines, so
     the lines of a folded cycle aren't stretched. The 0.1px keeps rounding from folding a beat. */
  --stretch: max(0.1px, (100cqw - var(--row-width) * 1em - var(--angas) * 1.5px - 4px) / var(--beats));
  font-size: clamp(12px, 100cqw / (var(--row-width) + 1.5), 20px);
}

.cycle { break-inside: avoid; scroll-margin-block: 5rem; border-bottom: 1px solid var(--rule) }

/* Labels are lifted over a landing's flag, in a cycle where it might stand among them. */
.cycle:has(:global(.label)):has(
  :global(.flag.missed), :global(.finish .label), :global(.cell:not(.finish) > .flag)
) { --lift: 1em }

/* The later cycles of a long sheet are laid out only when they're in view. That clips them, so their
   boxes are stretched to take in their numbers. */
@media screen {
  .cycle:nth-of-type(n + 9) {
    content-visibility: auto;
    contain-intrinsic-block-size: auto 5.3em;
    margin-left: -1.4rem;
    padding-left: 1.4rem;
    border-image: linear-gradient(to right, transparent 1.4rem, var(--rule) 0) 1;
  }
}

.angas { position: relative; display: flex; flex-wrap: wrap }

.anga {
  display: flex;
  flex-wrap: wrap;
  row-gap: calc(1.45em + var(--lift));
  margin-block: calc(1.05em + var(--lift)) 0.4em;
}

/* These are the beats, and the ruler's counts. One that's wider than the paper leaves 5px for the
   double bar. */
.anga > :global(*) {
  box-sizing: content-box;
  flex: none;
  width: calc(var(--width) * 1em + var(--stretch));
  max-width: calc(100cqw - 5px);
}

.anga > :global(:last-child) { border-right: 1.5px solid var(--ink) }
.anga:last-child > :global(:last-child) { border-right: 5px double var(--ink) }
.anga > :global(:not(:first-child)) { box-shadow: -1px 0 var(--rule) }

.ruler { border-bottom: 1.5px solid var(--ink) }
@media screen and (width >= 60rem) {
  .ruler {
    position: sticky;
    top: -1rem;
    z-index: 1;
    padding-top: 0.25rem;
    background: var(--paper);
    box-shadow: -2rem 0 var(--paper);
  }
}

.ruler .anga { row-gap: 0.3em; margin-block: 0 0.3em }

.count {
  display: flex;
  flex-wrap: wrap;
  align-items: baseline;
  align-content: start;
  font-family: var(--font-sans);
}

.count.now { border-radius: 3px; background: var(--glow) }
.count b { padding-left: 0.5em; font-size: 0.8em }
.count small { padding-inline: 0.4em 0.2em; color: var(--muted-foreground); font-size: 0.72em }

.cycle-number {
  position: absolute;
  top: calc(2.9em + var(--lift) / 0.72);
  right: calc(100% + 0.6rem);
  color: var(--muted-foreground);
  font: 0.72em var(--font-sans);
}

footer { margin-top: 0.9rem }

@media screen and (width < 40rem) {
  .paper { padding: 1rem 0.6rem 1rem 1.4rem }
  h1 { font-size: 1.4rem }
  dd { font-size: 0.9rem }
  .cycle-number { right: calc(100% + 0.35rem) }
}

@media print {
  .paper { padding: 0 0 0 1.5rem; border: 0; background: none; box-shadow: none }
  .cycles { font-size: clamp(10px, 100cqw / (var(--row-width) + 1.5), 18px) }
}
