/* A beat that is wider than the paper folds too. The 5px are for the double bar. */
.beat {
  display: flex;
  flex: 1 0 auto;
  width: calc(var(--width) * 1em);
  max-width: calc(100cqw - 5px);
  flex-wrap: wrap;
  row-gap: 1.05em;
  min-height: 3.8em;
}

/* A cell's share of its beat is its share of the time, unless that would crowd a neighbor. */
.cell {
  position: relative;
  display: flex;
  flex-basis: 0;
  flex-direction: column;
  align-items: start;
  min-width: calc(var(--width) * 1em);
  line-height: 1;
}

.lines { display: grid; align-content: end; gap: 2px; width: 100%; height: max(0.6em, 8px) }
.lines i { border-top: 1.5px solid var(--ink) }
.swara { display: grid; justify-items: center; padding-left: 0.2em }
.sign { height: 1.1em; font-size: 1.08em; font-weight: 600 }
.dots { display: flex; align-items: center; gap: 0.1em; height: 0.32em }
.dots.above { align-items: end; height: 0.42em }
.dots i { width: 0.28em; height: 0.28em; border-radius: 50%; background: var(--primary-text) }
.outside .swara { color: var(--miss) }
.outside .sign { text-decoration: underline wavy 1px; text-underline-offset: 0.1em }

.lyric {
  padding: 0.1em 0 0 0.25em;
  color: var(--lyric);
  font-size: 0.9em;
  font-style: italic;
  white-space: nowrap;
}

.label {
  position: absolute;
  bottom: 100%;
  left: 0.3em;
  color: var(--tone, var(--muted-foreground));
  font: 600 0.72em/1.35 var(--font-sans);
  white-space: nowrap;
}

.round-1, .round-2, .round-3 {
  background: color-mix(in srgb, var(--tone) 14%, transparent);
  box-shadow: inset 0 -2px var(--tone);
}

.wait { background: repeating-linear-gradient(135deg, var(--rule) 0 1px, transparent 1px 6px) }

.spare { position: relative }

.flag { position: absolute; inset-block: -0.95em 0; border-left: 2px solid; color: var(--hit) }
.flag.missed { border-left-style: dashed; color: var(--miss) }
.cell:has(.flag) .label { left: 1.7em }

.flag::before {
  content: "";
  position: absolute;
  width: 0.9em;
  height: 0.75em;
  background: currentColor;
  clip-path: polygon(0 0, 100% 50%, 0 100%);
}

.cell button {
  position: absolute;
  inset: 0;
  width: 100%;
  height: 100%;
  min-height: 0;
  padding: 0;
  border-radius: 3px;
  background: none;
  cursor: pointer;
}

@media screen {
  .cell button:hover { background: color-mix(in srgb, var(--ink) 8%, transparent) }
  .cell.picked, .cell.sounding { border-radius: 3px; background: var(--glow) }
}
