/* A beat whose cells don't fit it folds too. Its width is set in paper.css. */
.beat {
  display: flex;
  flex-wrap: wrap;
  row-gap: calc(1.45em + var(--lift));
  min-height: 3.8em;
}

/* A cell's share of its beat is its share of the time, but never less than its label, its lyric
   and the width of its .lines. */
.cell {
  position: relative;
  display: flex;
  flex-basis: 0;
  flex-direction: column;
  align-items: start;
  max-width: 100%;
  line-height: 1;
}

.lines {
  display: grid;
  align-content: end;
  gap: 2px;
  width: calc(var(--width) * 1em);
  min-width: 100%;
  height: max(0.6em, 8px);
}

.lines i { border-top: 1.5px solid var(--ink) }

/* A sign that's a little wide in some font mustn't fold its beat. */
.swara {
  contain: inline-size;
  display: grid;
  align-self: stretch;
  justify-content: start;
  justify-items: center;
  padding-left: 0.2em;
}

.sign { height: 1.1em; font-size: 1.08em; font-weight: 600 }
.dots { display: flex; align-items: center; gap: 0.1em; height: 0.32em }
.dots.above { align-items: end; height: 0.42em }
.dots i { width: 0.28em; height: 0.28em; border-radius: 50%; background: var(--primary-text) }
.outside .swara { color: var(--miss) }
.outside .sign { text-decoration: underline wavy 1px; text-underline-offset: 0.1em }

.lyric {
  width: max-content;
  max-width: calc(100% - 0.25em);
  margin: 0.1em 0.25em 0;
  color: var(--lyric);
  font-size: 0.9em;
  font-style: italic;
  overflow-wrap: anywhere;
}

/* A label stands above its cell, so it takes width from the cell, but no height. --lift is in the
   cell's ems, and the label's are 0.72 of those. */
.label {
  position: relative;
  bottom: calc(var(--lift) / 0.72);
  margin: -1.35em 0.3em 0;
  color: var(--tone, var(--muted-foreground));
  font: 600 0.72em/1.35 var(--font-sans);
  white-space: nowrap;
}

.round-1, .round-2, .round-3 {
  background: color-mix(in srgb, var(--tone) 14%, transparent);
  box-shadow: inset 0 -2px var(--tone);
}

.wait { background: repeating-linear-gradient(135deg, var(--rule) 0 1px, transparent 1px 6px) }

.spare { position: relative }

.flag { position: absolute; inset-block: -0.95em 0; border-left: 2px solid; color: var(--hit) }
.flag.missed { border-left-style: dashed; color: var(--miss) }

.flag::before {
  content: "";
  position: absolute;
  width: 0.9em;
  height: 0.75em;
  background: currentColor;
  clip-path: polygon(0 0, 100% 50%, 0 100%);
}

.cell button {
  position: absolute;
  inset: 0;
  width: 100%;
  height: 100%;
  min-height: 0;
  padding: 0;
  border-radius: 3px;
  background: none;
  cursor: pointer;
}

@media screen {
  .cell button:hover { background: color-mix(in srgb, var(--ink) 8%, transparent) }
  .cell.picked, .cell.sounding { border-radius: 3px; background: var(--glow) }
}
