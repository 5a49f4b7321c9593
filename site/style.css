@import "stet/look";

/* The red of kumkum, on warm paper. */
@palette { color: #9d2b22; gray: warm }

:root {
  --font-heading: "Iowan Old Style", "Palatino Linotype", Palatino, Georgia, "Liberation Serif", serif;
  --desk: light-dark(#efe6d6, #171311);
  --paper: light-dark(#fffcf4, #241e1a);
  --ink: light-dark(#2b1d16, #f1e7d8);
  --lyric: light-dark(#6b4a35, #cdb398);
  --rule: light-dark(#e0d3bc, #463b33);
  --glow: light-dark(#fbd980, #6d5014);
  --hit: light-dark(#1d7040, #6fcf97);
  --miss: light-dark(#c02020, #ff8b7e);
}

/* Each of the closing's three phrases has its own color, wherever it's shown. */
.round-1 { --tone: light-dark(#b0600a, #f2ae55) }
.round-2 { --tone: light-dark(#0b7a78, #58cfc9) }
.round-3 { --tone: light-dark(#5847b8, #ada0ff) }

.app { display: flex; flex-direction: column }

.top-bar {
  display: flex;
  flex-wrap: wrap;
  align-items: center;
  gap: 0.5rem;
  padding: 0.5rem 1rem;
  border-bottom: 1px solid var(--border);
}

.wordmark { margin-right: 0.75rem; font: 600 1.25rem var(--font-heading); white-space: nowrap }
.wordmark i { color: var(--primary-text) }

.workbench { order: 1; padding: 0.25rem 1rem 1rem }
.panel:not([hidden]) { display: grid; grid-template-columns: minmax(0, 1fr); gap: 0.85rem; padding-top: 0.85rem }
.divider { display: none }
.desk { padding: 0.5rem; background: var(--desk) }

/* A narrow window has the editor below the sheet, which scrolls so as to leave room for it. */
@media screen and (width < 60rem) {
  .desk { max-height: 52dvh; overflow-y: auto }
}

@media screen and (width < 40rem) {
  .top-bar { gap: 0.25rem 0; padding-inline: 0.75rem }
  .top-bar button.ghost { padding-inline: 0.45rem }
  .top-bar button.ghost svg { display: none }
  .wordmark { margin-right: auto; font-size: 1.1rem }
}

/* A wide window has the editor beside the sheet, and each scrolls by itself. */
@media screen and (width >= 60rem) {
  .app {
    display: grid;
    grid-template: auto minmax(0, 1fr) / min(var(--panel-width), 55vw) 5px minmax(0, 1fr);
    height: 100dvh;
  }

  .top-bar { grid-column: 1 / -1 }
  .workbench { position: relative; order: 0; overflow-y: auto }
  .divider { display: block; border-right: 1px solid var(--border); cursor: col-resize }
  .divider:is(:hover, .dragging) { background: var(--primary) }
  .app > main { display: flex; flex-direction: column }
  .desk { flex: 1; overflow-y: auto; padding: 1rem }
}

@media print {
  :root { color-scheme: light }
  .top-bar, .workbench { display: none }
  .desk { padding: 0; background: none }
}
