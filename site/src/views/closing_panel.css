.pair { display: grid; grid-template-columns: repeat(2, minmax(0, 1fr)); align-items: start; gap: 0.85rem }
.pair select, .pair input { width: 100%; min-width: 0 }
.swaras { font-family: var(--font-mono) }
.place { display: grid; grid-template-columns: repeat(2, minmax(0, 1fr)); gap: 0.375rem }
.place > span { grid-column: 1 / -1 }
.actions { margin-top: 0.5rem }
.actions button:not(.primary) { background: var(--background) }

figure { display: grid; grid-template-columns: 1.25fr 1fr; align-items: center; gap: 1rem; margin: 0 }
figcaption { color: var(--muted-foreground); font-size: 0.85rem }
figcaption b { display: block; margin-bottom: 0.25rem; color: var(--ink); font-size: 0.95rem }
