ol { margin: 0; padding: 0; list-style: none }
li { display: flex; align-items: center; gap: 0.5rem; padding: 0.4rem 0; border-bottom: 1px solid var(--border) }
.name { flex: 1; font: 600 1.05rem var(--font-heading); text-transform: capitalize }
.size { min-width: 4rem; text-align: center; font-variant-numeric: tabular-nums }
