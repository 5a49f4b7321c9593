ul { margin: 0; padding: 0; list-style: none }
li { display: grid; grid-template-columns: 4.5rem 1fr auto; align-items: center; padding: 0.45rem 0; border-bottom: 1px solid var(--border) }
li label { display: flex; align-items: center; gap: 0.5rem }
b, .western { font: 600 1.15rem var(--font-heading) }
.western { color: var(--primary-text) }
.kind small { color: var(--muted-foreground) }
.omitted :is(b, span) { color: var(--muted-foreground); text-decoration: line-through }
