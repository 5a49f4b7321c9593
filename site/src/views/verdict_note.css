.verdict {
  --tone: var(--hit);
  display: flex;
  gap: 0.6rem;
  padding: 0.6rem 0.8rem;
  border-radius: var(--radius);
  background: color-mix(in srgb, var(--tone) 9%, transparent);
  font: 0.875rem/1.4 var(--font-sans);
  break-inside: avoid;
}

.verdict.missed { --tone: var(--miss) }
.verdict > :global(svg) { flex: none; width: 1.15rem; height: 1.15rem; margin-top: 0.1rem; color: var(--tone) }
strong { color: var(--tone); font-size: 1rem }
p { margin: 0 }
ul { margin: 0; padding: 0; list-style: none; overflow-wrap: anywhere }
ul:not(:last-child) { margin-bottom: 0.35rem }
li b { color: var(--tone) }

/* Between the rows, the headline, the detail and the buttons run on as one paragraph. */
.compact { gap: 0.45rem; margin-block: 0.15rem 0.4rem; padding: 0.25rem 0.5rem; font-size: 0.78rem; overflow-wrap: anywhere }
.compact > :global(svg) { width: 0.95rem; height: 1.1rem; margin-top: 0 }
.compact strong { margin-right: 0.5em; font-size: inherit }
.compact p { display: inline; margin-right: 0.5em }
.compact ul:not(:last-child) { margin-bottom: 0 }
