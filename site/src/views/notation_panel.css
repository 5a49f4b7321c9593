.editor { --code-min-height: 12rem; --code-max-height: max(12rem, 100dvh - 32rem) }

.problems { display: grid; gap: 0.25rem; margin: 0; padding: 0; list-style: none }
.problems:empty { position: absolute }

.problems button {
  display: flex;
  align-items: start;
  justify-content: start;
  gap: 0.5rem;
  width: 100%;
  padding: 0.4rem 0.6rem;
  border-radius: var(--radius);
  background: color-mix(in srgb, var(--miss) 9%, transparent);
  color: var(--miss);
  font-size: 0.85rem;
  overflow-wrap: anywhere;
  text-align: start;
}

.problems :global(svg) { flex: none; margin-top: 0.15rem }

.signs { display: grid; grid-template-columns: auto 1fr; gap: 0.15rem 0.9rem; margin: 0; font-size: 0.82rem }
.signs code { padding: 0; background: none; color: var(--primary-text); font-weight: 600; white-space: pre }
.signs dd { margin: 0; color: var(--muted-foreground) }
