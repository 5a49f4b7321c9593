.transport { --gap: 0.7rem; margin-left: auto }
button { min-width: 5.25rem }
input[type="range"] { width: 7rem }
.tempo { min-width: 3.6rem; font-variant-numeric: tabular-nums }

@media (width < 40rem) {
  .transport { --gap: 0.5rem; flex: 100%; flex-wrap: nowrap }
  button { flex: none; min-width: 4.75rem }
  input[type="range"] { flex: 1; width: 2rem; min-width: 0 }
  .tempo { white-space: nowrap }
}
