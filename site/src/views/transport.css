.transport { --gap: 0.7rem; margin-left: auto }
button { min-width: 5.25rem }
input[type="range"] { width: 7rem }
.tempo { min-width: 3.6rem; font-variant-numeric: tabular-nums }
