.wheel { width: 100%; max-width: 15rem; margin-inline: auto }
text { fill: var(--ink); text-anchor: middle; dominant-baseline: central }
.rim { fill: var(--paper); stroke: var(--rule); stroke-width: 2 }
.total { font: 600 34px var(--font-heading) }
.caption { fill: var(--muted-foreground); font-size: 12px }

.bead circle { fill: var(--desk); stroke: var(--rule) }
.bead text { font-size: 12px; font-weight: 600 }
.bead.clap circle { fill: var(--primary); stroke: var(--primary) }
.bead.clap text { fill: var(--primary-foreground) }
.bead.wave circle { fill: var(--paper); stroke: var(--primary); stroke-width: 2 }

polyline { fill: none }
.thread { stroke: var(--muted-foreground); stroke-width: 1 }
.phrase { stroke: var(--tone); stroke-width: 11 }
.miss { stroke: var(--miss); stroke-width: 4; stroke-dasharray: 3 3 }
.aim { color: var(--hit); fill: currentColor; stroke: currentColor; stroke-width: 2; stroke-linejoin: round }
.aim.missed { color: var(--miss) }
.hand { stroke: var(--ink); stroke-width: 2.5; stroke-linecap: round }
