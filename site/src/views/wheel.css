.wheel { width: 100%; max-width: 15rem; margin-inline: auto }
text { fill: var(--ink); text-anchor: middle; dominant-baseline: central }
.rim { fill: var(--paper); stroke: var(--rule); stroke-width: 2 }
.total { font: 600 34px var(--font-heading) }
.caption { fill: var(--muted-foreground); font-size: 12px }

.bead circle { fill: var(--desk); stroke: var(--rule) }
.bead text { font-size: 12px; font-weight: 600 }
.bead.clap circle { fill: var(--primary); stroke: var(--primary) }
.bead.clap text { fill: var(--primary-foreground) }
.bead.wave circle { fill: var(--paper); stroke: var(--primary); stroke-width: 2 }
