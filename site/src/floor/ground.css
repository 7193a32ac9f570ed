.tile { fill: var(--floor); stroke: var(--grout); stroke-width: 1.5 }
.wall { fill: none; stroke: var(--wall); stroke-width: 4 }
.ruler text { fill: var(--muted-foreground); font-size: 12px; text-anchor: middle; dominant-baseline: central }

.specks { fill: var(--dust) }
.wash { fill: var(--dust); opacity: 0.16 }
.grain { opacity: 0.55 }
.rim { fill: none; stroke: var(--dust); stroke-width: 1.5; stroke-dasharray: 5 3 }
.zone { transition: opacity 150ms }
.zone.faded { opacity: 0.35 }
