.route { fill: none; stroke-linecap: round; stroke-linejoin: round }
.line { stroke: var(--lane); stroke-width: 2.3; stroke-dasharray: var(--dashes, none); stroke-linecap: butt }

/* Any wider, and it would hide the lines in the lanes beside it. */
.followed .line { stroke-width: 5 }
.faded { opacity: 0.25 }

/* For a few seconds, the beads travel the way that the product does. */
.beads { stroke: var(--floor); stroke-width: 2.4; stroke-dasharray: 0 16 }
@keyframes travel { to { stroke-dashoffset: -16 } }
@media (prefers-reduced-motion: no-preference) { .beads { animation: travel 900ms linear 8 } }

.glow { opacity: 0.34; filter: drop-shadow(0 0 8px var(--lit)); pointer-events: none }
.lit-stretch { fill: none; stroke: var(--lit); stroke-width: 39; stroke-linecap: round }

.next { stroke: var(--lane); stroke-width: 4; stroke-dasharray: 2 9 }
.markers { pointer-events: none }
.bend { fill: var(--floor); stroke: var(--lane); stroke-width: 4 }
.stop circle { fill: var(--lane); stroke: var(--floor); stroke-width: 2 }
.stop text { fill: var(--floor); font-size: 14px; font-weight: 700; text-anchor: middle; dominant-baseline: central }
