.route { fill: none; stroke-linecap: round; stroke-linejoin: round }
.line { stroke: var(--lane); stroke-width: 2.6 }
.followed .line { stroke-width: 5 }
.faded { opacity: 0.25 }

.glow { opacity: 0.34; filter: drop-shadow(0 0 8px var(--lit)); pointer-events: none }
.lit-stretch { fill: none; stroke: var(--lit); stroke-width: 32; stroke-linecap: round }
