.route { fill: none; stroke-linecap: round; stroke-linejoin: round }
.line { stroke: var(--lane); stroke-width: 2.6 }
