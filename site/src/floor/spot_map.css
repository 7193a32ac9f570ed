.spot { cursor: pointer }
.spot:not(.fewer, .more) circle { fill: var(--steel-line); stroke: transparent; stroke-width: 20 }
text { font-size: 13px; font-weight: 700; text-anchor: middle; dominant-baseline: central }
.fewer circle { fill: var(--primary) }
.fewer text { fill: var(--primary-foreground) }
.more circle { fill: var(--destructive-soft); stroke: var(--destructive); stroke-opacity: 0.35 }
.more text { fill: var(--destructive) }
