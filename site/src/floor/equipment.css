.station { cursor: grab; outline: none }
.station:hover:not(.lit) .body { stroke: var(--foreground) }
.station[aria-pressed="true"] .body { stroke: var(--foreground); stroke-width: 3 }
.station:focus-visible .body { stroke: var(--ring); stroke-width: 4; stroke-dasharray: 8 3 }
.body { fill: var(--steel); stroke: var(--steel-line); stroke-width: 1.5; filter: drop-shadow(0 2px 1px #0003) }
.drawing { fill: none; stroke: var(--steel-line); stroke-width: 1.8; stroke-linecap: round; stroke-linejoin: round }
text { fill: var(--foreground); font-size: 14.5px; font-weight: 600; text-anchor: middle }
.drop { fill: var(--water) }

.lit .body {
  fill: color-mix(in srgb, var(--lit) 24%, var(--floor));
  stroke: var(--lit);
  stroke-width: 4;
  filter: drop-shadow(0 0 10px var(--lit));
}
