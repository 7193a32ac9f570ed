svg { display: block; width: 100%; user-select: none; touch-action: none }
.over-route { cursor: grab }
svg.drawing, svg.drawing :global(.station) { cursor: crosshair }
.dragging { cursor: grabbing }
.refused { fill: var(--destructive); fill-opacity: 0.15; stroke: var(--destructive); stroke-width: 2; stroke-dasharray: 6 4 }
.former { fill: var(--steel-line); fill-opacity: 0.08; stroke: var(--steel-line); stroke-width: 1.5; stroke-dasharray: 3 4 }
