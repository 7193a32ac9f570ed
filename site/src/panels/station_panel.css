.columns { --column-width: 230px; --gap: 12px 24px }
.stack, .row { --gap: 8px }
.reach { display: grid; grid-template-columns: 92px minmax(0, 1fr); align-items: center }
.powder[aria-pressed="true"] { background: color-mix(in srgb, var(--dust) 20%, var(--card)); color: var(--foreground); box-shadow: inset 0 0 0 1.5px var(--dust) }
.powder[aria-pressed="false"] .swatch { background: none; box-shadow: inset 0 0 0 1.5px var(--dust) }
