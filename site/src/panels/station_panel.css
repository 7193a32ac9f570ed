.columns { --column-width: 230px; --gap: 12px 24px }
.stack, .row { --gap: 8px }
.reach { display: grid; grid-template-columns: 92px minmax(0, 1fr); align-items: center }
.powder { max-width: 100%; text-align: start; white-space: normal }
.powder[aria-pressed="true"] { background: color-mix(in srgb, var(--dust) 20%, var(--card)); color: var(--foreground); box-shadow: inset 0 0 0 1.5px var(--dust) }
.powder[aria-pressed="false"] .swatch { background: none; box-shadow: inset 0 0 0 1.5px var(--dust) }

.scout { display: flex; flex-wrap: wrap; align-items: center; gap: 4px 12px; min-height: 46px; padding: 4px 10px; border-radius: 7px; background: var(--selected) }
.scout p { flex: 1 1 240px; font-size: 13px; line-height: 1.35 }
.scout button { background: var(--card) }
