#trace { border-color: var(--lit) }
h2 { flex: 1 }
ul { display: grid; gap: 4px; padding: 0; list-style: none }
li { margin: 0 }

.cause, .supplier, .set-aside { display: flex; align-items: start; justify-content: start; gap: 8px; font-size: 13px; line-height: 1.35; text-align: start }
.cause { width: 100%; min-height: 0; padding: 5px 9px; border-radius: 6px; background: color-mix(in srgb, var(--lit) 11%, transparent); outline-offset: -2px }
.cause:hover, .cause[aria-pressed="true"] { background: color-mix(in srgb, var(--lit) 24%, transparent) }
.cause[aria-pressed="true"] { box-shadow: inset 0 0 0 1.5px var(--lit) }
.supplier { padding-inline: 9px }
.supplier :global(svg) { color: var(--supplier) }
.set-aside { padding-inline: 9px; color: var(--muted-foreground) }
:is(.cause, .supplier, .set-aside) :global(svg) { flex: none; margin-top: 1px }
