h2 { flex: 1 0 auto }
header p { font-size: 13px }
dl { display: grid; grid-template-columns: fit-content(36%) minmax(0, 1fr); align-items: start; gap: 5px 12px; margin: 0; font-size: 13px }
dt { display: flex; align-items: center; gap: 7px; line-height: 22px }
dt :global(svg) { width: 12px; height: 12px; margin-inline: -1px; color: var(--water); fill: currentColor }
dt.warning :global(svg) { color: inherit; fill: none }
dd { display: flex; flex-wrap: wrap; gap: 4px; margin: 0; line-height: 22px }
button { gap: 4px; max-width: 100%; min-height: 22px; padding: 0 8px; border-radius: 11px; background: var(--secondary); font-size: 12.5px; white-space: normal; overflow-wrap: anywhere }
button b { flex: none }
button:hover { background: var(--accent) }
