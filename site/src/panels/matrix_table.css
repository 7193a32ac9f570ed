.matrix > :global(div) { border: 0; border-radius: 0; background: none }
.matrix :global(table) { width: 100%; min-width: 0 !important; table-layout: fixed }
.matrix :global(:is(th, td)) { width: auto; height: auto; padding: 0; overflow: visible; text-align: center; vertical-align: middle }
.matrix :global(th) { height: 24px; font-size: 11px; letter-spacing: -0.02em }
.matrix :global(:is(th, td):first-child) { width: 26%; text-align: start }

.product, .mark { display: flex; align-items: center; width: 100%; min-height: 35px; border-radius: 6px }
.product { gap: 6px; padding-inline: 3px; font-size: 13px; font-weight: 600; line-height: 1.1; white-space: normal; overflow-wrap: anywhere }
.mark { position: relative; justify-content: center; padding-inline: 3px }
button:hover { background: var(--secondary) }
button[aria-pressed="true"] { background: color-mix(in srgb, var(--lit) 18%, transparent); box-shadow: inset 0 0 0 1.5px var(--lit) }
button:focus-visible { outline-offset: -2px }
.caveat { color: var(--muted-foreground); font-size: 12px }

@media (max-width: 500px) {
  .matrix :global(th:not(:first-child)) { height: 54px; writing-mode: vertical-rl; text-align: end }
}
