.matrix :global(:is(thead tr, tr:not(:hover))) { --row-background: var(--card) }
.matrix > :global(div) { border: 0; border-radius: 0; background: none }
.matrix :global(table) { width: 100%; min-width: 0 !important; table-layout: fixed }
.matrix :global(:is(th, td)) { width: auto; height: auto; padding: 0; overflow: visible; text-align: center; vertical-align: middle }
.matrix :global(th) { height: 24px; background: var(--card); font-size: 11px; letter-spacing: -0.02em }
.matrix :global(:is(th, td):first-child) { width: 26%; text-align: start }

.product, .mark { display: flex; align-items: center; width: 100%; min-height: 35px; border-radius: 6px }
.product small { display: block; font-size: 11px }
.product { justify-content: start; text-align: start; gap: 6px; padding-inline: 3px; font-size: 13px; font-weight: 600; line-height: 1.1; white-space: normal; overflow-wrap: anywhere }
.mark { position: relative; justify-content: center; padding-inline: 3px; container-type: inline-size }
button:hover { background: var(--secondary) }
button[aria-pressed="true"] { background: color-mix(in srgb, var(--lit) 18%, transparent); box-shadow: inset 0 0 0 1.5px var(--lit) }
button:focus-visible { outline-offset: -2px }
h2 { flex: 1 0 auto }

/* On a phone, a tag shrinks to fit its column. */
.tag {
  position: absolute;
  bottom: 0;
  left: 0;
  padding: 0 min(3px, 5cqi);
  border-radius: 3px;
  background: var(--primary);
  color: var(--primary-foreground);
  font: 700 min(9px, 27cqi)/11px var(--font-sans);
  letter-spacing: -0.02em;
  white-space: nowrap;
}

@media (prefers-reduced-motion: no-preference) {
  .tag { transition: scale 250ms }
  @starting-style { .tag { scale: 2.2 } }
}

.caveat { color: var(--muted-foreground); font-size: 12px }

@media (max-width: 500px), (max-width: 1000px) and (orientation: landscape) {
  .product { font-size: 12px }
  .matrix :global(:is(th, td):first-child) { width: 29% }
  .matrix :global(th:not(:first-child)) { height: 54px; padding-bottom: 5px; writing-mode: vertical-rl; text-align: end }
}

/* More than seven columns keep their width, and scroll past the products' names. */
.matrix.crowded { --names: 132px; --column: 40px }
.crowded > :global(div) { margin-inline-start: 0; padding-inline-start: 0; scroll-padding-inline-start: var(--names) }
.crowded :global(table) { min-width: calc(var(--names) + var(--columns) * var(--column)) !important }
.matrix.crowded :global(:is(th, td):first-child) { width: var(--names) }

/* The later allergens' names need this room, even among seven columns or fewer. */
.long-names :global(th:not(:first-child)) { height: 72px; padding-bottom: 5px; writing-mode: vertical-rl; text-align: end; white-space: nowrap }

@media (max-width: 500px), (max-width: 1000px) and (orientation: landscape) {
  .matrix.crowded { --names: 100px; --column: 36px }
}

/* On paper they share the width instead. Where that's narrow, a tag stands on end under its sign. */
@media print {
  .matrix.crowded { --column: 0px }
  .matrix.crowded :global(td) { vertical-align: top }
  .crowded .mark { flex-direction: column; gap: 2px; padding: 6px 1px 2px }
  .crowded .tag { position: static; font-size: 9px }
  @container (width < 40px) { .crowded .tag { padding: 2px 0; writing-mode: vertical-rl } }
  .scroll-hint { display: none }
}
