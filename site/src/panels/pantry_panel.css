h2 { flex: 1 0 auto; outline: none }
form { flex: 0 1 360px; flex-wrap: nowrap; align-items: center; --gap: 6px }
input { flex: 1; width: 0; min-height: 30px }
.link { max-width: 100%; font-weight: 600; text-align: start; white-space: normal }

article :global(:is(thead tr, tr:not(:hover))) { --row-background: var(--card) }
article :global(table) { width: 100%; min-width: 0 !important; table-layout: fixed; font-size: 13px }
article :global(:is(th, td)) { height: 30px; padding-block: 2px; white-space: normal }
article :global(:is(th, td):first-child) { width: 40% }

@media (max-width: 500px) { form { flex-basis: 100%; order: 1 } }

/* Beside the matrix, this column sticks, so the end of a long list would be hard to scroll to. */
@media (min-width: 1001px), (min-width: 641px) and (orientation: landscape) {
  article > :global(div) { max-height: max(230px, 100dvh - 670px) }
}
