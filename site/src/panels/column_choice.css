/* This leaves room for the totals on the same line. */
:global(#columns) { padding-inline: 7px }
:global(.column-menu) p { max-width: 15em; padding: 4px 8px 6px; font-size: 12px; line-height: 1.35 }

.hidden-columns { display: flex; align-items: center; justify-content: space-between; gap: 8px; font-size: 13px }
.hidden-columns button { flex: none }
