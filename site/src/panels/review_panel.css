ul { display: grid; gap: 2px; padding: 0; font-size: 13px }
li { display: grid; grid-template-columns: 27% minmax(0, 1fr); align-items: start; margin: 0 }
b { display: flex; align-items: center; gap: 6px; padding-block: 3px; line-height: 1.35 }

li button { display: block; width: 100%; min-height: 0; padding: 3px 6px; border-radius: 5px; line-height: 1.35; text-align: start }
li button:hover { background: var(--secondary) }
.detour { padding: 3px 6px; line-height: 1.35 }
.missing { color: var(--destructive) }
.row { margin-bottom: 4px }

/* This keeps room for the buttons. A name is saved at the next press, and if they then made this
   column longer, the plan's column would slide out from under that press. */
.unchanged:not(:has(+ .row)) { min-height: calc(1lh + 37px) }
