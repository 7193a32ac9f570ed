main {
  display: grid;
  grid-template-columns: minmax(0, 1fr) clamp(min(490px, 49vw), 38%, 600px);
  gap: 10px 22px;
  align-items: start;
  max-width: 1640px;
  margin-inline: auto;
  padding: 12px 20px 24px;
}

header { grid-column: 1 / -1; display: flex; flex-wrap: wrap; align-items: center; justify-content: space-between; gap: 6px 16px }
hgroup { display: flex; flex-flow: row wrap; align-items: baseline; gap: 0 14px }
h1 { margin: 0; font-size: 25px }
hgroup p { margin: 0; color: var(--muted-foreground) }
section { display: grid; grid-template-columns: minmax(0, 1fr); gap: 10px }

/* The plan stays in view as the panels scroll, since that's where a mark's causes light up.
   floor/staying_put.css goes by the same windows. */
@media (min-width: 1001px), (min-width: 641px) and (orientation: landscape) {
  section:first-of-type { position: sticky; top: 8px }
}

@media (max-width: 640px), (max-width: 1000px) and (orientation: portrait) {
  main { display: flex; flex-direction: column; align-items: stretch; max-width: 760px; padding-inline: 8px }
  section { display: contents }
  .inspector { order: 1 }
  .review { order: 2 }
}

@media (max-width: 1000px) and (orientation: portrait) {
  .plan { position: sticky; top: 0; z-index: 5; padding-bottom: 4px; background: var(--paper) }
  section :global(:is(button, input, [tabindex])) { scroll-margin-top: min(70vw, 520px) }
}

/* Paper can't scroll, so a matrix with many columns gets its whole width. */
@media print {
  main:has(:global(.crowded)) { grid-template-columns: minmax(0, 1fr) }
  section:first-of-type, .plan { position: static }
}
