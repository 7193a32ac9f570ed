main {
  display: grid;
  grid-template-columns: minmax(0, 1fr) clamp(490px, 38%, 600px);
  gap: 10px 22px;
  align-items: start;
  max-width: 1640px;
  margin-inline: auto;
  padding: 12px 20px 24px;
}

header { grid-column: 1 / -1; display: flex; flex-wrap: wrap; align-items: center; justify-content: space-between; gap: 6px 16px }
hgroup { display: flex; flex-flow: row wrap; align-items: baseline; gap: 0 14px }
h1 { margin: 0; font-size: 25px }
hgroup p { margin: 0; color: var(--muted-foreground) }
section { display: grid; grid-template-columns: minmax(0, 1fr); gap: 10px }

@media (max-width: 1000px) {
  main { grid-template-columns: minmax(0, 1fr); padding-inline: 8px }
}
