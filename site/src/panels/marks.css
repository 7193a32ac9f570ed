.sign {
  position: relative;
  display: inline-flex;
  flex: none;
  align-items: center;
  justify-content: center;
  width: min(36px, 100%);
  height: 24px;
  border: 1.5px solid transparent;
  border-radius: 5px;
}

.sign :global(svg) { flex: 0 1 auto; width: 14px; min-width: 0; height: 14px }
.sign:has(> :nth-child(3)) { width: min(46px, 100% + 4px) }
.mark-in_recipe { background: var(--wall); color: var(--floor) }
.mark-possible { background: light-dark(#fbe7bd, #493614); color: var(--contact) }
.sign :global(.by-supplier) { color: var(--supplier) }
.mark-untraced { color: var(--muted-foreground) }
.mark-untraced.named { border: 1.5px dashed var(--input) }
.gap { border-color: var(--destructive) }

.gap::after {
  content: "!";
  position: absolute;
  inset: -6px -5px auto auto;
  width: 13px;
  border-radius: 50%;
  background: var(--destructive);
  color: var(--card);
  font: 700 10px/13px var(--font-sans);
  text-align: center;
}

/* On paper, icons that don't fit side by side go one above another, and a flag keeps to its column. */
@media print {
  .sign { flex-wrap: wrap; height: auto; min-height: 24px }
  .gap::after { right: -2px }
}

.legend {
  display: grid;
  grid-template-columns: repeat(auto-fill, minmax(max(138px, 30%), 1fr));
  gap: 6px;
  margin: 0;
  padding: 0;
  color: var(--muted-foreground);
  font-size: 12px;
}

.legend li { display: flex; align-items: center; gap: 7px; margin: 0 }
.legend .sign { width: 22px; height: 19px; min-height: 0 }
