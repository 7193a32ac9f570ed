.parts p { padding-top: 3px }

.steps { display: flex; flex-wrap: wrap; gap: 4px }

.steps > :global(li) {
  flex-wrap: nowrap;
  gap: 0;
  max-width: 100%;
  min-height: 0;
  padding: 0 2px;
  border: 0;
  border-radius: 6px;
  background: color-mix(in srgb, var(--lane) 13%, var(--card));
  font-size: 12.5px;
}

.steps .plain { display: flex; flex: none; align-items: center; justify-content: center; width: 24px; min-width: 0; height: 26px; min-height: 0; padding: 0; color: var(--muted-foreground) }
.steps :global(button:not(.plain)) { margin-block: -8px }
