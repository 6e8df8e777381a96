.picker { display: flex; gap: 0.6rem; overflow-x: auto; margin: -3px; padding: 3px; scroll-padding-right: 7.6rem }

.tile {
  --picture-height: 2.1rem;
  flex: 0 0 12.5rem;
  display: grid;
  grid-template-columns: minmax(0, 1fr) auto;
  align-items: baseline;
  gap: 0 0.5rem;
  padding: 0.45rem 0.75rem;
  border: 1px solid var(--border);
  border-radius: var(--radius);
  background: var(--card);
  text-align: start;
}
.tile:hover { border-color: var(--input) }
.tile[aria-pressed=true] { border-color: var(--primary-text); box-shadow: 0 0 0 1.5px var(--primary-text) }

.tile :global(.picture) { grid-area: 3 / 1 / 4 / 3 }
.name { grid-area: 1 / 1; overflow: hidden; font-weight: 650; text-overflow: ellipsis; white-space: nowrap }
.price { grid-area: 1 / 2; font-size: 0.85rem; font-variant-numeric: tabular-nums }
.tile small { grid-area: 2 / 1 / 3 / 3; color: var(--muted-foreground); font-size: 0.72rem; line-height: 1.1; text-align: end }

/* It stays in reach however many trunks there are. */
.add {
  position: sticky;
  right: 0;
  display: flex;
  flex-flow: column;
  flex-basis: 7rem;
  align-items: center;
  justify-content: center;
  min-height: 4.25rem;
  border: 1.5px dashed var(--input);
  background: var(--paper);
  box-shadow: 0 0 0 0.3rem var(--paper);
  text-align: center;
  color: var(--primary-text);
  font-weight: 600;
}

@media (width < 30rem) {
  .tile { --picture-height: 1.5rem; flex-basis: 6.75rem; padding-inline: 0.5rem }
  .price { grid-area: 4 / 1 / 5 / 3; font-size: 0.78rem }
  .tile small { grid-area: 5 / 1 / 6 / 3; text-align: start }
  .add { flex-basis: 4.5rem; font-size: 0.8rem; line-height: 1.15; white-space: normal }
}
