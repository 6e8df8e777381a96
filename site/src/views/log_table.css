/* The columns take only the room that they need, so that the price is in sight on a laptop. */
.log-table { margin-inline: 0; padding-inline: 0 }
.log-table :global(table) { width: 100%; min-width: 0 !important; table-layout: auto }
.log-table :global(:is(th, td)) { width: auto; min-width: 0; padding-inline: 0.5rem }
.log-table :global(th) { vertical-align: bottom; white-space: normal }

/* On a phone the other figures scroll under the price. */
@media screen and (width < 60rem) {
  .log-table :global(:is(th, td):last-child) {
    position: sticky;
    right: 0;
    background: var(--card);
    box-shadow: -6px 0 6px -6px var(--input);
  }
}

@media print {
  .log-table :global(:is(th, td)) { height: auto; padding: 0.1rem 0.3rem; font-size: 0.75rem }
}
