/* The columns take only the room that they need, so that the price is in sight on a laptop. */
.log-table { margin-inline: 0; padding-inline: 0 }
.log-table :global(table) { width: 100%; min-width: 0 !important; table-layout: auto }
.log-table :global(:is(th, td)) { width: auto; min-width: 0; padding-inline: 0.5rem }
.log-table :global(th) { vertical-align: bottom; white-space: normal }

/* The diameters, the class and the grade are short, and read better in the middle. */
.log-table :global(:is(.column-mean, .column-diameter, .column-class, .column-grade)) { text-align: center }

@media screen and (width < 56rem) {
  .log-table :global(:is(th, td)) { padding-inline: 0.2rem; font-size: 0.78rem; white-space: normal }
}

/* A phone leaves out the price per cubic metre, and the columns that the drawings also give. */
@media screen and (width < 44rem) {
  .log-table { width: auto; max-width: none; margin-inline: -0.75rem }
  .log-table :global(:is(th, td)) { font-size: 0.72rem }
  .with-mean :global(:is(th, td)) { padding-inline: 0.1rem }
  .with-mean :global(td.column-price) { padding-inline-start: 0.4rem }
  .log-table :global(:is(.column-rate, .column-trunk, .column-span, .column-sawn)) { display: none }
}

@media print {
  .log-table :global(:is(th, td)) { height: auto; padding: 0.1rem 0.3rem; font-size: 0.75rem }
  .with-mean :global(:is(th, td)) { padding-inline: 0.2rem }

  /* Paper can't scroll, so a trunk's or a class's name breaks before it pushes the prices off. In
     one trunk's table, the span stands in for the trunk's name. */
  .log-table :global(td:is(.column-trunk, .column-class)),
  .log-table:not(.with-trunk) :global(td.column-span) {
    min-width: 4.5rem;
    overflow-wrap: anywhere;
  }
}
