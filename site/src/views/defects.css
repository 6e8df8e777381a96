.defects { --fields: 1.5fr 1fr 1fr }

/* On a phone the kind gets a line of its own, so that no number is cut off. */
@media (width < 30rem) {
  .defects { --fields: 1fr 1fr }
  select { grid-column: 1 / -1; width: 100% }
  li + li { margin-top: 0.5rem }
  .headings span:first-child { display: none }
}
