.app { max-width: 78rem; margin-inline: auto; padding: 0 clamp(0.75rem, 2.5vw, 2rem) 3rem }
main, .screen { display: grid; grid-template-columns: minmax(0, 1fr); gap: 1rem }

.masthead { display: flex; flex-wrap: wrap; align-items: center; gap: 0.25rem 1rem; padding-block: 0.75rem }
h1 { display: flex; align-items: center; gap: 0.6rem; margin: 0; font-size: 1.45rem }
h1 img { width: 2rem; height: 2rem }
.actions { display: flex; align-items: center; gap: 0.25rem; margin-inline-start: auto }
.no-prices { margin: 0 }
.panel { padding: 0 }
.screens { margin: 0 0 0 1rem; border: 0; box-shadow: none }

@media (width < 60rem) {
  .masthead { column-gap: 0 }
  h1 { gap: 0.4rem; font-size: 1.05rem }
  h1 img { width: 1.5rem; height: 1.5rem }
  .actions { gap: 0 }
  .actions > :global(:is(a, button)) { padding-inline: 0.4rem }
  .screens { order: 1; width: 100%; margin: 0 }
  .screens :global([role=tab]) { flex: 1; justify-content: center }
}

@media print {
  .app { padding: 0 }
  main, .screen { display: block }
  .masthead { display: none }
}
