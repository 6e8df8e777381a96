.sheet { display: grid; grid-template-columns: minmax(0, 1fr); gap: 1rem; padding: clamp(1rem, 3vw, 2.25rem) }
header { display: flex; flex-wrap: wrap; align-items: baseline; gap: 0.25rem 1rem }
header button { margin-inline-start: auto }
h2 { margin: 0; font: 700 1.8rem var(--font-heading) }
h3 { margin: 0.5rem 0 0; font-size: 1.15rem }
time { color: var(--muted-foreground) }

.parties { display: grid; grid-template-columns: 1fr 1fr; gap: 1.5rem }
.parties .name { border-width: 0 0 1px; border-radius: 0; background: none; box-shadow: none }
.parties p { display: none; min-height: 2.25rem; margin: 0; padding-block: 0.35rem; border-bottom: 1px solid var(--input); overflow-wrap: anywhere }

.totals { display: grid; justify-content: end; gap: 0.4rem; break-inside: avoid; text-align: end }
dl { display: grid; grid-template-columns: 1fr auto; align-items: baseline; gap: 0.2rem 2rem; margin: 0 }
dd { margin: 0; font-size: 1.25rem; font-weight: 700; font-variant-numeric: tabular-nums }
.less-costs { grid-column: 1 / -1; font-weight: 600 }
dd.charge { font-size: 0.9rem; font-weight: 400 }
.charge span { display: inline-block }
.charge small { display: block }
.totals p { margin: 0; padding-top: 0.4rem; border-top: 3px double var(--foreground); font-weight: 600 }

.plan { display: grid; gap: 0 2rem; padding-top: 0.6rem; border-top: 1px solid var(--border); break-inside: avoid }
.plan h4 { margin: 0 }
.plan h4 span { float: inline-end }
.plan h4 small { font-weight: 400 }
.drawing { --picture-height: 4.25rem; position: relative }
.places { margin: 0; font-size: 0.9rem }

.small-print { display: block; padding-top: 0.6rem; border-top: 1px solid var(--border); break-inside: avoid }
.small-print p, .small-print ul { margin: 0 0 0.15rem; padding: 0; color: var(--muted-foreground); font-size: 0.8rem }
.small-print li { display: inline }
.small-print li + li::before { content: " · " }

/* A phone has no room for a cost's working beside its amount. */
@media screen and (width < 30rem) {
  .charge { grid-column: 1 / -1 }
  dd.charge { margin-top: -0.2rem }
}

@media print {
  .sheet { display: block; padding: 0; border: 0; border-radius: 0; box-shadow: none; print-color-adjust: exact }
  .sheet > :global(*) { margin-bottom: 0.7rem }
  h3 { break-after: avoid }
  header button, .parties .name { display: none }
  .parties p { display: block }
  .drawing { --picture-height: 3.25rem }
}
