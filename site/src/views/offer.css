.offer {
  display: grid;
  grid-template-columns: repeat(3, minmax(0, 1fr));
  gap: 0.6rem 2rem;
  padding: 0.9rem 1.25rem 0.7rem;
  border-radius: calc(var(--radius) * 1.4);
  background: linear-gradient(120deg, #17402d, #24583c);
  color: #f7f1e3;
}

.figure { display: grid; grid-template-rows: auto 2.4rem auto; align-items: center; align-content: end; gap: 0.15rem }
.figure > span { color: #c9dccb; font-size: 0.85rem }
.figure strong, .figure :global(input) { font-size: 1.55rem; font-weight: 700; line-height: 1.2 }
.figure strong { white-space: nowrap }

.figure :global(.number-field) { height: 2.2rem; min-height: 0; border-color: #ffffff55; background: #00000030; color: inherit }
.figure :global(input) { height: 100%; min-height: 0; padding: 0; color: inherit; text-align: start }
.figure :global(.unit) { color: inherit; font-size: 1.55rem; font-weight: 700; line-height: 1.2 }

.bar { height: 6px; border-radius: 3px; background: #ffffff22 }
.bar div { height: 100%; border-radius: inherit; background: currentColor; transition: width 0.25s }
.marked { color: #f3c46f }
.best { color: #a9e5b4 }

footer, .missed { grid-column: 1 / -1; display: flex; align-items: center; gap: 0.4rem 1rem }
p { flex: 1; margin: 0; line-height: 1.3 }

/* There's room to spare, or the trunk would jump under the pointer as the button or a warning comes
   and goes. */
footer { min-height: 2.6rem }
.with-costs { min-height: 3.6rem }
footer button { border-color: transparent; background: #a9e5b4; color: #0e2b1c }

.missed { padding-top: 0.6rem; border-top: 1px solid #ffffff33; color: #f3c46f; font-weight: 700 }
.missed button { border-color: transparent; background: #f3c46f; color: #1f1002 }

@media (width < 48rem) {
  .offer { grid-template-columns: minmax(0, 1fr); gap: 0.35rem; padding-inline: 0.9rem }
  .figure { grid-template: minmax(2.1rem, auto) auto / minmax(0, 1fr) 10.5rem; column-gap: 0.5rem }
  .figure > span { line-height: 1.2 }
  .figure strong, .figure :global(input), .figure :global(.unit) { font-size: 1.15rem; text-align: end }
  .bar { grid-column: 1 / -1; height: 4px }
  footer, .missed { flex-direction: column; align-items: stretch; font-size: 0.9rem }
  footer { min-height: 6.8rem; margin-top: 0.3rem }
  .with-costs { min-height: 9.2rem }
}

@media print { .offer { display: none } }
