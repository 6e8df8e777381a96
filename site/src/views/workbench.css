.workbench { display: grid; grid-template-columns: minmax(0, 1fr); gap: 0.5rem }
header { display: flex; flex-wrap: wrap; align-items: center; gap: 0.5rem 1rem }

.title { display: flex; align-items: center; gap: 0.25rem; min-width: 0 }
.title .name {
  field-sizing: content;
  width: auto;
  min-width: 4rem;
  margin-inline-start: -0.4rem;
  padding: 0 0.4rem;
  font: 700 1.5rem var(--font-heading);
}
.title .name:not(:hover, :focus) { border-color: transparent; background: none; box-shadow: none }

.tools { margin-inline-start: auto }
.tools :global(svg) { color: var(--defect, var(--blade)) }
.hint { margin: 0; color: var(--muted-foreground); font-size: 0.9rem }

/* On a phone the trunk scrolls sideways, so that a finger can still pick out one step. */
.scroller { overflow-x: auto; margin-inline: -0.75rem }
/* Otherwise it would take a slanting swipe that was meant for the page. */
.scroller.locked { overflow-x: hidden }
.to-scale { box-sizing: content-box; min-width: calc(var(--metres) * 4rem); padding-inline: 1.75rem }

@media (width < 44rem) {
  .tools { display: grid; grid-template-columns: repeat(5, minmax(0, 1fr)); width: 100% }
  .tools button {
    flex-direction: column;
    justify-content: start;
    gap: 0.15rem;
    height: auto;
    padding: 0.35rem 0.1rem;
    font-size: 0.75rem;
    line-height: 1.15;
    white-space: normal;
  }
}
