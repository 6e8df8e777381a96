.costs { display: grid; grid-template-columns: repeat(auto-fit, minmax(9.5rem, 1fr)); align-items: end; gap: 0.6rem 1rem }
label { margin: 0 }
small { display: block; color: var(--muted-foreground); font-weight: 400 }
