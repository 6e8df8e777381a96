.rule { display: grid; grid-template-columns: minmax(0, 1fr) 8rem; align-items: center; gap: 0.4rem; font-weight: 400 }
.rounding { grid-template-columns: minmax(4.5rem, 1fr) minmax(0, 10rem) 8rem }
.volume-at { grid-template-columns: minmax(4.5rem, 1fr) minmax(0, 18.4rem) }
.rule > * { grid-column: auto; margin: 0 }
select { width: 100%; min-width: 0 }
