.best-cuts { margin-top: 0.25rem; padding-top: 0.9rem; border-top: 1px solid var(--border) }
header { display: flex; flex-wrap: wrap; align-items: center; gap: 0.5rem 1rem }
label { display: flex; align-items: center; gap: 0.5rem }
select { width: auto }

.outcome { flex: 1 1 14rem; margin: 0; color: var(--muted-foreground) }
.better .outcome { color: var(--primary-text); font-weight: 650 }

.drawing { --picture-height: 4.5rem; container-type: inline-size; min-height: 9.5rem; padding-inline: 1rem }
ol { position: relative; height: 1rem; margin: -0.5rem 0 0; padding: 0; list-style: none }
li { position: absolute; margin: 0; translate: -50%; color: var(--muted-foreground); font-size: 0.75rem }

/* Where there's little room, the labels take turns on two lines. */
@container (width < 40rem) {
  ol { height: 2rem }
  li:nth-child(even) { top: 0.9rem }
}
