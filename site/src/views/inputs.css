.number-field { min-width: 0; gap: 0.3rem }
input { width: 100%; min-width: 0; text-align: end; font-variant-numeric: tabular-nums }
.unit { color: var(--muted-foreground); font-size: 0.85em }
