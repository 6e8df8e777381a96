.number-field { min-width: 0; gap: 0.3rem; padding-inline: 0.6rem }
.digits { width: 100%; min-width: 0; padding-inline: 0; text-align: end; font-variant-numeric: tabular-nums }
.unit { margin: 0; padding: 0; color: var(--muted-foreground); font-size: 0.85em }
