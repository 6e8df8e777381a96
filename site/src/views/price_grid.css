.swatch { width: 0.8rem; height: 0.8rem; border: 1px solid var(--bark); border-radius: 50%; background: var(--wood) }
.class { white-space: nowrap }
.price-grid :global(td .number-field) { min-width: 9rem }

.fill { display: flex; flex-flow: row wrap; align-items: center; gap: 0.5rem; margin-top: 0.75rem }
.fill :global(.number-field) { width: 5.5rem }
