.choices { display: grid; gap: 0.5rem; margin-top: 1rem }

.notice { margin: -0.25rem 0; color: var(--muted-foreground); font-size: 0.9rem }
.notice button { margin-inline-end: 1rem; font-size: inherit; font-weight: 600 }

@media print {
  .notice { margin-bottom: 0.75rem; color: inherit; font-weight: 700 }
  .notice button { display: none }
}
