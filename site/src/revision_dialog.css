.revision > p { margin: 0; max-width: none }
form > * { min-width: 0 }

.outcome { padding: 1rem; border-radius: var(--radius); background: var(--secondary) }
.totals { gap: 0.5rem 2rem; margin: 0.5rem 0 0 }
