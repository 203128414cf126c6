.revision > p { margin: 0; max-width: none }
form > * { min-width: 0 }

.outcome { padding: 1rem; border-radius: var(--radius); background: var(--secondary) }
dl { display: flex; flex-wrap: wrap; gap: 0.5rem 2rem; margin: 0.5rem 0 0 }
dl > div { display: block }
dt { font-size: 0.8125rem; color: var(--muted-foreground) }
dd { margin: 0; font-weight: 600; font-variant-numeric: tabular-nums }
