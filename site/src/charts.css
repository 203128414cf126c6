.spending { display: grid; grid-template-columns: 1fr auto; align-items: baseline; gap: 0.35rem 1rem; margin: 0 }
.spending dt { white-space: normal }
.spending dd { margin: 0; text-align: end; white-space: nowrap; font-weight: 600; font-variant-numeric: tabular-nums }
.is-unspent { --mark: var(--accent) }

/* This marks the allowance on a bar of errors that runs past it. */
.bar i { position: absolute; inset-block: 0; width: 3px; background: var(--foreground) }

.line-columns { display: flex; gap: 2px; height: 8rem; border-bottom: 1px solid var(--input) }
.line-columns div { flex: 1; display: flex; align-items: end }
.line-columns div:hover { background: var(--secondary) }
.line-columns span { display: block; flex: 1; min-height: 2px; border-radius: 2px 2px 0 0; background: var(--mark); print-color-adjust: exact }

.legend { display: flex; flex-wrap: wrap; gap: 0.15rem 0.6rem; font-size: 0.75rem; color: var(--muted-foreground) }
