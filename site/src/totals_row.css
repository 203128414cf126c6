dl { display: flex; flex-wrap: wrap }
dl > div { display: block }
dt { font-size: 0.8125rem; color: var(--muted-foreground) }
dd { margin: 0; font-weight: 600; font-variant-numeric: tabular-nums }
