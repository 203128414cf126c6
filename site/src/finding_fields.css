.finding-fields { display: flex; flex-wrap: wrap; gap: 0.75rem 1rem }
.finding-fields > :global(:first-child) { flex: 1 1 9rem }
.finding-fields > :last-child { flex: 4 1 18rem }
textarea { min-height: 0; padding-block: 0.28rem }
