.audit-cards {
  display: grid;
  grid-template-columns: repeat(auto-fill, minmax(min(20rem, 100%), 1fr));
  gap: 1rem;
  padding: 0;
  list-style: none;
}

/* The title's link covers the whole card. */
.card { position: relative; overflow-wrap: anywhere }
.card:hover { border-color: var(--ring) }
h2 a { color: inherit; text-decoration: none }
h2 a::after { content: ""; position: absolute; inset: 0 }
h2 { font-family: var(--font-heading); font-size: 1.35rem }

.bar { height: 0.5rem; margin-top: auto }
.totals { justify-content: space-between; gap: 0.5rem 1rem; margin: 0 }
