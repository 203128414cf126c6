.standing {
  display: flex;
  flex-wrap: wrap;
  align-items: center;
  gap: 1.25rem 3rem;
  padding: 1.5rem;
  border-radius: calc(var(--radius) * 1.5);
  background: var(--secondary);
}
.verdict-more_to_check { --muted-foreground: #c3dbd0; background: #143d31; color: white; print-color-adjust: exact }
.verdict-complete { background: var(--success-soft) }
.verdict-complete h2 { color: var(--success) }
.verdict-out_of_reach { background: var(--destructive-soft) }
.verdict-out_of_reach h2 { color: var(--destructive) }

.answer { flex: 1 1 18rem; display: grid; gap: 0.9rem; justify-items: start }
h2 { font-family: var(--font-heading); font-size: 2rem; line-height: 1.15; margin-bottom: 0.35rem }
.forecast { margin-top: 0.5rem }
p, dt { color: var(--muted-foreground) }

.standing .cleared, .standing .taken-out { flex-basis: 100%; max-width: none }
.standing .cleared + .taken-out { margin-top: -1rem }

/* A total that doesn't fit starts a new row, where the sign before it is clipped. */
.sum { display: flex; flex-wrap: wrap; gap: 0.75rem 2.75rem; margin: 0; overflow-x: clip }
.sum > div { position: relative }
dt { font-size: 0.8125rem }
dd { margin: 0; font-size: min(1.4rem, 6.25vw); font-weight: 600; font-variant-numeric: tabular-nums; white-space: nowrap }
dd.margin { font-size: 0.8125rem; font-weight: 500 }

.sum > div::before {
  position: absolute;
  inset: 1.2rem 100% auto auto;
  width: 2.75rem;
  font-size: 1.4rem;
  text-align: center;
  color: var(--muted-foreground);
}
.plus::before { content: "+" }
.equals::before { content: "=" }
.exceeds::before { content: ">" }
.fits::before { content: "≤" }

@media (width < 40rem) {
  .standing { padding: 1.1rem }
  h2 { font-size: 1.45rem }
  .sum { width: 100% }
  .sum > div { flex: 1 0 calc(50% - 1.5rem) }
}
