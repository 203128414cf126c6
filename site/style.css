@import "stet/look";

@palette { color: #1d6b52; gray: warm }

:root { --font-heading: "Iowan Old Style", Charter, "Bitstream Charter", Georgia, serif }

.form-dialog { width: 30rem }
.form-dialog:has(.revision) { width: 48rem }
.form-dialog > h2 { margin-bottom: 1rem; overflow-wrap: anywhere }
.form-dialog form { max-width: none }

.welcome {
  display: grid;
  grid-template-columns: repeat(auto-fit, minmax(min(20rem, 100%), 1fr));
  place-content: center;
  align-items: center;
  gap: 2rem 4rem;
  max-width: 58rem;
  min-height: 100dvh;
  margin-inline: auto;
  padding: 1.5rem;
}
.welcome h1 { font-size: clamp(2rem, 5vw, 3rem); line-height: 1.1 }
.welcome h1 + p { font-size: 1.1rem; color: var(--muted-foreground) }
.welcome svg { width: 3rem; height: 3rem; color: var(--primary-text) }
.sign-in { width: 100%; max-width: 24rem; margin-inline: auto }
.signed-out { visibility: hidden }
.sign-in-again { width: 26rem; border: 0; background: none; box-shadow: none }
.sign-in-again[open] { display: grid; gap: 1rem }
.sign-in-again > .row { order: -1 }
.sign-in-again::backdrop { background: var(--background) }
fieldset[name=code] { display: contents }

/* What someone wrote in their own words. */
.note { color: var(--muted-foreground); font-style: italic; white-space: pre-line; overflow-wrap: anywhere }

.audit-panel { gap: 1.5rem }
.audit-panel > * { min-width: 0 }
.audit-panel section { gap: 0.75rem }
.audit-panel section > * { margin-block: 0 }
.history p { max-width: none; overflow-wrap: anywhere }
main > header + [role=tablist] { margin-top: -0.75rem }

/* A line's buttons stay in view when its table is too wide for the window. */
td:has(.line-buttons button) { position: sticky; inset-inline-end: 0 }

/* Each status has one color, in labels, legends and charts alike. */
.is-to_check { --mark: light-dark(#dd9a1f, #e8b04a) }
.is-claimed { --mark: light-dark(#3f7fc1, #6ea8e0) }
.is-overstated, .is-understated, .is-error { --mark: light-dark(#c8452f, #ee7b66) }
.is-agreed { --mark: light-dark(#2f8f6b, #55bd94) }
.is-left_out { --mark: light-dark(#aaa59d, #77736d) }
.keyed { white-space: nowrap }
.keyed::before {
  content: "";
  display: inline-block;
  width: 0.65em;
  height: 0.65em;
  margin-inline-end: 0.45em;
  border-radius: 2px;
  background: var(--mark);
  print-color-adjust: exact;
}

.bar {
  position: relative;
  display: flex;
  height: 1.5rem;
  overflow: hidden;
  border-radius: 4px;
  background: var(--accent);
  print-color-adjust: exact;
}
.bar span { background: var(--mark); transition: width 0.3s }
