// A few totals side by side, as on an audit's card and in a revised report's preview.

// Each total is a title and an amount. The caller sets the gaps and the margin, by a class.
pub view TotalsRow(totals: List<(Str, Text)>, ...dl) {
  <dl ...>
    for (title, amount) in totals key title {
      <div><dt>{title}</dt><dd>{amount}</dd></div>
    }
  </dl>
}
