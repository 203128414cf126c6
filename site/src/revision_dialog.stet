// Taking in the company's revised report, after a look at what it would change.
import calls
import extra/data_table
import ../../share/legibility { without_direction_marks }
import ../../share/line_details { LineDetails }
import ../../share/sheet { read_sheet }
import ../../share/wording { tonnes }
import ../../src/audits { Summary }
import ../../src/revising { Comparison, Difference, Effect, Reason }
import ./layout { FormDialog }
import ./reason_field { ReasonField }
import ./sheet_field { SheetField, SheetRemarks }
import ./standing { headline }
import ./totals_row { TotalsRow }

pub view RevisionDialog(audit_id: Text, on.close) {
  var text = ""
  var reason = ""
  live pasted = read_sheet(@text)

  // A row that can't be read would pass for a missing line, so none of the rest is sent.
  live report: List<LineDetails>? = if @text.is_blank() or not @pasted.problems.is_empty() {
    none
  } else {
    @pasted.lines
  }

  <FormDialog title="The revised report" on.close={on.close()}>
    <div class="revision stack">
      <p class="muted">"Give the company's whole new report, and not just what has changed."</p>
      <SheetField text={edit @text}/>
      <SheetRemarks pasted={@pasted}/>

      // The key keeps the lead's own typing from counting as a change that they haven't seen.
      <RevisionForm
        key={@text}
        audit_id={audit_id}
        report={@report}
        typed={edit @reason}
        on.close={on.close()}
      />
    </div>
  </FormDialog>
}

view RevisionForm(audit_id: Text, report: List<LineDetails>?, edit typed: Text, on.close) {
  live preview = Server.revising.preview(audit_id, report else [])
  live differences: List<Difference> = if @preview is some(:ready(shown)) {
    shown.differences
  } else {
    []
  }

  live decision = calls.deciding_on(@differences)

  fn save(reason: Reason) {
    rows = report else return
    await Server.revising.save(audit_id, rows, @decision.seen, reason)
    on.close()
  }

  // allow(unchecked-edit): The reason is only what the lead typed before the rows last changed.
  <form on.submit={await save(form)}>
    match @preview {
      some(:ready(shown)) => <Changes comparison={shown}/>
      some(:refused(why)) => if report is not none { <Refusal why={why}/> }
      none => if @preview.failure is some(error) { <Refusal why={error.message}/> }
    }
    <ReasonField value={edit @typed} required/>
    <footer>
      <button type="button" on.click={on.close()}>"Cancel"</button>
      if @preview is some(:ready(_)) {
        <button class="primary">"Save the revised report"</button>
      }
    </footer>
  </form>
}

view Refusal(why: Str) {
  <p class="alert danger" role="status">{without_direction_marks(why)}</p>
}

table effect_title(effect: Effect) -> Str {
  :checked_and_missing => "Checked, but missing"
  :checked_and_changed => "Checked, and changed"
  :changed             => "Changed"
  :removed             => "Removed"
  :added               => "New"
}

view Changes(comparison: Comparison) {
  // The missing checked lines have to come first, so the order can't be changed.
  live columns = [
    data_table.column("name", "Source", sortable: false, cell_class: "wrap"),
    data_table.column("scope", "Scope", sortable: false),
    data_table.column("was", "Old figure", sortable: false),
    data_table.column("now", "New figure", sortable: false),
    data_table.column("effect", "Difference", sortable: false),
  ]
  live table =
    data_table.table(comparison.differences, row => "{row.scope.name} {row.name}", @columns)

  <h3 role="status">
    "{comparison.differences.size.with_noun("difference", "differences")}, and {comparison.unchanged_count.with_noun("unchanged line", "unchanged lines")}"
  </h3>
  <data_table.Table table={@table} label="Differences">
    view cell(row, field) { <DifferenceCell row={row} field={field}/> }
  </data_table.Table>
  if @table.page_count > 1 { <data_table.Footer table={@table}/> }
  <Outcome audit={comparison.outcome}/>
}

view DifferenceCell(row: Difference, field: Str) {
  match field {
    "name" => <strong>{row.name}</strong>
    "scope" => "{row.scope.title}"
    "was" => if row.was is some(amount) { "{tonnes(amount)}" }
    "now" => if row.now is some(amount) { "{tonnes(amount)}" }
    "effect" => <span class.danger={row.effect is :checked_and_missing}>
      {effect_title(row.effect)}
    </span>
    else => {}
  }
}

view Outcome(audit: Summary) {
  live totals = [
    ("Reported", tonnes(audit.tally.reported)),
    ("Errors remaining", tonnes(audit.tally.errors())),
    ("Unchecked", tonnes(audit.tally.unchecked)),
    ("In doubt", tonnes(audit.tally.in_doubt())),
    ("Allowance", tonnes(audit.tally.allowance)),
    ("Errors cleared by revisions", tonnes(audit.tally.cleared)),
    ("Taken out since work began", tonnes(audit.taken_out)),
  ]

  <div class="outcome">
    <h3>"Once it's saved: {headline(audit)}"</h3>
    <TotalsRow class="totals" totals={@totals}/>
  </div>
}
