// The forms that change an audit's allowance and its name.
import editing { Draft }
import ../../share/figures { Figure, Tonnes, tally }
import ../../share/work_list { work_list }
import ../../src/audits { Summary }
import ../../src/board
import ./charts { percent }
import ./layout { Field, FormButtons, FormDialog }
import ./reason_field { ReasonField }

pub view AllowanceDialog(audit: Summary, on.close) {
  var draft = Draft.of(audit.tally.allowance)
  live loaded = Server.board.bare_figures(audit.id)

  <FormDialog title="The allowance" on.close={on.close()}>
    <form
      edits={edit @draft}
      key={audit.id}
      on.submit={
        await Server.audits.set_allowance(audit.id, form)
        on.close()
      }
    >
      <Field
        label="Allowance in tonnes"
        hint="How much may remain unchecked or wrong. Claimed lines stay with their holders."
        value={edit @draft}
        inputmode="numeric"
        required
        autofocus
        autocomplete="off"
      />
      if @loaded is some(lines) and not lines.is_empty() and @draft.value() is some(allowance) {
        <output class="alert">{forecast(lines, allowance)}</output>
      }
      <ReasonField required/>
      <FormButtons submit="Save" on.cancel={on.close()}/>
    </form>
  </FormDialog>
}

fn forecast(lines: [Figure], allowance: Tonnes) -> Text {
  totals = tally(lines, allowance)
  count = work_list(lines, allowance).to_check.size
  effect: Text = match totals.verdict {
    :complete => "The work would be complete."
    :out_of_reach => "The errors by themselves would exceed it."
    else => "The list would have {count.with_noun("line", "lines")} to claim."
  }

  if totals.reported == 0 { return effect }
  "That's {percent(allowance, totals.reported).to_fixed(1)}% of the report. {effect}"
}

pub view RenameDialog(audit: Summary, on.close) {
  var draft = Draft.of(audit.subject)

  <FormDialog title="Rename the audit" on.close={on.close()}>
    <form
      edits={edit @draft}
      key={audit.id}
      on.submit={
        await Server.audits.rename(audit.id, form)
        on.close()
      }
    >
      <Field label="Company" value={edit @draft.company} required autofocus/>
      <Field label="Reporting period" value={edit @draft.period} required/>
      <FormButtons submit="Save" on.cancel={on.close()}/>
    </form>
  </FormDialog>
}
