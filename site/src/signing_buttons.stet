// A lead's buttons for signing an audit off and reopening it.
import calls
import icons { Icon }
import widgets/dialog
import ../../share/wording { tonnes }
import ../../src/audits { Summary }
import ../../src/signing { Totals }
import ./layout { FormButtons, FormDialog }
import ./reason_field { ReasonField }

pub view SignOffButton(audit: Summary) {
  live decision = calls.deciding_on(Totals { tally: audit.tally, taken_out: audit.taken_out })

  fn sign_off() {
    var detail: Text = "You're accepting {tonnes(audit.tally.errors())} of errors and {tonnes(audit.tally.unchecked)} unchecked, within an allowance of {tonnes(audit.tally.allowance)}."
    if audit.tally.cleared > 0 {
      detail += " Revisions have cleared {tonnes(audit.tally.cleared)} of errors."
    }

    if audit.taken_out > 0 {
      detail += " Since work began, {tonnes(audit.taken_out)} has been taken out."
    }

    if await dialog.confirm("Sign off {audit.subject.company}?", detail: detail, accept: "Sign") {
      await Server.signing.sign_off(audit.id, @decision.seen)
    }
  }

  <button class="primary" on.click={await sign_off()}>
    <Icon name={icons.signature}/>"Sign off"
  </button>
}

pub view ReopenButton(audit_id: Text) {
  var is_asking = false

  <button on.click={@is_asking = true}><Icon name={icons.lock_open}/>"Reopen"</button>
  if @is_asking {
    <FormDialog title="Reopen the audit" on.close={@is_asking = false}>
      <form on.submit={await Server.signing.reopen(audit_id, form)}>
        <ReasonField required autofocus/>
        <FormButtons submit="Reopen it" on.cancel={@is_asking = false}/>
      </form>
    </FormDialog>
  }
}
