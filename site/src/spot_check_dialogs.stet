// The forms that ask for a spot check, and withdraw one.
import calls
import ../../share/wording { tonnes }
import ../../src/board { ShownLine }
import ../../src/spot_checks { Note }
import ./layout { FormButtons, FormDialog }
import ./line_parts { SpotCheckLabel }
import ./reason_field { ReasonField }

pub view AskSpotCheckDialog(audit_id: Text, line: ShownLine, on.close) {
  <FormDialog title="Spot check “{line.details.name}”" on.close={on.close()}>
    <form
      on.submit={
        await Server.spot_checks.ask(audit_id, line.number, form)
        on.close()
      }
    >
      <p>
        "It's reported at {tonnes(line.details.reported)}. It will be listed whatever its size, and the work isn't complete until its result is in."
      </p>
      <ReasonField
        hint="The team sees this with the line, and it goes in the history."
        required
        autofocus
      />
      <FormButtons submit="Ask for a spot check" on.cancel={on.close()}/>
    </form>
  </FormDialog>
}

pub view WithdrawSpotCheckDialog(audit_id: Text, line: ShownLine, on.close) {
  live standing: Note = line.spot_check else ""
  live decision = calls.deciding_on(@standing)

  <FormDialog title="Withdraw the spot check on “{line.details.name}”" on.close={on.close()}>
    <form
      on.submit={
        await Server.spot_checks.withdraw(audit_id, line.number, @decision.seen, form)
        on.close()
      }
    >
      <SpotCheckLabel line={line}/>
      if line.status is :claimed { <p>"The line stays with " <bdi>{line.person}</bdi> "."</p> }
      <ReasonField required autofocus/>
      <FormButtons submit="Withdraw it" on.cancel={on.close()}/>
    </form>
  </FormDialog>
}
