// The forms that add one line, edit one, and remove several.
import editing { Draft }
import ../../share/line_details { LineDetails, Scope }
import ../../share/wording { tonnes }
import ../../src/board { ShownLine }
import ../../src/lines { ChosenLine, Reason }
import ./layout { Field, FormButtons, FormDialog }
import ./reason_field { ReasonField }

// This stays open, since a report's lines are entered one after another.
pub view AddLineDialog(audit_id: Text, on.close) {
  var draft = Draft<LineDetails>.blank()
  var last_added = ""

  fn add(details: LineDetails) {
    @last_added = ""
    await Server.lines.add(audit_id, [details])
    @last_added = details.name
  }

  <FormDialog title="New line" on.close={on.close()}>
    <form
      edits={edit @draft}
      key={audit_id}
      on.submit={
        await add(form)
        form.reset()
        Window.focus("line-name")
      }
    >
      <LineFields line={edit @draft}/>
      <p role="status" class="success">
        if not @last_added.is_empty() { "Added “{@last_added}”." }
      </p>
      <footer>
        <button type="button" on.click={on.close()}>"Close"</button>
        <button class="primary">"Add"</button>
      </footer>
    </form>
  </FormDialog>
}

pub view EditLineDialog(audit_id: Text, line: ShownLine, has_begun: Bool, on.close) {
  var draft = Draft.of(line.details)

  <FormDialog title="Edit line {line.number}" on.close={on.close()}>
    <form
      edits={edit @draft}
      key={line.number}
      on.submit={
        await Server.lines.update(audit_id, line.number, form)
        on.close()
      }
    >
      <LineFields line={edit @draft}/>
      if has_begun {
        <ReasonField hint="Work has begun, so lowering the tonnes needs one. It goes in the history."/>
      }
      <FormButtons submit="Save" on.cancel={on.close()}/>
    </form>
  </FormDialog>
}

pub view RemoveLinesDialog(
  chosen: List<ChosenLine>,
  has_begun: Bool,
  edit typed: Text,
  on.remove: Reason?,
  on.close,
) {
  fn remove(reason: Reason?) { await on.remove(reason) }

  <FormDialog title="Remove {chosen.size.with_noun("line", "lines")}?" on.close={on.close()}>
    <form on.submit={await remove(form)}>
      <p>"That takes {tonnes(chosen.sum(line => line.details.reported))} out of the audit."</p>
      if has_begun {
        <ReasonField
          hint="Work has begun, so this goes in the history."
          value={edit @typed}
          required
          autofocus
        />
      }
      <footer>
        <button type="button" on.click={on.close()}>"Cancel"</button>
        <button class="danger">"Remove"</button>
      </footer>
    </form>
  </FormDialog>
}

view LineFields(edit line: Draft<LineDetails>) {
  <Field
    id="line-name"
    label="Source of emissions"
    value={edit @line.name}
    required
    autofocus
    autocomplete="off"
  />
  <label>
    "Which scope"
    <select value={edit @line.scope}>
      for scope in Scope.all {
        <option value={scope.name}>"{scope.title}: {scope.meaning}"</option>
      }
    </select>
  </label>
  <Field
    label="Reported tonnes"
    hint="In whole tonnes of CO₂e."
    value={edit @line.reported}
    inputmode="numeric"
    required
    autocomplete="off"
  />
}
