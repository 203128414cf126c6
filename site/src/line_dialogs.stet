// The forms that add one line and edit one.
import editing { Draft }
import ../../share/line_details { LineDetails, Scope }
import ../../src/board { ShownLine }
import ../../src/lines
import ./layout { Field, FormButtons, FormDialog }

// This stays open, since a report's lines are entered one after another.
pub view AddLineDialog(audit_id: Text, on.close) {
  var draft = Draft<LineDetails>.blank()
  var last_added = ""

  fn add(details: LineDetails) {
    @last_added = ""
    await Server.lines.add(audit_id, [details])
    @last_added = details.name
  }

  <FormDialog title="New line" on.close={on.close()}>
    <form
      edits={edit @draft}
      key={audit_id}
      on.submit={
        await add(form)
        form.reset()
        Window.focus("line-name")
      }
    >
      <LineFields line={edit @draft}/>
      <p role="status" class="success">
        if not @last_added.is_empty() { "Added “{@last_added}”." }
      </p>
      <footer>
        <button type="button" on.click={on.close()}>"Close"</button>
        <button class="primary">"Add"</button>
      </footer>
    </form>
  </FormDialog>
}

pub view EditLineDialog(audit_id: Text, line: ShownLine, on.close) {
  var draft = Draft.of(line.details)

  <FormDialog title="Edit line {line.number}" on.close={on.close()}>
    <form
      edits={edit @draft}
      key={line.number}
      on.submit={
        await Server.lines.update(audit_id, line.number, form)
        on.close()
      }
    >
      <LineFields line={edit @draft}/>
      <FormButtons submit="Save" on.cancel={on.close()}/>
    </form>
  </FormDialog>
}

view LineFields(edit line: Draft<LineDetails>) {
  <Field
    id="line-name"
    label="Source of emissions"
    value={edit @line.name}
    required
    autofocus
    autocomplete="off"
  />
  <label>
    "Which scope"
    <select value={edit @line.scope}>
      for scope in Scope.all {
        <option value={scope.name}>"{scope.title}: {scope.meaning}"</option>
      }
    </select>
  </label>
  <Field
    label="Reported tonnes"
    hint="In whole tonnes of CO₂e."
    value={edit @line.reported}
    inputmode="numeric"
    required
    autocomplete="off"
  />
}
