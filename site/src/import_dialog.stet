// Adding many lines at once, from a spreadsheet.
import ../../share/sheet { read_sheet }
import ../../src/lines
import ./layout { FormDialog }
import ./sheet_field { SheetField, SheetRemarks }

pub view ImportDialog(audit_id: Text, on.close) {
  var text = ""
  live pasted = read_sheet(@text)

  <FormDialog title="Import from a spreadsheet" on.close={on.close()}>
    <form
      on.submit={
        await Server.lines.add(audit_id, @pasted.lines)
        on.close()
      }
    >
      <SheetField text={edit @text}/>
      <SheetRemarks pasted={@pasted}/>
      <footer>
        <button type="button" on.click={on.close()}>"Cancel"</button>
        <button
          class="primary"
          disabled={@pasted.lines.is_empty() or not @pasted.problems.is_empty()}
        >
          "Add these lines"
        </button>
      </footer>
    </form>
  </FormDialog>
}
