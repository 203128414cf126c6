// Every line of the company's report. A lead enters, edits and removes them here.
import calls
import icons { Icon }
import extra/data_table { DataTable, FilterOption }
import widgets/dialog
import ../../share/line_details { Scope }
import ../../share/wording { tonnes }
import ../../src/audits { Summary }
import ../../src/board { ShownLine, Status }
import ../../src/lines { ChosenLine }
import ../../src/working_paper
import ./audit_layout { AuditLayout }
import ./import_dialog { ImportDialog }
import ./line_dialogs { AddLineDialog, EditLineDialog }
import ./line_parts { LineCell, status_title }

type OpenDialog = add | paste | change(number: Int)

view LinesScreen(id: Text) at "/audits/{id}/lines" in AuditLayout {
  live audit = await Server.audits.one(id)
  live shown = await Server.board.lines(id)
  var open_dialog: OpenDialog? = none

  <div class="row">
    <h2>"{@shown.size.with_noun("line", "lines")}, {tonnes(@audit.tally.reported)} reported"</h2>
    <div class="row end">
      if not @shown.is_empty() {
        <button class="ghost" on.click={await download(@audit)}>
          <Icon name={icons.download}/>"Download"
        </button>
      }
      if @audit.may_manage {
        <button on.click={@open_dialog = :paste}>
          <Icon name={icons.clipboard_paste}/>"Import"
        </button>
        <button class="primary" on.click={@open_dialog = :add}>
          <Icon name={icons.plus}/>"Add a line"
        </button>
      }
    </div>
  </div>
  <LinesTable
    audit_id={id}
    shown={@shown}
    may_manage={@audit.may_manage}
    on.choose={@open_dialog = :change(value)}
  />
  match @open_dialog {
    some(:paste) => <ImportDialog audit_id={id} on.close={@open_dialog = none}/>
    some(:add) => <AddLineDialog audit_id={id} on.close={@open_dialog = none}/>
    some(:change(number)) => if @shown.first_where(it => it.number == number) is some(line) {
      <EditLineDialog audit_id={id} line={line} on.close={@open_dialog = none}/>
    }
    none => {}
  }
}

fn download(audit: Summary) {
  text = await Server.working_paper.as_csv(audit.id)
  name = "{audit.subject.company} {audit.subject.period}.csv"
  Files.download(Files.from_bytes(name, "text/csv", text))
}

fn columns(may_manage: Bool) -> List<data_table.Column> {
  scopes = Scope.all.map(it => FilterOption { value: it.name, label: it.title })
  statuses = Status.all.map(it => FilterOption { value: it.name, label: status_title(it) })
  var all: List<data_table.Column> = [
    data_table.column("details.name", "Source", cell_class: "wrap"),
    data_table.column("number", "Line", cell_class: "wide-only"),
    data_table.column("details.scope", "Scope", options: scopes),
    data_table.column("details.reported", "Reported"),
    data_table.column("supported", "Supported"),
    data_table.column("error", "Error"),
    data_table.column("status", "Status", options: statuses),
    data_table.column("person", "Who"),
  ]

  if may_manage { all.push(data_table.actions_column("Actions")) }
  all
}

view LinesTable(audit_id: Text, shown: List<ShownLine>, may_manage: Bool, on.choose: Int) {
  live all_columns = columns(may_manage)
  live table = data_table.table(
    shown,
    line => "{line.number}",
    @all_columns,
    default_sort: "-details.reported",
    selectable: may_manage,
  )

  live chosen =
    @table.selected_rows().map(line => ChosenLine { number: line.number, details: line.details })
  live decision = calls.deciding_on(@chosen)

  fn remove_selected() {
    question = "Remove {@chosen.size.with_noun("line", "lines")}?"
    detail = "That takes {tonnes(@chosen.sum(line => line.details.reported))} out of the audit."
    if await dialog.confirm(question, detail: detail, accept: "Remove", is_destructive: true) {
      await Server.lines.remove(audit_id, @decision.seen)
      @table.clear_selection()
    }
  }

  <DataTable table={@table} label="Reported lines" empty="No lines have been entered yet.">
    view buttons() {
      if @table.selected.size > 0 {
        <button class="danger" on.click={await remove_selected()}>"Remove selected"</button>
      }
    }
    view cell(line, field) {
      if field != "actions" {
        <LineCell line={line} field={field}/>
      } else if line.status is :to_check | :left_out {
        <button
          class="ghost icon"
          aria-label="Edit {line.details.name}"
          on.click={on.choose(line.number)}
        >
          <Icon name={icons.pencil}/>
        </button>
      }
    }
  </DataTable>
}
