// Every line of the company's report. A lead enters, edits and removes them here.
import calls
import icons { Icon }
import extra/data_table { DataTable, FilterOption }
import ../../share/line_details { Scope }
import ../../share/wording { tonnes }
import ../../src/audits { Summary }
import ../../src/board { ShownLine, Status }
import ../../src/lines { ChosenLine, Reason }
import ../../src/working_paper
import ./audit_layout { AuditLayout }
import ./import_dialog { ImportDialog }
import ./line_dialogs { AddLineDialog, EditLineDialog, RemoveLinesDialog }
import ./line_parts { LineCell, status_title }
import ./revision_dialog { RevisionDialog }
import ./spot_check_dialogs { AskSpotCheckDialog, WithdrawSpotCheckDialog }
import ./standing { SideTotals }

type LineAction = change | ask_spot_check | withdraw_spot_check
type OpenDialog = add | paste | revise | for_line(LineAction, number: Int)

view LinesScreen(id: Text) at "/audits/{id}/lines" in AuditLayout {
  live audit = await Server.audits.one(id)
  live shown = await Server.board.lines(id)
  var open_dialog: OpenDialog? = none

  <div class="row">
    <h2>"{@shown.size.with_noun("line", "lines")}, {tonnes(@audit.tally.reported)} reported"</h2>
    <SideTotals audit={@audit}/>
    <div class="row end">
      if not @shown.is_empty() or @audit.taken_out > 0 {
        <button class="ghost" on.click={await download(@audit)}>
          <Icon name={icons.download}/>"Download"
        </button>
      }
      if @audit.may_manage {
        <button on.click={@open_dialog = :revise}>
          <Icon name={icons.file_diff}/>"Revised report"
        </button>
        <button on.click={@open_dialog = :paste}>
          <Icon name={icons.clipboard_paste}/>"Import"
        </button>
        <button class="primary" on.click={@open_dialog = :add}>
          <Icon name={icons.plus}/>"Add a line"
        </button>
      }
    </div>
  </div>
  <LinesTable audit={@audit} shown={@shown} on.choose={@open_dialog = value}/>
  if @open_dialog is some(chosen) {
    <ChosenDialog chosen={chosen} audit={@audit} shown={@shown} on.close={@open_dialog = none}/>
  }
}

fn download(audit: Summary) {
  text = await Server.working_paper.as_csv(audit.id)
  name = "{audit.subject.company} {audit.subject.period}.csv"
  Files.download(Files.from_bytes(name, "text/csv", text))
}

fn columns(may_manage: Bool) -> List<data_table.Column> {
  scopes = Scope.all.map(it => FilterOption { value: it.name, label: it.title })
  statuses = Status.all.map(it => FilterOption { value: it.name, label: status_title(it) })
  var all: List<data_table.Column> = [
    data_table.column("details.name", "Source", cell_class: "wrap", also_shows: ["spot_check"]),
    data_table.column("number", "Line", cell_class: "wide-only"),
    data_table.column("details.scope", "Scope", options: scopes),
    data_table.column("details.reported", "Reported"),
    data_table.column("supported", "Supported"),
    data_table.column("error", "Error"),
    data_table.column("status", "Status", options: statuses),
    data_table.column("person", "Who"),
  ]

  if may_manage { all.push(data_table.actions_column("Actions", width: 160)) }
  all
}

view LinesTable(audit: Summary, shown: List<ShownLine>, on.choose: OpenDialog) {
  live all_columns = columns(audit.may_manage)
  live table = data_table.table(
    shown,
    line => "{line.number}",
    @all_columns,
    default_sort: "-details.reported",
    selectable: audit.may_manage,
  )

  live chosen =
    @table.selected_rows().map(line => ChosenLine { number: line.number, details: line.details })
  live decision = calls.deciding_on(@chosen)

  var is_removing = false
  var reason = ""  // This outlasts the dialog, which has to be closed to untick a line.

  fn remove_selected(given: Reason?) {
    await Server.lines.remove(audit.id, @decision.seen, given)
    @table.clear_selection()
    (@is_removing, @reason) = (false, "")
  }

  <DataTable table={@table} label="Reported lines" empty="No lines have been entered yet.">
    view buttons() {
      if @table.selected.size > 0 {
        <button class="danger" on.click={@is_removing = true}>"Remove selected"</button>
      }
    }
    view cell(line, field) {
      if field != "actions" {
        <LineCell line={line} field={field}/>
      } else {
        <LineButtons line={line} on.choose={on.choose(:for_line(value, line.number))}/>
      }
    }
  </DataTable>
  if @is_removing {
    <RemoveLinesDialog
      chosen={@chosen}
      has_begun={audit.has_begun}
      typed={edit @reason}
      on.remove={await remove_selected(value)}
      on.close={@is_removing = false}
    />
  }
}

view LineButtons(line: ShownLine, on.choose: LineAction) {
  live is_free = line.status is :to_check | :left_out

  <div class="line-buttons">
    if line.spot_check is not none {
      <button
        class="small"
        aria-label="Withdraw the spot check on {line.details.name}"
        on.click={on.choose(:withdraw_spot_check)}
      >
        "Withdraw"
      </button>
    } else if @is_free {
      <button
        class="small"
        aria-label="Spot check {line.details.name}"
        on.click={on.choose(:ask_spot_check)}
      >
        "Spot check"
      </button>
    }
    if @is_free {
      <button
        class="ghost icon"
        aria-label="Edit {line.details.name}"
        on.click={on.choose(:change)}
      >
        <Icon name={icons.pencil}/>
      </button>
    }
  </div>
}

// ## The dialogs

view ChosenDialog(chosen: OpenDialog, audit: Summary, shown: List<ShownLine>, on.close) {
  match chosen {
    :add => <AddLineDialog audit_id={audit.id} on.close={on.close()}/>
    :paste => <ImportDialog audit_id={audit.id} on.close={on.close()}/>
    :revise => <RevisionDialog audit_id={audit.id} on.close={on.close()}/>
    :for_line(kind, number) => {
      line = shown.first_where(it => it.number == number) else return
      <LineDialog kind={kind} audit={audit} line={line} on.close={on.close()}/>
    }
  }
}

view LineDialog(kind: LineAction, audit: Summary, line: ShownLine, on.close) {
  match kind {
    :change => <EditLineDialog
      audit_id={audit.id}
      line={line}
      has_begun={audit.has_begun}
      on.close={on.close()}
    />
    :ask_spot_check => <AskSpotCheckDialog audit_id={audit.id} line={line} on.close={on.close()}/>
    :withdraw_spot_check => <WithdrawSpotCheckDialog
      audit_id={audit.id}
      line={line}
      on.close={on.close()}
    />
  }
}
