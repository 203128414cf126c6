// An audit's main screen, which hands out the work.
import icons { Icon }
import extra/data_table
import ../../share/wording { tonnes }
import ../../src/audits { Summary }
import ../../src/board { ShownLine }
import ../../src/claiming
import ./audit_layout { AuditLayout }
import ./charts { AllowanceBar, LineColumns }
import ./held_lines { MyLines, OthersLines }
import ./line_parts { LineCell }
import ./revision_dialog { RevisionDialog }
import ./signing_buttons { ReopenButton, SignOffButton }
import ./standing { Standing }

view WorkScreen(id: Text) at "/audits/{id}" in AuditLayout {
  live audit = await Server.audits.one(id)
  live lines = await Server.board.lines(id)
  var is_revising = false

  <Standing audit={@audit}>
    if @lines.is_empty() and @audit.may_manage {
      <a class="button primary" href="/audits/{id}/lines">"Enter the lines"</a>
    } else if @audit.may_manage
        and @audit.tally.verdict is :complete
        and @audit.claimed_count == 0 {
      <SignOffButton audit={@audit}/>
    } else if @audit.may_manage and @audit.tally.verdict is :out_of_reach {
      <button on.click={@is_revising = true}><Icon name={icons.file_diff}/>"Revised report"</button>
    } else if @audit.may_reopen {
      <ReopenButton audit_id={id}/>
    }
  </Standing>
  if @is_revising {
    <RevisionDialog audit_id={id} on.close={@is_revising = false}/>
  }
  if not @lines.is_empty() {
    <div class="work">
      <div class="stack">
        <MyLines audit_id={id} lines={@lines}/>
        if @audit.tally.verdict is :complete {
          <LeftUnchecked lines={@lines}/>
        } else {
          <UpNext audit={@audit} lines={@lines}/>
        }
      </div>
      <div class="stack">
        <AllowanceBar tally={@audit.tally} lines={@lines}/>
        <LineColumns lines={@lines}/>
        <OthersLines audit_id={id} lines={@lines}/>
      </div>
    </div>
  }
}

view UpNext(audit: Summary, lines: List<ShownLine>) {
  live listed = lines.filter(line => line.status is :to_check)
  live left_out = lines.filter(line => line.status is :left_out)

  <section class="stack">
    <div class="row">
      <h2>"Up next"</h2>
      if not @listed.is_empty() {
        <button
          class="end"
          class.primary={audit.my_count == 0}
          on.click={await Server.claiming.claim_largest(audit.id)}
        >
          <Icon name={icons.hand}/>"Claim the largest"
        </button>
      }
    </div>
    if @listed.is_empty() {
      <p class="empty">"There's nothing to claim."</p>
    } else {
      <ListedLines audit_id={audit.id} listed={@listed}/>
    }
    if not @left_out.is_empty() {
      count = @left_out.size.with_noun("other line", "other lines")
      <p class="muted">
        "{count} can stay unchecked, with {tonnes(@left_out.sum(line => line.details.reported))} in all."
      </p>
    }
  </section>
}

view ListedLines(audit_id: Text, listed: List<ShownLine>) {
  // The order is the point of this list, so it can't be changed.
  live columns = [
    data_table.column("details.name", "Source", sortable: false, cell_class: "wrap"),
    data_table.column("details.scope", "Scope", sortable: false, cell_class: "wide-only"),
    data_table.column("details.reported", "Reported", sortable: false),
    data_table.actions_column("Actions", width: 88),
  ]
  live table = data_table.table(listed, line => "{line.number}", @columns)

  <data_table.Table table={@table} label="Lines to check">
    view cell(line, field) {
      if field == "actions" {
        <button
          class="small"
          aria-label="Claim {line.details.name}"
          on.click={await Server.claiming.claim_line(audit_id, line.number)}
        >
          "Claim"
        </button>
      } else {
        <LineCell line={line} field={field}/>
      }
    }
  </data_table.Table>
  if @table.page_count > 1 { <data_table.Footer table={@table}/> }
}

// What the lead accepts unseen by signing off.
view LeftUnchecked(lines: List<ShownLine>) {
  live left_out = lines.filter(line => line.status is :left_out)
  live columns = [
    data_table.column("details.name", "Source", cell_class: "wrap"),
    data_table.column("details.scope", "Scope", cell_class: "wide-only"),
    data_table.column("details.reported", "Reported"),
  ]
  live table = data_table.table(@left_out, line => "{line.number}", @columns)

  <section class="stack">
    <h2>"Left unchecked"</h2>
    <data_table.Table table={@table} label="Lines left unchecked" empty="No line was left out.">
      view cell(line, field) { <LineCell line={line} field={field}/> }
    </data_table.Table>
    if @table.page_count > 1 { <data_table.Footer table={@table}/> }
  </section>
}
