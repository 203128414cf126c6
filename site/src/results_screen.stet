// The lines that have been checked, with the errors that they turned up.
import editing { Draft }
import icons { Icon }
import extra/data_table { DataTable }
import ../../share/wording { tonnes }
import ../../src/audits
import ../../src/board { ShownLine }
import ../../src/results { Finding }
import ./audit_layout { AuditLayout }
import ./finding_fields { FindingFields }
import ./layout { FormButtons, FormDialog }
import ./line_parts { LineCell, caption }

view ResultsScreen(id: Text) at "/audits/{id}/results" in AuditLayout {
  live audit = await Server.audits.one(id)
  live lines = await Server.board.lines(id)
  live checked_lines = @lines.filter(line => line.supported is not none)
  var correcting: Int? = none

  <dl class="stats">
    <div>
      <dt>"Checked"</dt>
      <dd>{tonnes(@audit.tally.reported - @audit.tally.unchecked)}</dd>
      <dd>"{@checked_lines.size} of {@lines.size.with_noun("line", "lines")}"</dd>
    </div>
    <div>
      <dt>"Overstated"</dt>
      <dd>{tonnes(@audit.tally.overstated)}</dd>
      <dd>"Reported, but not supported"</dd>
    </div>
    <div>
      <dt>"Understated"</dt>
      <dd>{tonnes(@audit.tally.understated)}</dd>
      <dd>"Supported, but not reported"</dd>
    </div>
    <div>
      <dt>"Errors remaining"</dt>
      <dd>{tonnes(@audit.tally.errors())}</dd>
      <dd>"The two add up, and never cancel"</dd>
    </div>
    if @audit.tally.cleared > 0 {
      <div>
        <dt>"Errors cleared by revisions"</dt>
        <dd>{tonnes(@audit.tally.cleared)}</dd>
        <dd>"These use no allowance"</dd>
      </div>
    }
  </dl>
  <ResultsTable lines={@checked_lines} on.choose={@correcting = value}/>
  if @lines.first_where(it => it.number == @correcting) is some(line)
      and line.supported is some(supported) {
    <CorrectionDialog
      audit_id={id}
      line={line}
      finding={Finding { supported, note: line.note }}
      on.close={@correcting = none}
    />
  }
}

view ResultsTable(lines: List<ShownLine>, on.choose: Int) {
  live columns = [
    data_table.column("details.name", "Source", cell_class: "wrap", also_shows: ["note"]),
    data_table.column("details.reported", "Reported"),
    data_table.column("supported", "Supported"),
    data_table.column("error", "Error"),
    data_table.column("status", "Result"),
    data_table.column("person", "Entered by", filter: true),
    data_table.actions_column("Actions"),
  ]
  live table = data_table.table(lines, line => "{line.number}", @columns, default_sort: "-error")

  <DataTable table={@table} label="Checked lines" empty="No line has been checked yet.">
    view cell(line, field) {
      if field != "actions" {
        <LineCell line={line} field={field}/>
      } else if line.may_change {
        <button
          class="ghost icon"
          data-tip="Correct this result"
          aria-label="Correct {line.details.name}"
          aria-description={caption(line)}
          on.click={on.choose(line.number)}
        >
          <Icon name={icons.pencil}/>
        </button>
      }
      if field == "details.name" {
        <p class="caption"><small class="muted">{caption(line)}</small></p>
        if not line.note.is_blank() { <p class="note">{line.note}</p> }
      }
    }
  </DataTable>
}

view CorrectionDialog(audit_id: Text, line: ShownLine, finding: Finding, on.close) {
  var draft = Draft.of(finding)

  <FormDialog title="Correct “{line.details.name}”" on.close={on.close()}>
    <form
      edits={edit @draft}
      key={line.number}
      on.submit={
        await Server.results.correct(audit_id, line.number, form)
        on.close()
      }
    >
      <p class="caption">{caption(line)}</p>
      <p class="muted">
        "The company reported {tonnes(line.details.reported)}. The result will be in your name, and the history keeps the earlier one."
      </p>
      <FindingFields
        reported={line.details.reported}
        note_label="Note, saying why it has changed"
        finding={edit @draft}
      />
      <FormButtons submit="Save correction" on.cancel={on.close()}/>
    </form>
  </FormDialog>
}
