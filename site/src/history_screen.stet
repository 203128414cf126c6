// All that has been done to an audit, newest first.
import avatar { Avatar }
import locale
import ../../share/legibility { without_direction_marks }
import ../../src/history
import ./audit_layout { AuditLayout }

view HistoryScreen(id: Text, before: Text? = none) at "/audits/{id}/history" in AuditLayout {
  live page = await Server.history.list(id, before)

  <ol class="list history">
    for entry in @page.entries {
      <li>
        <Avatar name={entry.new_name else entry.name}/>
        <div>
          <p class="deed">
            <strong><bdi>{entry.name}</bdi></strong>
            if entry.new_name is some(new_name) {
              " (now " <strong><bdi>{new_name}</bdi></strong> ")"
            }
            " {without_direction_marks(entry.deed)}"
          </p>
          for i, text in [entry.detail, entry.note] if not text.is_blank() key i {
            <p class="note">{without_direction_marks(text)}</p>
          }
          if not entry.differences.is_empty() { <Differences rows={entry.differences}/> }
          <small>{locale.date_time(entry.at)}</small>
        </div>
      </li>
    }
  </ol>
  <nav class="row" aria-label="Pages of history">
    if before is not none { <a href="/audits/{id}/history">"Newest"</a> }
    if @page.next is some(next) {
      <a href="/audits/{id}/history?before={next}" class="end">"Older"</a>
    }
  </nav>
}

const max_unfolded = 10

view Differences(rows: List<Text>) {
  var is_open = false

  if rows.size <= max_unfolded {
    <DifferenceRows rows={rows}/>
  } else {
    // An entry can have thousands of rows, so they're only drawn on request.
    <button class="link" aria-expanded={@is_open} on.click={@is_open = not @is_open}>
      "{if @is_open { "Hide" } else { "Show" }} the {rows.size.with_commas()} differences"
    </button>
    if @is_open { <DifferenceRows rows={rows}/> }
  }
}

view DifferenceRows(rows: List<Text>) {
  <ul class="differences">
    for i, row in rows key i { <li>{without_direction_marks(row)}</li> }
  </ul>
}
