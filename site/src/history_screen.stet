// All that has been done to an audit, newest first.
import avatar { Avatar }
import locale
import ../../share/legibility { without_direction_marks }
import ../../src/history
import ./audit_layout { AuditLayout }

view HistoryScreen(id: Text, before: Text? = none) at "/audits/{id}/history" in AuditLayout {
  live page = await Server.history.list(id, before)

  <ol class="list history">
    for entry in @page.entries {
      <li>
        <Avatar name={entry.new_name else entry.name}/>
        <div>
          <p class="deed">
            <strong><bdi>{entry.name}</bdi></strong>
            if entry.new_name is some(new_name) {
              " (now " <strong><bdi>{new_name}</bdi></strong> ")"
            }
            " {without_direction_marks(entry.deed)}"
          </p>
          for i, text in [entry.detail, entry.note] if not text.is_blank() key i {
            <p class="note">{without_direction_marks(text)}</p>
          }
          <small>{locale.date_time(entry.at)}</small>
        </div>
      </li>
    }
  </ol>
  <nav class="row" aria-label="Pages of history">
    if before is not none { <a href="/audits/{id}/history">"Newest"</a> }
    if @page.next is some(next) {
      <a href="/audits/{id}/history?before={next}" class="end">"Older"</a>
    }
  </nav>
}
