// The lines that are claimed: one's own, each with its form, and everyone else's.
import avatar { Avatar }
import drafts
import editing { Draft }
import widgets/dialog
import widgets/relative_time { RelativeTime }
import widgets/toasts
import ../../share/wording { tonnes }
import ../../src/board { ShownLine }
import ../../src/claiming
import ../../src/results { Finding }
import ./finding_fields { FindingFields }
import ./line_parts { SpotCheckLabel, caption }

pub view MyLines(audit_id: Text, lines: List<ShownLine>) {
  live mine = lines.filter(line => line.status is :claimed and line.is_mine)

  if not @mine.is_empty() {
    <section class="stack">
      <h2>"Your lines"</h2>
      for line in @mine key line.hold_id { <ResultForm audit_id={audit_id} line={line}/> }
    </section>
  }
}

view ResultForm(audit_id: Text, line: ShownLine) {
  var draft = Draft<Finding>.blank()

  <form
    class="card my-line"
    aria-label="Result for {line.details.name}"
    edits={edit @draft}
    key={line.hold_id}
    on.submit={
      await Server.results.enter(audit_id, line.number, line.hold_id, form)
      toasts.show("Your result has been saved.", kind: :success)
    }
  >
    <div class="title">
      <div>
        <h3>{line.details.name}</h3>
        <small class="muted">{caption(line)}</small>
      </div>
      <p><strong>{tonnes(line.details.reported)}</strong><small class="muted">"reported"</small></p>
    </div>
    <SpotCheckLabel line={line}/>
    if line.is_spare {
      <p class="alert">
        "The list no longer needs this line. It's still yours, to finish or to hand back."
      </p>
    }
    <FindingFields
      reported={line.details.reported}
      note_label="Evidence (optional)"
      finding={edit @draft}
    />
    <drafts.Autosave name="result {line.hold_id}"/>
    <footer>
      <button
        type="button"
        class="ghost"
        on.click={await Server.claiming.release(audit_id, line.number, line.hold_id)}
      >
        "Hand back"
      </button>
      <button class="primary">"Save result"</button>
    </footer>
  </form>
}

pub view OthersLines(audit_id: Text, lines: List<ShownLine>) {
  live theirs = lines.filter(line => line.status is :claimed and not line.is_mine)

  if not @theirs.is_empty() {
    <section class="stack">
      <h2>"With the team"</h2>
      <ul class="list others">
        for line in @theirs key line.hold_id { <OthersLine audit_id={audit_id} line={line}/> }
      </ul>
    </section>
  }
}

view OthersLine(audit_id: Text, line: ShownLine) {
  fn take_back() {
    question = "Take “{line.details.name}” back from {line.person}?"
    detail = "They won't be able to enter its result unless they claim it again."
    if await dialog.confirm(question, detail: detail, accept: "Take it back") {
      await Server.claiming.release(audit_id, line.number, line.hold_id)
    }
  }

  <li>
    <Avatar name={line.person}/>
    <div>
      <strong>{line.details.name}</strong>
      <small>{caption(line)}</small>
      <small>"{tonnes(line.details.reported)} · {line.person}"</small>
      if line.since is some(since) {
        <small>"Claimed " <RelativeTime at={since} is_past={true}/></small>
      }
      <SpotCheckLabel line={line}/>
      if line.is_spare { <small class="warning">"No longer needed"</small> }
    </div>
    if line.may_change {
      <button
        class="ghost small"
        aria-label="Take back {line.details.name}"
        on.click={await take_back()}
      >
        "Take back"
      </button>
    }
  </li>
}
