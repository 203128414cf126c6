// Entering the amount that the evidence supports, and correcting it.
import calls { Edit }
import server/backend { Tx, User }
import ../share/legibility { person_or_note_key, shows_something }
import ../share/wording { tonnes }
import ./access
import ./claiming
import ./history
import ./state { Line, Outcome, State }

pub type Finding = state.Finding

export mutation enter(
  user: User,
  edit db: State,
  edit tx: Tx,
  audit_id: Text,
  number: Int,
  hold_id: Text,
  finding: Finding,
) {
  viewer = access.worker(db, user, audit_id)
  line = viewer.line(db, number)
  if not viewer.is_user(claiming.current_hold(line, hold_id).user_id) {
    fail calls.forbidden("Only the person who claimed a line can enter its result.")
  }

  save(
    edit db,
    tx,
    audit_id,
    number,
    Line { ..line, checked_against: line.details.reported },
    finding,
  )
  deed = "checked {line.details.name_and_scope()}, and can support {tonnes(finding.supported)} against {tonnes(line.details.reported)} reported"
  history.record(edit db, edit tx, audit_id, deed, note: finding.note)
}

// The result is then in the name of whoever corrected it, and the history keeps both amounts.
export mutation correct(
  user: User,
  edit db: State,
  edit tx: Tx,
  audit_id: Text,
  number: Int,
  change: Edit<Finding>,
) -> Finding {
  viewer = access.worker(db, user, audit_id)
  line = viewer.line(db, number)
  :checked(outcome) =
    line.work else fail calls.invalid("{line.details.quoted_name()} hasn't been checked yet.")
  if not viewer.answers_for(outcome.user_id) {
    fail calls.forbidden("Only a lead or the person who entered a result can correct it.")
  }

  finding = change.over(outcome.finding)
  if finding == outcome.finding { return finding }
  if not shows_something(finding.note)
      or person_or_note_key(finding.note) == person_or_note_key(outcome.finding.note) {
    fail calls.invalid("Say in the note why the result has changed.", field: "note")
  }

  save(edit db, tx, audit_id, number, line, finding)

  (was, now) = (outcome.finding.supported, finding.supported)
  deed = if was == now {
    "changed the note on {line.details.name_and_scope()}"
  } else {
    "corrected {line.details.name_and_scope()} from {tonnes(was)} to {tonnes(now)}"
  }

  history.record(edit db, edit tx, audit_id, deed, note: finding.note)
  finding
}

fn save(edit db: State, tx: Tx, audit_id: Str, number: Int, line: Line, finding: Finding) {
  outcome = Outcome { user_id: tx.user_id, at: tx.now, finding }
  db.put_line(audit_id, number, Line { ..line, work: :checked(outcome), spot_check: none })
}
