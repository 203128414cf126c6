// Having a line checked whatever its size, which is a lead's call.
import calls { Seen }
import server/backend { Tx, User }
import ./access
import ./history
import ./state { Line, State }

pub type Note = state.Note
pub type Reason = state.Reason

export mutation ask(
  user: User,
  edit db: State,
  edit tx: Tx,
  audit_id: Text,
  number: Int,
  reason: Reason,
) {
  line = access.lead(db, user, audit_id).line(db, number)
  if line.work is not :open {
    fail calls.invalid("{line.details.quoted_name()} has already been claimed or checked.")
  }

  if line.spot_check is not none {
    fail calls.invalid("{line.details.quoted_name()} already has a spot check.")
  }

  db.put_line(audit_id, number, Line { ..line, spot_check: reason })
  deed = "asked for a spot check on {line.details.name_and_scope()}"
  history.record(edit db, edit tx, audit_id, deed, note: reason)
}

// `seen` is the spot check's own reason, so that a screen that's behind can't withdraw a later one.
// If the line is claimed, it stays with its holder.
export mutation withdraw(
  user: User,
  edit db: State,
  edit tx: Tx,
  audit_id: Text,
  number: Int,
  seen: Seen<Note>,
  reason: Reason,
) {
  line = access.lead(db, user, audit_id).line(db, number)
  seen.check_unchanged(
    line.spot_check else fail calls.invalid("{line.details.quoted_name()} has no spot check.")
  )

  db.put_line(audit_id, number, Line { ..line, spot_check: none })
  deed = "withdrew the spot check on {line.details.name_and_scope()}"
  history.record(edit db, edit tx, audit_id, deed, note: reason)
}
