// Having a line checked whatever its size, which is a lead's call.
import calls
import server/backend { Tx, User }
import ./access
import ./history
import ./state { Line, State }

pub type Reason = state.Reason

export mutation ask(
  user: User,
  edit db: State,
  edit tx: Tx,
  audit_id: Text,
  number: Int,
  reason: Reason,
) {
  line = access.lead(db, user, audit_id).line(db, number)
  if line.work is not :open {
    fail calls.invalid("{line.title()} has already been claimed or checked.")
  }

  if line.spot_check is not none {
    fail calls.invalid("{line.title()} already has a spot check.")
  }

  db.put_line(audit_id, number, Line { ..line, spot_check: reason })
  deed = "asked for a spot check on {line.full_title()}"
  history.record(edit db, edit tx, audit_id, deed, note: reason)
}
