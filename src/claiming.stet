// Claiming a line from the list, and letting one go.
import calls
import server/backend { Tx, User }
import ../share/work_list { is_listed, work_list }
import ./access { Viewer }
import ./account
import ./history
import ./state { Audit, Hold, Line, State }

export mutation claim_line(user: User, edit db: State, edit tx: Tx, audit_id: Text, number: Int) {
  hand_out(edit db, edit tx, access.worker(db, user, audit_id), number)
}

// Several people can ask at once, and each gets a different line.
export mutation claim_largest(user: User, edit db: State, edit tx: Tx, audit_id: Text) {
  viewer = access.worker(db, user, audit_id)
  hand_out(edit db, edit tx, viewer, largest_listed(db, viewer))
}

// With a loop here, the rules' proofs go by this claim alone. They get lost in the list's own.
fn largest_listed(db: State, viewer: Viewer) -> Int {
  claim if succeeds { db.lines.row((viewer.audit_id(), result)) is not none }

  plan = work_list(viewer.figures(db), viewer.audit.allowance)
  for line in plan.to_check { return line.number }
  fail calls.invalid("There's nothing left on the list.")
}

fn hand_out(edit db: State, edit tx: Tx, viewer: Viewer, number: Int) {
  line = viewer.line(db, number)
  check_claimable(db, viewer, number, line)

  hold = Hold { id: tx.new_id(), user_id: tx.user_id, since: tx.now }
  db.put_line(viewer.audit_id(), number, Line { ..line, work: :claimed(hold) })
  note_claim(edit db, viewer)
  history.record(edit db, edit tx, viewer.audit_id(), "claimed {line.details.name_and_scope()}")
}

fn check_claimable(db: State, viewer: Viewer, number: Int, line: Line) {
  claim if succeeds { line.work is :open }  // This is all that most rules' proofs need.

  match line.work {
    :open => {}
    :checked(_) => fail calls.invalid("{line.details.quoted_name()} has already been checked.")
    :claimed(hold) => fail calls.invalid(
      "{account.name_of(db, hold.user_id)} has already claimed {line.details.quoted_name()}."
    )
  }

  if not is_listed(viewer.figures(db), viewer.audit.allowance, number) {
    fail calls.invalid(
      "{line.details.quoted_name()} isn't on the list now, so it needn't be checked."
    )
  }
}

// The holder hands a line back, or a lead takes it back.
export mutation release(
  user: User,
  edit db: State,
  edit tx: Tx,
  audit_id: Text,
  number: Int,
  hold_id: Text,
) {
  viewer = access.worker(db, user, audit_id)
  line = viewer.line(db, number)
  holder_id = current_hold(line, hold_id).user_id
  if not viewer.answers_for(holder_id) {
    fail calls.forbidden("Only its holder or a lead can release a line.")
  }

  db.put_line(audit_id, number, Line { ..line, work: :open })
  note_claim(edit db, viewer)  // The claim may have been made under an earlier release.
  deed = if viewer.is_user(holder_id) {
    "handed back {line.details.name_and_scope()}"
  } else {
    "took {line.details.name_and_scope()} back from {account.name_of(db, holder_id)}"
  }

  history.record(edit db, edit tx, audit_id, deed)
}

fn note_claim(edit db: State, viewer: Viewer) {
  db.audits.put(viewer.audit_id(), Audit { ..viewer.audit, has_had_claim: true })
}

// Refuses a call about an earlier claim on this line, as from a screen that's behind.
pub fn current_hold(line: Line, hold_id: Str) -> Hold {
  if line.work is :claimed(hold) and hold.id == hold_id { return hold }
  fail calls.invalid("That claim on {line.details.quoted_name()} has ended, so nothing was saved.")
}
