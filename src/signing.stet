// Signing an audit off, which freezes it, and reopening it.
import calls { Seen }
import server/backend { Tx, User }
import ../share/figures { Tally, tally }
import ../share/wording { tonnes }
import ./access { Viewer }
import ./account
import ./history
import ./state { Audit, Reason, SignOff, State, saved_line }

pub data Totals { tally: Tally, taken_out: Int }

// The lead signs for the totals that they saw, so this is refused if those have changed.
export mutation sign_off(
  user: User,
  edit db: State,
  edit tx: Tx,
  audit_id: Text,
  seen: Seen<Totals>,
) {
  lead = access.lead(db, user, audit_id)
  lines = lead.figures(db)
  totals = tally(lines, lead.audit.allowance)
  seen.check_unchanged(Totals { tally: totals, taken_out: lead.audit.taken_out })
  if totals.verdict is not :complete { fail calls.invalid("The work isn't complete yet.") }

  // Its holder may be about to report an error.
  if lines.any(line => line.progress is :claimed) {
    fail calls.invalid("Someone still holds a line. Wait for its result, or take it back.")
  }

  signed = SignOff { user_id: tx.user_id, at: tx.now, names: names_to_keep(db, lead, tx.user_id) }
  db.audits.put(audit_id, Audit { ..lead.audit, sign_off: signed })
  var deed: Text =
    "signed off, with {tonnes(totals.errors())} of errors and {tonnes(totals.unchecked)} unchecked"
  if totals.cleared > 0 {
    deed += ", and {tonnes(totals.cleared)} of errors cleared by revisions"
  }

  if lead.audit.taken_out > 0 {
    deed += ", and {tonnes(lead.audit.taken_out)} taken out since work began"
  }

  history.record(edit db, edit tx, audit_id, deed)
}

// People can rename themselves at any time, and that mustn't change whose work was signed for.
fn names_to_keep(db: State, lead: Viewer, signer_id: Str) -> Map<Text, Text> {
  claim result.has(signer_id) and every id, name in result { (db.names.row(id) else name) == name }
  claim every number: Int {
    if saved_line(db.lines, lead.audit_id(), number)?.work is some(:checked(outcome)) {
      result.has(outcome.user_id)
    }
  }

  var names = Map<Text, Text>()
  names[signer_id] = account.name_of(db, signer_id)
  for _, line in lead.lines(db) {
    if line.work is :checked(outcome) {
      names[outcome.user_id] = account.name_of(db, outcome.user_id)
    }
  }

  names
}

export mutation reopen(user: User, edit db: State, edit tx: Tx, audit_id: Text, reason: Reason) {
  audit = access.audit_to_reopen(db, user, audit_id)
  db.audits.put(audit_id, Audit { ..audit, sign_off: none })
  history.record(edit db, edit tx, audit_id, "reopened the audit", note: reason)
}
