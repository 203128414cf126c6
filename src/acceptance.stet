// Proves that valid work is accepted, and saved as it was sent. A server that refused everything
// would keep `State.rules`, but not these. The last is about accounts, which the rules can't see.
// Nothing runs this code.
//
// These aren't claims on the mutations themselves, since the rules' proofs then go by those claims
// and not by the code, and only sometimes pass.
import calls { Edit, Seen }
import server/backend { Staff, Tx, User }
import ../share/figures { Tonnes, tally }
import ../share/line_details { LineDetails }
import ../share/work_list { is_listed }
import ./access
import ./audits
import ./claiming
import ./lines
import ./people
import ./results
import ./revising { Difference }
import ./roles { Role }
import ./signing { Totals }
import ./spot_checks
import ./state { Finding, Line, Note, Reason, State, saved_line }

pub fn listed_line_can_be_claimed(
  user: User,
  edit db: State,
  edit tx: Tx,
  id: Text,
  number: Int,
) -> ProofOnly<Bool> fails nothing {
  claim result

  viewer = access.viewer(db, user, id) catch _ { return proof_only(not can_work_on(db, user, id)) }
  is_on_list = is_listed(viewer.figures(db), viewer.audit.allowance, number)
  prove if is_on_list { saved_line(db.lines, id, number)?.work is some(:open) }
  prove if is_on_list {
    state.line_in(db.lines.row((id, number)))?.work is some(:open)
  }

  spec is_valid = can_work_on(db, user, id) and is_on_list
  claiming.claim_line(user, edit db, edit tx, id, number) catch _ {
    prove not is_valid
    return proof_only(not is_valid)
  }

  prove is_valid
  proof_only(is_valid)
}

pub fn claim_is_saved_as_sent(
  user: User,
  edit db: State,
  edit tx: Tx,
  id: Text,
  number: Int,
) -> ProofOnly<Bool> fails nothing {
  claim result

  claiming.claim_line(user, edit db, edit tx, id, number) catch _ { return proof_only(true) }
  proof_only(
    saved_line(db.lines, id, number)?.work is some(:claimed(hold)) and hold.user_id == tx.user_id
  )
}

pub fn holder_can_enter_result(
  user: User,
  edit db: State,
  edit tx: Tx,
  id: Text,
  number: Int,
  hold_id: Text,
  finding: Finding,
) -> ProofOnly<Bool> fails nothing {
  claim result

  spec is_valid = can_work_on(db, user, id)
    and saved_line(db.lines, id, number)?.work is some(:claimed(hold))
    and hold.id == hold_id
    and hold.user_id == user.id
  results.enter(user, edit db, edit tx, id, number, hold_id, finding) catch _ {
    return proof_only(not is_valid)
  }

  proof_only(is_valid and saved_finding(db, id, number) == finding)
}

pub fn correction_is_saved_as_sent(
  user: User,
  edit db: State,
  edit tx: Tx,
  id: Text,
  number: Int,
  change: Edit<Finding>,
) -> ProofOnly<Bool> fails nothing {
  claim result

  spec before = saved_finding(db, id, number)
  _ = results.correct(user, edit db, edit tx, id, number, change) catch _ {
    return proof_only(true)
  }

  proof_only(
    before is some(earlier)
      and change.over(earlier) returns sent
      and saved_finding(db, id, number) == sent
  )
}

pub fn edited_line_is_saved_as_sent(
  user: User,
  edit db: State,
  edit tx: Tx,
  id: Text,
  number: Int,
  change: Edit<LineDetails>,
  reason: Reason?,
) -> ProofOnly<Bool> fails nothing {
  claim result

  spec before = saved_line(db.lines, id, number)?.details
  _ = lines.update(user, edit db, edit tx, id, number, change, reason) catch _ {
    return proof_only(true)
  }

  proof_only(
    before is some(earlier)
      and change.over(earlier) returns sent
      and saved_line(db.lines, id, number)?.details == sent
  )
}

pub fn revised_report_is_saved_as_sent(
  user: User,
  edit db: State,
  edit tx: Tx,
  id: Text,
  report: List<LineDetails>,
  seen: Seen<List<Difference>>,
  reason: Reason,
) -> ProofOnly<Bool> fails nothing {
  claim result

  revising.save(user, edit db, edit tx, id, report, seen, reason) catch _ {
    return proof_only(true)
  }

  proof_only(revising.has_just(report, db.lines, id))
}

pub fn lead_can_ask_for_spot_check(
  user: User,
  edit db: State,
  edit tx: Tx,
  id: Text,
  number: Int,
  reason: Reason,
) -> ProofOnly<Bool> fails nothing {
  claim result

  spec before = saved_line(db.lines, id, number)
  spec is_valid = can_work_on(db, user, id)
    and user.role >= Role.lead.rank()
    and before is some(Line { work: :open, spot_check: none, .. })
  spot_checks.ask(user, edit db, edit tx, id, number, reason) catch _ {
    return proof_only(not is_valid)
  }

  proof_only(
    is_valid
      and before is some(line)
      and saved_line(db.lines, id, number) == Line { ..line, spot_check: reason }
  )
}

pub fn lead_can_withdraw_spot_check(
  user: User,
  edit db: State,
  edit tx: Tx,
  id: Text,
  number: Int,
  seen: Seen<Note>,
  reason: Reason,
) -> ProofOnly<Bool> fails nothing {
  claim result

  spec before = saved_line(db.lines, id, number)
  spec is_valid =
    can_work_on(db, user, id) and user.role >= Role.lead.rank() and before?.spot_check == seen.value
  spot_checks.withdraw(user, edit db, edit tx, id, number, seen, reason) catch _ {
    return proof_only(not is_valid)
  }

  proof_only(
    is_valid
      and before is some(line)
      and saved_line(db.lines, id, number) == Line { ..line, spot_check: none }
  )
}

pub fn allowance_is_saved_as_sent(
  user: User,
  edit db: State,
  edit tx: Tx,
  id: Text,
  change: Edit<Tonnes>,
  reason: Reason,
) -> ProofOnly<Bool> fails nothing {
  claim result

  spec before = db.audits.row(id)?.allowance
  _ = audits.set_allowance(user, edit db, edit tx, id, change, reason) catch _ {
    return proof_only(true)
  }

  proof_only(
    before is some(earlier)
      and change.over(earlier) returns sent
      and db.audits.row(id)?.allowance == sent
  )
}

pub fn complete_work_can_be_signed(
  user: User,
  edit db: State,
  edit tx: Tx,
  id: Text,
  seen: Seen<Totals>,
) -> ProofOnly<Bool> fails nothing {
  claim result

  viewer = access.viewer(db, user, id) catch _ { return proof_only(not can_work_on(db, user, id)) }
  figures = viewer.figures(db)
  totals = tally(figures, viewer.audit.allowance)
  spec is_valid = can_work_on(db, user, id)
    and user.role >= Role.lead.rank()
    and seen.value == Totals { tally: totals, taken_out: viewer.audit.taken_out }
    and totals.verdict is :complete
    and not figures.any(line => line.progress is :claimed)
  signing.sign_off(user, edit db, edit tx, id, seen) catch _ { return proof_only(not is_valid) }
  proof_only(is_valid and db.audits.row(id)?.sign_off is not none)
}

pub fn only_admins_shut_out_or_let_in(
  staff: Staff,
  edit db: State,
  edit tx: Tx,
  id: Text,
  is_withdrawing: Bool,
  is_disabled: Bool,
) -> ProofOnly<Bool> fails nothing {
  claim result

  {
    if is_withdrawing {
      people.withdraw(staff, edit db, edit tx, id)
    } else {
      people.set_disabled(staff, edit db, edit tx, id, is_disabled)
    }
  } catch _ {
    return proof_only(true)
  }

  proof_only(staff.role >= Role.admin.rank())
}

spec fn can_work_on(db: State, user: User, audit_id: Str) -> Bool {
  db.audits.row(audit_id) is some(audit)
    and (audit.team.has(user.id) or user.role >= Role.admin.rank())
    and audit.sign_off is none
}

spec fn saved_finding(db: State, audit_id: Str, number: Int) -> Finding? {
  some(:checked(outcome)) = saved_line(db.lines, audit_id, number)?.work else return none
  outcome.finding
}
