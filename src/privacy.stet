// Proves that a call about an audit tells a stranger nothing, not even that the audit exists.
// Nothing runs this code.
import calls { CallError, Edit, Seen }
import server/backend { Tx, User }
import ../share/figures { Tonnes }
import ../share/line_details { LineDetails }
import ./audits
import ./board
import ./claiming
import ./history
import ./lines { ChosenLine }
import ./results
import ./revising { Difference }
import ./roles { Role }
import ./signing { Totals }
import ./spot_checks
import ./state { Finding, Note, Reason, State, Subject }
import ./team
import ./working_paper

// Every export that takes an audit's id, with its other arguments. Add a case for each new one.
pub type Call =
  | see_audit
  | rename(Edit<Subject>)
  | set_allowance(Edit<Tonnes>, Reason)
  | see_lines
  | see_figures
  | claim_line(Int)
  | claim_largest
  | release(Int, Text)
  | see_history(Text?)
  | add_lines(List<LineDetails>)
  | update_line(Int, Edit<LineDetails>, Reason?)
  | remove_lines(Seen<List<ChosenLine>>, Reason?)
  | preview_report(List<LineDetails>)
  | save_report(List<LineDetails>, Seen<List<Difference>>, Reason)
  | ask_spot_check(Int, Reason)
  | withdraw_spot_check(Int, Seen<Note>, Reason)
  | enter(Int, Text, Finding)
  | correct(Int, Edit<Finding>)
  | sign_off(Seen<Totals>)
  | reopen(Reason)
  | see_team
  | add_people(List<Text>)
  | remove_person(Text)
  | download

// Whatever is saved, a stranger is refused, and in the very words that a server with no audits
// would use.
pub fn stranger_learns_nothing(
  db: State,
  user: User,
  edit tx: Tx,
  id: Text,
  call: Call,
) -> ProofOnly<Bool> fails nothing {
  claim result

  // This doesn't call `admits`, or a slip there would change the rule along with the code.
  is_on_team = db.audits.get(id) is some(audit) and audit.team.has(user.id)
  if is_on_team or user.role >= Role.admin.rank() { return proof_only(true) }

  here = refusal(copy db, user, edit tx, id, call)
  if_empty = refusal(State {}, user, edit tx, id, call)
  proof_only(here is not none and identical(here, if_empty))
}

fn refusal(take db: State, user: User, edit tx: Tx, id: Text, call: Call) -> CallError? {
  // allow(lost-edit): This is a dry run.
  send(edit db, user, edit tx, id, call) catch error {
    return match error {
      CallError(refused) => refused
      else => none  // A stranger never gets far enough for any other failure.
    }
  }

  none
}

fn send(edit db: State, user: User, edit tx: Tx, id: Text, call: Call) {
  match call {
    :see_audit => _ = audits.one(user, db, id)
    :rename(change) => _ = audits.rename(user, edit db, edit tx, id, change)
    :set_allowance(change, reason) =>
      _ = audits.set_allowance(user, edit db, edit tx, id, change, reason)
    :see_lines => _ = board.lines(user, db, id)
    :see_figures => _ = board.bare_figures(user, db, id)
    :claim_line(number) => claiming.claim_line(user, edit db, edit tx, id, number)
    :claim_largest => claiming.claim_largest(user, edit db, edit tx, id)
    :release(number, hold_id) => claiming.release(user, edit db, edit tx, id, number, hold_id)
    :see_history(before) => _ = history.list(user, db, id, before)
    :add_lines(added) => lines.add(user, edit db, edit tx, id, added)
    :update_line(number, change, reason) =>
      _ = lines.update(user, edit db, edit tx, id, number, change, reason)
    :remove_lines(seen, reason) => lines.remove(user, edit db, edit tx, id, seen, reason)
    :preview_report(report) => _ = revising.preview(user, db, id, report)
    :save_report(report, seen, reason) =>
      revising.save(user, edit db, edit tx, id, report, seen, reason)
    :ask_spot_check(number, reason) => spot_checks.ask(user, edit db, edit tx, id, number, reason)
    :withdraw_spot_check(number, seen, reason) =>
      spot_checks.withdraw(user, edit db, edit tx, id, number, seen, reason)
    :enter(number, hold_id, finding) =>
      results.enter(user, edit db, edit tx, id, number, hold_id, finding)
    :correct(number, change) => _ = results.correct(user, edit db, edit tx, id, number, change)
    :sign_off(seen) => signing.sign_off(user, edit db, edit tx, id, seen)
    :reopen(reason) => signing.reopen(user, edit db, edit tx, id, reason)
    :see_team => _ = team.list(user, db, id)
    :add_people(ids) => team.add(user, edit db, edit tx, id, ids)
    :remove_person(person_id) => team.remove(user, edit db, edit tx, id, person_id)
    :download => _ = working_paper.as_csv(user, db, id)
  }
}
