// Entering the company's reported lines, which is a lead's job.
import calls { Edit, Seen }
import unicode
import server/backend { Tx, User }
import ../share/legibility { shows_something }
import ../share/line_details { LineDetails }
import ../share/wording { tonnes }
import ./access { Viewer }
import ./duplicates { check_names_are_free }
import ./history
import ./line_changes { append, check_count, spot_check_refusal }
import ./line_proofs { changes_only_open_lines, has_lost, is_part_of }
import ./state { Audit, Line, State }

pub type Reason = state.Reason

// Adds all of the lines, or none of them.
export mutation add(
  user: User,
  edit db: State,
  edit tx: Tx,
  audit_id: Text,
  added: List<LineDetails>,
) {
  lead = access.lead(db, user, audit_id)
  if added.is_empty() { fail calls.invalid("There are no lines to add.") }
  others = lead.lines(db).map((_, line) => line.details)
  check_count(others.size + added.size)
  check_names_are_free(added, others)

  append(edit db, lead, added)
  history.record(edit db, edit tx, audit_id, "added {summarize(added)}")
}

export mutation update(
  user: User,
  edit db: State,
  edit tx: Tx,
  audit_id: Text,
  number: Int,
  change: Edit<LineDetails>,
  reason: Reason?,
) -> LineDetails {
  lead = access.lead(db, user, audit_id)
  line = unclaimed_line(db, lead, number)
  saved = line.details
  details = change.over(saved)
  if details == saved { return details }

  if is_renamed(saved, details) {
    others = lead.lines(db).filter((other, _) => other != number).map((_, it) => it.details)
    check_names_are_free([details], others)
  }

  note: Text = reason else ""
  if details.reported < saved.reported and lead.has_begun(db) {
    take_out(edit db, lead, saved.reported - details.reported, note)
  }

  db.put_line(audit_id, number, Line { ..line, details })

  deed = "changed {saved.name_scope_and_tonnes()} to {details.name_scope_and_tonnes()}"
  history.record(edit db, edit tx, audit_id, deed, note: note)
  details
}

// Only a new name has to be free. An audit from an earlier release may have duplicates, and their
// tonnes and case can still be changed. `key_of` would call a new spacing the same name, and so let
// one of them be respelled just as the other is.
fn is_renamed(saved: LineDetails, edited: LineDetails) -> Bool {
  edited.scope != saved.scope or not unicode.equals_no_case(edited.name, saved.name)
}

// A line as the lead saw it when they chose to remove it.
pub data ChosenLine { number: Int, details: LineDetails }

export mutation remove(
  user: User,
  edit db: State,
  edit tx: Tx,
  audit_id: Text,
  seen: Seen<List<ChosenLine>>,
  reason: Reason?,
) {
  lead = access.lead(db, user, audit_id)
  if seen.value.is_empty() { fail calls.invalid("Choose the lines to remove.") }

  numbers = seen.value.map(line => line.number)
  check_no_spot_checks(lead.lines(db), Set.of(numbers))

  has_begun = lead.has_begun(db)
  var chosen = List<ChosenLine>()
  for number in numbers {
    invariant changes_only_open_lines(audit_id, old db.lines, db.lines)
    invariant is_part_of(db.lines, old db.lines)
    invariant has_lost(old db.lines, db.lines, chosen.sum(line => line.details.reported))

    // `check_unchanged` refuses this, so the page knows that the lead has been told of the change.
    if not db.lines.has((audit_id, number)) { continue }
    chosen.push(ChosenLine { number, details: unclaimed_line(db, lead, number).details })
    db.lines.remove((audit_id, number))
  }

  seen.check_unchanged(chosen)  // If this refuses, none of the removals is saved.

  note: Text = reason else ""
  removed = chosen.map(line => line.details)
  if has_begun {
    take_out(edit db, lead, removed.sum(line => line.reported), note)
  }

  // The history is the only place where these lines can still be read.
  each_line = if removed.size > 1 {
    removed.map(line => line.name_scope_and_tonnes()).join(", ")
  } else {
    ""
  }

  deed = "removed {summarize(removed)}"
  history.record(edit db, edit tx, audit_id, deed, detail: each_line, note: note)
}

fn check_no_spot_checks(saved: Map<Int, Line>, numbers: Set<Int>) {
  doubted = saved.filter((number, line) => numbers.has(number) and line.spot_check is not none)
  if not doubted.is_empty() {
    fail calls.invalid(spot_check_refusal(doubted.map((_, line) => line.details)))
  }
}

// Accounts for tonnes that leave an audit whose work has begun.
fn take_out(edit db: State, lead: Viewer, amount: Int, reason: Str) {
  if not shows_something(reason) {
    fail calls.invalid("Work has begun, so say why these tonnes are taken out.", field: "reason")
  }

  db.audits.put(lead.audit_id(), Audit { ..lead.audit, taken_out: lead.audit.taken_out + amount })
}

fn unclaimed_line(db: State, lead: Viewer, number: Int) -> Line {
  line = lead.line(db, number)
  if line.work is not :open {
    fail calls.invalid(
      "{line.details.quoted_name()} has been claimed or checked, so it can't be changed."
    )
  }

  line
}

fn summarize(lines: [LineDetails]) -> Text {
  if lines is [only] { return only.name_scope_and_tonnes() }
  "{lines.size} lines, of {tonnes(lines.sum(line => line.reported))} in all"
}
