// Entering the company's reported lines, which is a lead's job.
import calls { Edit, Seen }
import unicode
import server/backend { Tx, User }
import server/private_rows { Private }
import ../share/legibility { line_text_key, shows_something }
import ../share/line_details { LineDetails, Scope, max_lines }
import ../share/wording { tonnes }
import ./access { Viewer }
import ./history
import ./state { Audit, Line, Lines, State, reported_in, saved_line }

pub type Reason = state.Reason

// Adds all of the lines, or none of them.
export mutation add(
  user: User,
  edit db: State,
  edit tx: Tx,
  audit_id: Text,
  added: List<LineDetails>,
) {
  lead = access.lead(db, user, audit_id)
  if added.is_empty() { fail calls.invalid("There are no lines to add.") }
  others = lead.lines(db).map((_, line) => line.details)
  check_count(others.size + added.size)
  check_names_are_free(added, others)

  append(edit db.lines, lead, added)
  last_line_number = lead.audit.last_line_number + added.size
  db.audits.put(audit_id, Audit { ..lead.audit, last_line_number })
  history.record(edit db, edit tx, audit_id, "added {summarize(added)}")
}

// Numbers the new lines on from the audit's last. The caller then has to move that on.
pub fn append(edit lines: Lines, lead: Viewer, added: [LineDetails]) {
  claim changes_only_open_lines(lead.audit_id(), old lines, lines) and is_part_of(old lines, lines)
  claim has_gained(lead.audit_id(), old lines, lines, lead.audit.last_line_number, added)

  audit_id = lead.audit_id()
  for i, details in added {
    invariant changes_only_open_lines(audit_id, old lines, lines)
    invariant is_part_of(old lines, lines)
    invariant has_gained(audit_id, old lines, lines, lead.audit.last_line_number, added[..i])

    number = lead.audit.last_line_number + i + 1
    lines.insert((audit_id, number), Private(audit_id, Line { details }))
  }
}

export mutation update(
  user: User,
  edit db: State,
  edit tx: Tx,
  audit_id: Text,
  number: Int,
  change: Edit<LineDetails>,
  reason: Reason?,
) -> LineDetails {
  lead = access.lead(db, user, audit_id)
  line = unclaimed_line(db, lead, number)
  saved = line.details
  details = change.over(saved)
  if details == saved { return details }

  // An older audit may have another line with this name, which mustn't stop other edits.
  if details.scope != saved.scope or not unicode.equals_no_case(details.name, saved.name) {
    others = lead.lines(db).filter((other, _) => other != number).map((_, it) => it.details)
    check_names_are_free([details], others)
  }

  note: Text = reason else ""
  if details.reported < saved.reported and lead.has_begun(db) {
    take_out(edit db, lead, saved.reported - details.reported, note)
  }

  db.put_line(audit_id, number, Line { ..line, details })

  deed = "changed {saved.name_scope_and_tonnes()} to {details.name_scope_and_tonnes()}"
  history.record(edit db, edit tx, audit_id, deed, note: note)
  details
}

// A line as the lead saw it when they chose to remove it.
pub data ChosenLine { number: Int, details: LineDetails }

export mutation remove(
  user: User,
  edit db: State,
  edit tx: Tx,
  audit_id: Text,
  seen: Seen<List<ChosenLine>>,
  reason: Reason?,
) {
  lead = access.lead(db, user, audit_id)
  if seen.value.is_empty() { fail calls.invalid("Choose the lines to remove.") }

  numbers = seen.value.map(line => line.number)
  check_no_spot_checks(lead.lines(db), Set.of(numbers))

  has_begun = lead.has_begun(db)
  var chosen = List<ChosenLine>()
  for number in numbers {
    invariant changes_only_open_lines(audit_id, old db.lines, db.lines)
    invariant is_part_of(db.lines, old db.lines)
    invariant has_lost(old db.lines, db.lines, chosen.sum(line => line.details.reported))

    // `check_unchanged` refuses this, so the page knows that the lead has been told of the change.
    if not db.lines.has((audit_id, number)) { continue }
    chosen.push(ChosenLine { number, details: unclaimed_line(db, lead, number).details })
    db.lines.remove((audit_id, number))
  }

  seen.check_unchanged(chosen)  // If this refuses, none of the removals is saved.

  note: Text = reason else ""
  removed = chosen.map(line => line.details)
  if has_begun {
    take_out(edit db, lead, removed.sum(line => line.reported), note)
  }

  // The history is the only place where these lines can still be read.
  each_line = if removed.size > 1 {
    removed.map(line => line.name_scope_and_tonnes()).join(", ")
  } else {
    ""
  }

  deed = "removed {summarize(removed)}"
  history.record(edit db, edit tx, audit_id, deed, detail: each_line, note: note)
}

fn check_no_spot_checks(saved: Map<Int, Line>, numbers: Set<Int>) {
  doubted = saved.filter((number, line) => numbers.has(number) and line.spot_check is not none)
  if not doubted.is_empty() {
    fail calls.invalid(spot_check_refusal(doubted.map((_, line) => line.details)))
  }
}

// Why these lines, which have spot checks, can't be removed.
pub fn spot_check_refusal(doubted: [LineDetails]) -> Text {
  named = doubted.map(line => line.name_and_scope())
  "A line can't be removed until its spot check is withdrawn, and there's one on {named.join(", and ")}."
}

// Accounts for tonnes that leave an audit whose work has begun.
fn take_out(edit db: State, lead: Viewer, amount: Int, reason: Str) {
  if not shows_something(reason) {
    fail calls.invalid("Work has begun, so say why these tonnes are taken out.", field: "reason")
  }

  db.audits.put(lead.audit_id(), Audit { ..lead.audit, taken_out: lead.audit.taken_out + amount })
}

fn unclaimed_line(db: State, lead: Viewer, number: Int) -> Line {
  line = lead.line(db, number)
  if line.work is not :open {
    fail calls.invalid(
      "{line.details.quoted_name()} has been claimed or checked, so it can't be changed."
    )
  }

  line
}

// Refusing a repeated name keeps a sheet that's pasted twice from doubling the report. `others` may
// have duplicates of their own, since earlier releases let some in.
fn check_names_are_free(named: [LineDetails], others: [LineDetails]) {
  if first_repeat(named, taken: Set.of(others.map(key_of))) is some(line) {
    fail calls.invalid("{line.scope.title} already has a line called {line.quoted_name()}.")
  }
}

pub fn check_count(line_count: Int) {
  if line_count > max_lines {
    fail calls.invalid("An audit can have up to {max_lines.with_commas()} lines.")
  }
}

// Two lines that have the same key are duplicates.
pub type LineKey = (Scope, Text)

pub fn key_of(line: LineDetails) -> LineKey { (line.scope, line_text_key(line.name)) }

// The first line whose key is taken, or is an earlier line's.
pub fn first_repeat(all_lines: [LineDetails], take taken: Set<LineKey> = Set()) -> LineDetails? {
  claim if result is none { all_lines.all_distinct(key_of) }

  for line in all_lines {
    key = key_of(line)
    if taken.has(key) { return line }
    taken.add(key)
  }

  none
}

fn summarize(lines: [LineDetails]) -> Text {
  if lines is [only] { return only.name_scope_and_tonnes() }
  "{lines.size} lines, of {tonnes(lines.sum(line => line.reported))} in all"
}

// What the proofs of `State.rules` need to know about a batch.
spec fn changes_only_open_lines(audit_id: Str, before: Lines, after: Lines) -> Bool {
  every key: (Text, Int) {
    identical(before.row(key), after.row(key))
      or (key.0 == audit_id
        and is_absent_or_open(before.row(key), audit_id)
        and is_absent_or_open(after.row(key), audit_id))
  }
}

spec fn is_part_of(some_lines: Lines, all_lines: Lines) -> Bool {
  every key: (Text, Int) {
    some_lines.row(key) is none or identical(some_lines.row(key), all_lines.row(key))
  }
}

// Whether the audit's new lines are just those in `added`, numbered in order after `last`.
pub spec fn has_gained(
  audit_id: Str,
  before: Lines,
  after: Lines,
  last: Int,
  added: [LineDetails],
) -> Bool {
  every number: Int {
    if last < number <= last + added.size {
      before.row((audit_id, number)) is none
        and saved_line(after, audit_id, number) == Line { details: added[number - last - 1] }
    } else {
      before.row((audit_id, number)) is not none or after.row((audit_id, number)) is none
    }
  }
}

// Whether the lines have lost just `amount` tonnes, and no line that has gone was larger.
spec fn has_lost(before: Lines, after: Lines, amount: Int) -> Bool {
  after.sum_change(before, reported_in) == -amount and every key: (Text, Int) {
    if before.row(key) is some(row) and after.row(key) is none { reported_in(row) <= amount }
  }
}

pub spec fn is_absent_or_open(row: Private<Line>?, audit_id: Str) -> Bool {
  if row is some(stored) {
    stored.read(private_rows.read_as(audit_id))?.work is some(:open)
  } else {
    true
  }
}
