// Taking in the company's revised report, which is a lead's job.
import calls { CallError, Seen }
import fields
import server/backend { Tx, User }
import ../share/figures { Tonnes }
import ../share/line_details { LineDetails, Scope, Title }
import ../share/wording { tonnes }
import ./access { Viewer }
import ./account
import ./audits { Summary }
import ./history
import ./lines { LineKey, check_count, first_repeat, key_of }
import ./state { Audit, Line, State, rows_under }

pub type Reason = state.Reason

pub type Effect = checked_and_missing | checked_and_changed | changed | removed | added

// `was` is none for a new line, and `now` for one that's removed.
pub data Difference {
  effect: Effect,
  number: Int?,
  name: Title,
  scope: Scope,
  was: Tonnes?,
  now: Tonnes?,
}

pub Difference is fields.Fields

// `outcome` is the audit as it would then stand.
pub data Comparison { differences: List<Difference>, unchanged_count: Int, outcome: Summary }

// A page goes on showing a query's last result if it later fails, as this would when someone claims
// a line. So the reason that a report can't be saved is a result too.
pub type Preview = ready(Comparison) | refused(Text)

export query preview(user: User, db: State, audit_id: Text, report: List<LineDetails>) -> Preview {
  :ready(try_out(user, db, audit_id, report) catch CallError(error) {
    if error.kind is :invalid { return :refused(error.message) }
    fail error
  })
}

// This takes the report into a copy, so it shows and refuses just what a save would.
fn try_out(user: User, db: State, audit_id: Text, report: [LineDetails]) -> Comparison {
  lead = access.lead(db, user, audit_id)
  var trial = copy db

  // allow(lost-edit): This is a dry run.
  differences = take_in(edit trial, lead, report)
  changed_count = differences.count(difference => difference.effect is not :added)
  Comparison {
    differences,
    unchanged_count: db.lines.count_under(audit_id) - changed_count,
    outcome: audits.one(user, trial, audit_id),
  }
}

export mutation save(
  user: User,
  edit db: State,
  edit tx: Tx,
  audit_id: Text,
  report: List<LineDetails>,
  seen: Seen<List<Difference>>,
  reason: Reason,
) {
  differences = take_in(edit db, access.lead(db, user, audit_id), report)
  seen.check_unchanged(differences)  // If this refuses, none of the report is saved.

  deed = "took in a revised report, with {differences.size.with_noun("difference", "differences")}"
  history.record(
    edit db,
    edit tx,
    audit_id,
    deed,
    differences: differences.map(describe),
    note: reason,
  )
}

// A report's tonnes for each of its lines.
type Amounts = Map<LineKey, Tonnes>

// Gives the audit this report's lines and figures, and returns what that has changed.
fn take_in(edit db: State, lead: Viewer, report: [LineDetails]) -> List<Difference> {
  amounts = amounts_in(report)
  saved = rows_under(db.lines, lead.audit_id()).map(((key, row)) => (key.1, lead.open(row)))
  check_claimed_lines(db, saved, amounts)

  known = Set.of(saved.map(((_, line)) => key_of(line.details)))
  added = report.filter(row => not known.has(key_of(row)))
  differences = list_differences(saved, amounts, added)
  if differences.is_empty() { fail calls.invalid("This report changes nothing.") }
  check_count(saved.count(((_, line)) => revised(line, amounts) is not none) + added.size)

  var audit = lead.audit
  if lead.has_begun(db) {
    audit.taken_out += saved.sum(((_, line)) => loss(line, amounts))
  }

  lines.append(edit db.lines, lead, added)
  audit.last_line_number += added.size
  db.audits.put(lead.audit_id(), audit)

  for (number, line) in saved {
    match revised(line, amounts) {
      some(kept) => if kept != line { db.put_line(lead.audit_id(), number, kept) }
      none => db.lines.remove((lead.audit_id(), number))
    }
  }

  differences
}

fn amounts_in(report: [LineDetails]) -> Amounts {
  if report.is_empty() { fail calls.invalid("This report has no lines.") }
  check_count(report.size)
  if first_repeat(report) is some(row) {
    fail calls.invalid("This report has “{row.name}” twice in {row.scope.title}.")
  }

  Map.of(report, row => (key_of(row), row.reported))
}

fn check_claimed_lines(db: State, saved: [(Int, Line)], amounts: Amounts) {
  var claimed = List<Text>()
  for (_, line) in saved {
    if line.work is :claimed(hold) and revised(line, amounts) != line {
      holder = account.name_of(db, hold.user_id)
      claimed.push("{holder} holds {line.title()} ({line.details.scope.title})")
    }
  }

  if not claimed.is_empty() {
    fail calls.invalid("A claimed line can't be changed or left out, and {claimed.join(", and ")}.")
  }
}

// What the report makes of a line, which is none if it's removed.
fn revised(line: Line, amounts: Amounts) -> Line? {
  amount = amounts.get(key_of(line.details))
  if amount is none and line.work is not :checked(_) { return none }

  details = LineDetails { ..line.details, reported: amount else 0 }
  if details == line.details { return line }
  Line { ..line, details, checked_against: line.first_checked() }
}

fn loss(line: Line, amounts: Amounts) -> Int {
  max(0, line.details.reported - (amounts.get(key_of(line.details)) else 0))
}

// ## The differences

// A checked line that's missing comes first, since all that was supported becomes an error.
fn list_differences(
  saved: [(Int, Line)],
  amounts: Amounts,
  added: [LineDetails],
) -> List<Difference> {
  var found = saved.filter_map(((number, line)) => difference_in(number, line, amounts))
  found.sort_by(difference => difference.effect is not :checked_and_missing)
  found + added.map(row => Difference {
    effect: :added,
    number: none,
    name: row.name,
    scope: row.scope,
    was: none,
    now: row.reported,
  })
}

fn difference_in(number: Int, line: Line, amounts: Amounts) -> Difference? {
  LineDetails { name, scope, reported: was } = line.details
  now = revised(line, amounts)?.details.reported
  if now == was { return none }

  effect: Effect = match (line.work is :checked(_), amounts.has(key_of(line.details))) {
    (true, false) => :checked_and_missing
    (true, true) => :checked_and_changed
    (false, true) => :changed
    (false, false) => :removed
  }

  Difference { effect, number, name, scope, was, now }
}

fn describe(difference: Difference) -> Text {
  Difference { effect, name, scope, was, now, .. } = difference
  change: Text = match (was, now) {
    (some(from), some(to)) => "from {tonnes(from)} to {tonnes(to)}"
    (some(from), none) => "removed, from {tonnes(from)}"
    (none, some(to)) => "new, at {tonnes(to)}"
    (none, none) => panic("a line is in the audit or in the report")
  }

  remark = if effect is :checked_and_missing { ", as it's checked but missing" } else { "" }
  "“{name}” ({scope.title}): {change}{remark}"
}
