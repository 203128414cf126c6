// Taking in the company's revised report, which is a lead's job.
part revising_proofs

import calls { CallError, Seen }
import fields
import server/backend { Tx, User }
import server/private_rows { Private }
import ../share/figures { Tonnes }
import ../share/legibility { shows_something }
import ../share/line_details { LineDetails, Scope, Title, name_in_scope }
import ../share/wording { tonnes }
import ./access { Viewer }
import ./account
import ./audits { Summary }
import ./duplicates { LineKey, check_no_duplicates, first_repeat, key_of }
import ./history
import ./line_changes { append, check_count, spot_check_refusal }
import ./line_proofs { has_gained, is_absent_or_open }
import ./state {
  Audit, Line, Lines, State, lost_from, reported_in, rows_under, saved_line, total_lost,
  work_has_begun,
}

pub type Reason = state.Reason

pub type Effect = checked_and_missing | checked_and_changed | changed | removed | added

// `was` is none for a new line, and `now` for one that's removed.
pub data Difference {
  effect: Effect,
  number: Int?,
  name: Title,
  scope: Scope,
  was: Tonnes?,
  now: Tonnes?,
}

pub Difference is fields.Fields

// `outcome` is the audit as it would then stand.
pub data Comparison { differences: List<Difference>, unchanged_count: Int, outcome: Summary }

// A page goes on showing a query's last result if it later fails, as this would when someone claims
// a line. So the reason that a report can't be saved is a result too.
pub type Preview = ready(Comparison) | refused(Text)

export query preview(user: User, db: State, audit_id: Text, report: List<LineDetails>) -> Preview {
  :ready(try_out(user, db, audit_id, report) catch CallError(error) {
    if error.kind is :invalid { return :refused(error.message) }
    fail error
  })
}

// This takes the report into a copy, so it shows and refuses just what a save would.
fn try_out(user: User, db: State, audit_id: Text, report: [LineDetails]) -> Comparison {
  lead = access.lead(db, user, audit_id)
  var trial = copy db

  // allow(lost-edit): This is a dry run.
  differences = take_in(edit trial, lead, report)
  changed_count = differences.count(difference => difference.effect is not :added)
  Comparison {
    differences,
    unchanged_count: db.lines.count_under(audit_id) - changed_count,
    outcome: audits.one(user, trial, audit_id),
  }
}

export mutation save(
  user: User,
  edit db: State,
  edit tx: Tx,
  audit_id: Text,
  report: List<LineDetails>,
  seen: Seen<List<Difference>>,
  reason: Reason,
) {
  spec before = db
  lead = access.lead(db, user, audit_id)
  differences = take_in(edit db, lead, report)

  // The proofs of the rules about tonnes that are taken out get lost without these three steps.
  prove shows_something(reason)
  prove losses_raise_total(lead.audit, audit_id, before, db)

  seen.check_unchanged(differences)  // If this refuses, none of the report is saved.

  (deed, rows) = in_words(differences)
  history.record(edit db, edit tx, audit_id, deed, differences: rows, note: reason)
  prove new_entries_give(reason, before, db)
}

// Gives the audit this report's lines and figures, and returns what that has changed.
fn take_in(edit db: State, lead: Viewer, report: [LineDetails]) -> List<Difference> {
  // The proofs of `State.rules` go by these claims.
  spec id = lead.audit_id()
  claim identical(db.names, old db.names) and identical(db.history, old db.history)
  claim if succeeds {
    not result.is_empty()
      and changes_only_figures(id, old db.lines, db.lines)
      and keeps_spot_checks(id, old db.lines, db.lines)
  }

  claim if succeeds { changes_only_counts(lead.audit, id, old db, db) }
  claim if succeeds { has_just(report, db.lines, id) }

  saved = lead.lines(db)
  (matches, differences) = check_report(db, saved, report)
  write_report(edit db, lead, saved, matches)

  spec last = lead.audit.last_line_number
  proof report_is_taken_in(report, saved, matches, id, old db.lines, db.lines, last)
  differences
}

// The report's tonnes for each saved line that it has, by number.
type Amounts = Map<Int, Tonnes>

// `added` is the rows that match no saved line.
data Matches { amounts: Amounts, added: List<LineDetails> }

// What becomes of a line, given the report's tonnes for it. It's none if the line is removed.
fn revised(line: Line, amount: Tonnes?) -> Line? {
  if amount is none and line.work is not :checked(_) { return none }

  details = LineDetails { ..line.details, reported: amount else 0 }
  if details == line.details { return line }
  Line { ..line, details, checked_against: line.first_checked() }
}

// ## The refusals

// Refuses a report for the first of its faults, and changes nothing.
fn check_report(
  db: State,
  saved: Map<Int, Line>,
  report: [LineDetails],
) -> (Matches, List<Difference>) {
  check_no_duplicates(saved)
  matches = match_rows(report, saved)
  Matches { amounts, added } = matches
  check_work_in_hand(db, saved, amounts)

  differences = list_differences(saved, amounts, added)
  if differences.is_empty() { fail calls.invalid("This report changes nothing.") }

  kept_count = saved.count((number, line) => revised(line, amounts.get(number)) is not none)
  check_count(kept_count + added.size)
  (matches, differences)
}

fn match_rows(report: [LineDetails], saved: Map<Int, Line>) -> Matches {
  claim if succeeds { is_matched(report, saved, result) }

  if report.is_empty() { fail calls.invalid("This report has no lines.") }
  check_count(report.size)
  if first_repeat(report) is some(row) {
    fail calls.invalid("This report has {row.quoted_name()} twice in {row.scope.title}.")
  }

  in_report = Map.of(report, row => (key_of(row), row.reported))
  prove every row in report { in_report.get(key_of(row)) == row.reported }
  prove every key, amount in in_report {
    any row in report { key_of(row) == key and row.reported == amount }
  }

  var amounts = Map<Int, Tonnes>(), known = Set<LineKey>()
  for number, line in saved {
    invariant every other, done in saved {
      amounts.get(other)
        == if _rest.has(other) { none } else { in_report.get(key_of(done.details)) }
    }

    invariant every key in known {
      any other, done in saved { not _rest.has(other) and key_of(done.details) == key }
    }

    key = key_of(line.details)
    if in_report.get(key) is some(amount) { amounts[number] = amount }
    known.add(key)
  }

  Matches { amounts, added: report.filter(row => not known.has(key_of(row))) }
}

// One refusal names every claim and spot check that's in the way.
fn check_work_in_hand(db: State, saved: Map<Int, Line>, amounts: Amounts) {
  claim if succeeds {
    every number, line in saved { not disturbs_work(line, amounts.get(number)) }
  }

  var held = List<Text>(), doubted = List<LineDetails>()
  for number, line in saved {
    invariant not held.is_empty() or not doubted.is_empty() or every other, done in saved {
      _rest.has(other) or not disturbs_work(done, amounts.get(other))
    }

    if line.work is :claimed(hold) and revised(line, amounts.get(number)) != line {
      holder = account.name_of(db, hold.user_id)
      held.push("{holder} holds {line.details.name_and_scope()}")
    }

    if line.spot_check is not none and not amounts.has(number) { doubted.push(line.details) }
  }

  var sentences = List<Text>()
  if not held.is_empty() {
    sentences.push("A claimed line can't be changed or left out, and {held.join(", and ")}.")
  }

  if not doubted.is_empty() { sentences.push(spot_check_refusal(doubted)) }
  if not sentences.is_empty() { fail calls.invalid(sentences.join(" ")) }
}

// ## The writes

fn write_report(edit db: State, lead: Viewer, saved: Map<Int, Line>, matches: Matches) {
  Matches { amounts, added } = matches
  taken_out = lead.audit.taken_out
    + (if lead.has_begun(db) { tonnes_leaving(db.lines, lead, amounts) } else { 0 })
  db.audits.put(lead.audit_id(), Audit { ..lead.audit, taken_out })

  // New lines go in first, so that none can take the number of one that this removes.
  append(edit db, lead, added)
  revise_saved(edit db.lines, lead.audit_id(), saved, amounts)
}

fn tonnes_leaving(rows: Lines, lead: Viewer, amounts: Amounts) -> Int {
  claim result == total_leaving(rows, lead.audit_id(), amounts)

  rows_under(rows, lead.audit_id()).sum(((key, row)) => {
    max(0, lead.open(row).details.reported - (amounts.get(key.1) else 0))
  })
}

fn revise_saved(edit rows: Lines, audit_id: Str, saved: Map<Int, Line>, amounts: Amounts) {
  claim every key: (Text, Int) {
    identical(
      rows.row(key),
      if key.0 == audit_id and saved.get(key.1) is some(line) {
        revised_row((old rows).row(key), audit_id, line, amounts.get(key.1))
      } else {
        (old rows).row(key)
      },
    )
  }

  for number, line in saved {
    invariant every key: (Text, Int) {
      identical(
        rows.row(key),
        if key.0 == audit_id and not _rest.has(key.1) and saved.get(key.1) is some(done) {
          revised_row((old rows).row(key), audit_id, done, amounts.get(key.1))
        } else {
          (old rows).row(key)
        },
      )
    }

    match revised(line, amounts.get(number)) {
      some(kept) => if kept != line { rows.put((audit_id, number), Private(audit_id, kept)) }
      none => rows.remove((audit_id, number))
    }
  }
}

// ## The differences

// A checked line that's missing comes first, since all that was supported becomes an error.
fn list_differences(
  saved: Map<Int, Line>,
  amounts: Amounts,
  added: [LineDetails],
) -> List<Difference> {
  var found = List<Difference>()
  for number, line in saved {
    if difference_in(number, line, amounts.get(number)) is some(difference) {
      found.push(difference)
    }
  }

  found.sort_by(difference => difference.effect is not :checked_and_missing)
  for row in added {
    LineDetails { name, scope, reported } = row
    found.push(Difference { effect: :added, number: none, name, scope, was: none, now: reported })
  }

  found
}

fn difference_in(number: Int, line: Line, amount: Tonnes?) -> Difference? {
  LineDetails { name, scope, reported: was } = line.details
  now = revised(line, amount)?.details.reported
  if now == was { return none }

  effect: Effect = match (line.work, amount) {
    (:checked(_), none) => :checked_and_missing
    (:checked(_), some(_)) => :checked_and_changed
    (_, some(_)) => :changed
    (_, none) => :removed
  }

  Difference { effect, number, name, scope, was, now }
}

// What the history says was done, and its row for each difference.
fn in_words(differences: [Difference]) -> (Text, List<Text>) {
  claim result.1.size == differences.size

  count = differences.size.with_noun("difference", "differences")
  ("took in a revised report, with {count}", differences.map(history_row))
}

fn history_row(difference: Difference) -> Text {
  Difference { effect, name, scope, was, now, .. } = difference
  change: Text = match (was, now) {
    (some(from), some(to)) => "from {tonnes(from)} to {tonnes(to)}"
    (some(from), none) => "removed, from {tonnes(from)}"
    (none, some(to)) => "new, at {tonnes(to)}"
    (none, none) => panic("a line is in the audit or in the report")
  }

  remark = if effect is :checked_and_missing { ", as it's checked but missing" } else { "" }
  "{name_in_scope(name, scope)}: {change}{remark}"
}
