// The terms that revising.stet's claims use, and their lemmas. Nothing runs this code.
part of revising

spec fn disturbs_work(line: Line, amount: Tonnes?) -> Bool {
  (line.work is :claimed(_) and amount != line.details.reported)
    or (line.spot_check is not none and amount is none)
}

spec fn revised_row(
  row: Private<Line>?,
  audit_id: Str,
  line: Line,
  amount: Tonnes?,
) -> Private<Line>? {
  if revised(line, amount) == line { row } else { Private(audit_id, try revised(line, amount)) }
}

// Whether each of the audit's saved lines is what `revised` makes of it, and any new one is open.
spec fn follows_amounts(audit_id: Str, before: Lines, after: Lines, amounts: Amounts) -> Bool {
  every key: (Text, Int) {
    if key.0 != audit_id {
      identical(after.row(key), before.row(key))
    } else if before.row(key) is none {
      is_absent_or_open(after.row(key), audit_id)
        and saved_line(after, audit_id, key.1)?.spot_check is none
    } else {
      saved_line(before, audit_id, key.1) is some(line)
        and not disturbs_work(line, amounts.get(key.1))
        and identical(
          after.row(key),
          revised_row(before.row(key), audit_id, line, amounts.get(key.1)),
        )
    }
  }
}

// What the proofs of `State.rules` need to know about a report.
spec fn changes_only_figures(audit_id: Str, before: Lines, after: Lines) -> Bool {
  every key: (Text, Int) {
    identical(before.row(key), after.row(key))
      or (key.0 == audit_id
        and (is_absent_or_open(before.row(key), audit_id)
            and is_absent_or_open(after.row(key), audit_id)
          or (saved_line(before, audit_id, key.1) is some(earlier)
            and saved_line(after, audit_id, key.1) is some(line)
            and has_new_figure(earlier, line))))
  }
}

spec fn keeps_spot_checks(audit_id: Str, before: Lines, after: Lines) -> Bool {
  opaque

  every number: Int {
    saved_line(after, audit_id, number)?.spot_check
      == saved_line(before, audit_id, number)?.spot_check
  }
}

spec fn has_new_figure(earlier: Line, line: Line) -> Bool {
  earlier.work is :checked(_)
    and line.work == earlier.work
    and line.first_checked() == earlier.first_checked()
    and line.details == LineDetails { ..earlier.details, reported: line.details.reported }
}

spec fn leaving(row: Private<Line>, amount: Tonnes?) -> Int {
  max(0, reported_in(row) - (amount else 0))
}

spec fn total_leaving(rows: Lines, audit_id: Str, amounts: Amounts) -> Int {
  rows_under(rows, audit_id).sum(((key, row)) => leaving(row, amounts.get(key.1)))
}

// Whether `amount` is all that has left, which is something if any line has lost a tonne.
spec fn is_whole_loss(amount: Int, audit_id: Str, before: Lines, after: Lines) -> Bool {
  opaque

  amount == total_lost(before, after, audit_id) and every key: (Text, Int) {
    if before.row(key) is some(row) and lost_from(row, after.row(key)) > 0 { amount > 0 }
  }
}

// Whether all that has changed in the audits is this one's last number and its total taken out,
// which has grown by just what has left if its work had begun.
spec fn changes_only_counts(audit: Audit, audit_id: Str, before: State, after: State) -> Bool {
  after.audits.differs_only_at(before.audits, audit_id)
    and after.audits.row(audit_id) is some(saved)
    and saved
      == Audit { ..audit, last_line_number: saved.last_line_number, taken_out: saved.taken_out }
    and if work_has_begun(audit, before.lines, audit_id) {
      is_whole_loss(saved.taken_out - audit.taken_out, audit_id, before.lines, after.lines)
    } else {
      saved.taken_out == audit.taken_out
    }
}

spec fn new_entries_give(reason: Str, before: State, after: State) -> Bool {
  every key: (Text, Text) {
    identical(after.history.row(key), before.history.row(key))
      or (after.history.row(key) is some(row)
        and row.read(private_rows.read_as(row.owner)) is some(entry)
        and entry.note == reason)
  }
}

// Whether any line that has lost tonnes is this audit's, whose total has risen if work had begun.
spec fn losses_raise_total(audit: Audit, audit_id: Str, before: State, after: State) -> Bool {
  every key: (Text, Int) {
    if before.lines.row(key) is some(row) and lost_from(row, after.lines.row(key)) > 0 {
      key.0 == audit_id
        and if work_has_begun(audit, before.lines, audit_id) {
          after.audits.row(audit_id) is some(saved) and saved.taken_out > audit.taken_out
        }
    }
  }
}

proof fn only_figures_change(audit_id: Str, before: Lines, after: Lines, amounts: Amounts) {
  require follows_amounts(audit_id, before, after, amounts)
  claim changes_only_figures(audit_id, before, after) and keeps_spot_checks(audit_id, before, after)
}

proof fn all_losses_count(audit_id: Str, before: Lines, after: Lines, amounts: Amounts) {
  require follows_amounts(audit_id, before, after, amounts), rows_under(before, audit_id) returns _
  claim is_whole_loss(total_leaving(before, audit_id, amounts), audit_id, before, after)

  rows = rows_under(before, audit_id)
  prove every (key, row) in rows {
    lost_from(row, after.row(key)) == leaving(row, amounts.get(key.1))
  }

  sum_same(
    rows,
    ((key, row)) => leaving(row, amounts.get(key.1)),
    ((key, row)) => lost_from(row, after.row(key)),
  )
}

// Whether the audit has exactly the report's lines and figures, apart from missing checked lines,
// which are at 0 t.
pub spec fn has_just(report: [LineDetails], rows: Lines, audit_id: Str) -> Bool {
  opaque

  (every row in report {
    any number: Int {
      saved_line(rows, audit_id, number) is some(line) and is_as_reported(line, row)
    }
  })
    and every number: Int {
      if saved_line(rows, audit_id, number) is some(line) {
        (any row in report { is_as_reported(line, row) })
          or (is_missing(line, report) and line.work is :checked(_) and line.details.reported == 0)
      }
    }
}

spec fn is_as_reported(line: Line, row: LineDetails) -> Bool {
  key_of(line.details) == key_of(row) and line.details.reported == row.reported
}

spec fn is_missing(line: Line, report: [LineDetails]) -> Bool {
  every row in report { key_of(row) != key_of(line.details) }
}

spec fn is_matched(report: [LineDetails], saved: Map<Int, Line>, matches: Matches) -> Bool {
  (every number, line in saved {
    match matches.amounts.get(number) {
      some(amount) => any row in report {
        key_of(row) == key_of(line.details) and row.reported == amount
      }
      none => is_missing(line, report)
    }
  })
    and (every row in report {
      matches.added.has(row) or any number, line in saved {
        key_of(row) == key_of(line.details) and matches.amounts.get(number) == row.reported
      }
    })
    and every row in matches.added { report.has(row) }
}

proof fn report_is_followed(
  report: [LineDetails],
  saved: Map<Int, Line>,
  matches: Matches,
  audit_id: Str,
  before: Lines,
  after: Lines,
  last: Size,
) {
  require is_matched(report, saved, matches)
  require every number: Int { saved.get(number) == saved_line(before, audit_id, number) }
  require follows_amounts(audit_id, before, after, matches.amounts)
  require has_gained(audit_id, before, after, last, matches.added)
  claim has_just(report, after, audit_id)

  prove every i in 0..matches.added.size {
    saved_line(after, audit_id, last + i + 1) == Line { details: matches.added[i] }
  }

  prove every number, line in saved {
    saved_line(after, audit_id, number) == revised(line, matches.amounts.get(number))
  }
}

// This takes `take_in` from what its writes did, row by row, to what it claims.
proof fn report_is_taken_in(
  report: [LineDetails],
  saved: Map<Int, Line>,
  matches: Matches,
  audit_id: Str,
  before: Lines,
  after: Lines,
  last: Size,
) {
  require is_matched(report, saved, matches), rows_under(before, audit_id) returns _
  require every number: Int { saved.get(number) == saved_line(before, audit_id, number) }
  require follows_amounts(audit_id, before, after, matches.amounts)
  require has_gained(audit_id, before, after, last, matches.added)
  claim has_just(report, after, audit_id)
  claim changes_only_figures(audit_id, before, after) and keeps_spot_checks(audit_id, before, after)
  claim is_whole_loss(total_leaving(before, audit_id, matches.amounts), audit_id, before, after)

  report_is_followed(report, saved, matches, audit_id, before, after, last)
  only_figures_change(audit_id, before, after, matches.amounts)
  all_losses_count(audit_id, before, after, matches.amounts)
}
