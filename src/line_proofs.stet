// The terms in which claims say what a batch did to an audit's lines, which the proofs of
// `State.rules` need to know. Nothing runs this code.
import server/private_rows { Private }
import ../share/line_details { LineDetails }
import ./state { Line, Lines, reported_in, saved_line }

pub spec fn changes_only_open_lines(audit_id: Str, before: Lines, after: Lines) -> Bool {
  every key: (Text, Int) {
    identical(before.row(key), after.row(key))
      or (key.0 == audit_id
        and is_absent_or_open(before.row(key), audit_id)
        and is_absent_or_open(after.row(key), audit_id))
  }
}

pub spec fn is_part_of(some_lines: Lines, all_lines: Lines) -> Bool {
  every key: (Text, Int) {
    some_lines.row(key) is none or identical(some_lines.row(key), all_lines.row(key))
  }
}

// Whether the audit's new lines are just those in `added`, numbered in order after `last`.
pub spec fn has_gained(
  audit_id: Str,
  before: Lines,
  after: Lines,
  last: Int,
  added: [LineDetails],
) -> Bool {
  every number: Int {
    if last < number <= last + added.size {
      before.row((audit_id, number)) is none
        and saved_line(after, audit_id, number) == Line { details: added[number - last - 1] }
    } else {
      before.row((audit_id, number)) is not none or after.row((audit_id, number)) is none
    }
  }
}

// Whether the lines have lost just `amount` tonnes, and no line that has gone was larger.
pub spec fn has_lost(before: Lines, after: Lines, amount: Int) -> Bool {
  after.sum_change(before, reported_in) == -amount and every key: (Text, Int) {
    if before.row(key) is some(row) and after.row(key) is none { reported_in(row) <= amount }
  }
}

pub spec fn is_absent_or_open(row: Private<Line>?, audit_id: Str) -> Bool {
  if row is some(stored) {
    stored.read(private_rows.read_as(audit_id))?.work is some(:open)
  } else {
    true
  }
}
