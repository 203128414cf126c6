// What entering lines by hand and taking in a revised report both do.
import calls
import server/private_rows { Private }
import ../share/line_details { LineDetails, max_lines }
import ./access { Viewer }
import ./line_proofs { changes_only_open_lines, has_gained, is_part_of }
import ./state { Line, Lines, State }

// Numbers the new lines on from the audit's last, and moves that on past them.
pub fn append(edit db: State, lead: Viewer, added: [LineDetails]) {
  insert_lines(edit db.lines, lead, added)
  _ = db.audits.update(lead.audit_id(), audit => { audit.last_line_number += added.size })
}

// The proofs go by these claims in place of the loop. It's only given the lines, so that they can
// see that it leaves the other tables alone.
fn insert_lines(edit lines: Lines, lead: Viewer, added: [LineDetails]) {
  claim changes_only_open_lines(lead.audit_id(), old lines, lines) and is_part_of(old lines, lines)
  claim has_gained(lead.audit_id(), old lines, lines, lead.audit.last_line_number, added)

  audit_id = lead.audit_id()
  for i, details in added {
    invariant changes_only_open_lines(audit_id, old lines, lines)
    invariant is_part_of(old lines, lines)
    invariant has_gained(audit_id, old lines, lines, lead.audit.last_line_number, added[..i])

    number = lead.audit.last_line_number + i + 1
    lines.insert((audit_id, number), Private(audit_id, Line { details }))
  }
}

pub fn check_count(line_count: Int) {
  if line_count > max_lines {
    fail calls.invalid("An audit can have up to {max_lines.with_commas()} lines.")
  }
}

// Why these lines, which have spot checks, can't be removed.
pub fn spot_check_refusal(doubted: [LineDetails]) -> Text {
  named = doubted.map(line => line.name_and_scope())
  "A line can't be removed until its spot check is withdrawn, and there's one on {named.join(", and ")}."
}
