// An audit that an earlier release saved has no mark of its first claim. No export can leave one
// like that, so these call the exports on a State of their own.
import server/backend
import server/saved_state
import ./audits
import ./board
import ./claiming
import ./state { Audit, Finding, Hold, Line, Outcome, State, Subject, Work }
import ../share/line_details { LineDetails }

const claimed: Work = :claimed(Hold { id: "1", user_id: "ann", since: Moment.epoch() })

const checked: Work =
  :checked(Outcome { user_id: "ann", at: Moment.epoch(), finding: Finding { supported: 880 } })

fn saved_with(work: Work) -> State {
  var db = State {}
  subject = Subject { company: "Acme", period: "2026" }
  db.audits.insert("acme", Audit { subject, allowance: 100, team: ["ann"] })
  db.put_line("acme", 1, Line { details: LineDetails { name: "Gas", reported: 900 }, work })
  db
}

test "an older audit has begun if it has a claimed or checked line, and has had nothing taken out" {
  work = each(Work.open, claimed, checked)
  audit = audits.one(backend.fake_user("ann"), saved_with(work), "acme")
  expect audit.has_begun == (work is not :open) and audit.taken_out == 0
}

test "an older audit stays begun when its only claim is handed back" {
  ann = backend.fake_user("ann")
  var db = saved_with(claimed), tx = saved_state.fake_tx("ann", Moment.epoch(), 0)
  claiming.release(ann, edit db, edit tx, "acme", 1, "1")
  audit = audits.one(ann, db, "acme")
  expect audit.claimed_count == 0 and audit.has_begun
}

test "an older result was first checked against the present figure" {
  work = each(Work.open, claimed, checked)
  line = board.lines(backend.fake_user("ann"), saved_with(work), "acme")[0]
  expect line.first_checked == if work == checked { some(900) } else { none }
}
