// These tests break each rule in `State.rules` on purpose. The mutations never do, so nothing else
// would notice if a rule were weakened or removed.

const acme = Audit {
  subject: Subject { company: "Acme", period: "2026" },
  allowance: 100,
  team: ["lena", "ann", "bo"],
}

const open_line = 1
const new_line = 9

fn kilns(work: Work, reported: Tonnes = 500) -> Line {
  Line { details: LineDetails { name: "Kilns", reported }, work }
}

fn sample_state() -> State {
  var db = State {}
  db.audits.insert("acme", acme)
  db.put_line("acme", open_line, kilns(:open))
  put_entry(edit db, "first", "lena")
  db
}

fn put_entry(edit db: State, id: Str, user_id: Str, audit_id: Str = "acme") {
  entry = Entry { user_id, name: user_id, at: Moment.epoch(), deed: "did something", note: "" }
  db.history.put((audit_id, id), Private(audit_id, entry))
}

// Returns whether the rules let `user_id` make this edit. Lena and Mal are lead auditors.
fn is_allowed(user_id: Str, is_recorded: Bool = true, make_edit: fn(edit State)) -> Bool {
  role = if user_id is "lena" | "mal" { Role.lead } else { Role.assistant }
  before = sample_state()
  var after = copy before, tx = saved_state.fake_tx(user_id, Moment.epoch(), role.rank())
  make_edit(edit after)
  if is_recorded { put_entry(edit after, "latest", user_id) }
  saved_state.run_rules(before, after, edit tx)
  tx.broken_rule is none
}

test "only a lead can set someone else's name" {
  expect is_allowed(each("ann", "lena"), db => db.names.put("ann", "Ann"))
  expect not is_allowed("bo", db => db.names.put("ann", "Ann"))
}

test "only a lead starts an audit, or changes one that they're on" {
  raised = Audit { ..acme, allowance: 900 }
  expect is_allowed("lena", db => db.audits.put("acme", raised))
  expect not is_allowed(each("ann", "mal"), db => db.audits.put("acme", raised))

  starter = each("ann", "mal")
  may_start = is_allowed(starter, db => {
    db.audits.put("new", acme)
    put_entry(edit db, "first", starter, audit_id: "new")
  })

  expect may_start == (starter == "mal")
}

test "only an audit's team touches its lines" {
  expect not is_allowed("mal", db => db.put_line("acme", new_line, kilns(:open)))
  expect not is_allowed(
    "lena",
    db => db.lines.put(("acme", new_line), Private("other", kilns(:open))),
  )
}

test "only a lead changes what was reported" {
  (user_id, number) = (each("lena", "ann"), each(open_line, new_line))
  expect is_allowed(user_id, db => db.put_line("acme", number, kilns(:open, 5)))
    == (user_id == "lena")
  expect is_allowed(user_id, db => db.lines.remove(("acme", open_line))) == (user_id == "lena")
}

test "every change to an audit goes in its history" {
  expect not is_allowed("lena", is_recorded: false, db => db.lines.remove(("acme", open_line)))
  expect not is_allowed("lena", is_recorded: false, db => db.audits.put("acme", Audit {
    ..acme,
    allowance: 900,
  }))
}

test "the history only grows, and only in one's own name" {
  expect is_allowed("ann", db => put_entry(edit db, "second", "ann"))
  expect not is_allowed("ann", db => put_entry(edit db, "second", "bo"))
  expect not is_allowed("ann", db => put_entry(edit db, "first", "ann"))
  expect not is_allowed("lena", db => db.history.remove(("acme", "first")))
}
