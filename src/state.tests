// These tests break each rule in `State.rules` on purpose. The mutations never do, so nothing else
// would notice if a rule were weakened or removed. The same works for a rule that you add.

const sample_audit = Audit {
  subject: Subject { company: "Acme", period: "2026" },
  allowance: 100,
  team: ["lena", "ann"],
}

// Returns whether the rules let `user_id` make this edit, starting from a State in which Lena and
// Ann are on one audit.
fn is_allowed(user_id: Str, role: Int = 0, make_edit: fn(edit State)) -> Bool {
  var before = State {}
  before.audits.insert("acme", sample_audit)
  var after = copy before, tx = saved_state.fake_tx(user_id, Moment.epoch(), role)
  make_edit(edit after)
  saved_state.run_rules(before, after, edit tx)
  tx.broken_rule is none  // It's an Error, whose text() is the rule's message, or else its name.
}

test "only a lead can set someone else's name" {
  expect is_allowed("ann", current => current.names.put("ann", "Ann"))
  expect not is_allowed("bo", current => current.names.put("ann", "Ann"))
  expect is_allowed("bo", Role.lead.rank(), current => current.names.put("ann", "Ann"))
}

test "only a lead starts an audit, or changes one that they're on" {
  (lead, raised) = (Role.lead.rank(), Audit { ..sample_audit, allowance: 900 })
  expect is_allowed("lena", lead, db => db.audits.put(each("acme", "new"), raised))
  expect not is_allowed("ann", db => db.audits.put(each("acme", "new"), raised))
  expect not is_allowed("mal", lead, db => db.audits.put("acme", raised))
}
