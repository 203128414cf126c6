// These tests break each rule in `State.rules` on purpose, in the same order and under the same
// headings. The mutations never do, so nothing else would notice if a rule were weakened or
// removed.

// ## Values to build from

const acme = Audit {
  subject: Subject { company: "Acme", period: "2026" },
  allowance: 100,
  team: ["lena", "ann", "bo"],
  has_had_claim: true,
}

const unmarked = Audit { ..acme, has_had_claim: false }

const open_line = 1
const small_line = 2
const claimed_line = 3
const checked_line = 4
const new_line = 9

fn kilns(work: Work, reported: Tonnes = 500) -> Line {
  Line { details: LineDetails { name: "Kilns", reported }, work }
}

fn claimed_by(user_id: Str) -> Work { :claimed(Hold { id: "1", user_id, since: Moment.epoch() }) }

const good_reason = "Misread."

fn checked_by(user_id: Str, supported: Tonnes = 500, note: Note = good_reason) -> Work {
  :checked(Outcome { user_id, at: Moment.epoch(), finding: Finding { supported, note } })
}

const anns_result = checked_by("ann", supported: 520, note: "Invoices.")

fn revised_to(reported: Tonnes) -> Line {
  Line { ..kilns(anns_result, reported), checked_against: 500 }
}

fn doubted(line: Line) -> Line { Line { ..line, spot_check: good_reason } }

const true_names: List<(Text, Text)> = [("ann", "ann"), ("lena", "Lena Okafor")]

fn signed_by(user_id: Str, allowance: Tonnes, kept: [(Text, Text)] = true_names) -> Audit {
  names = Map.of(kept, pair => pair)
  Audit { ..acme, allowance, sign_off: SignOff { user_id, at: Moment.epoch(), names } }
}

// Controls, spaces, joiners, direction marks, fillers, selectors, tags and blank symbols.
const hidden_ranges: List<(u32, u32)> = [
  (0x0, 0x20), (0x7f, 0xa0), (0xad, 0xad), (0x34f, 0x34f), (0x61c, 0x61c), (0x115f, 0x1160),
  (0x2000, 0x200f), (0x2028, 0x202f), (0x205f, 0x206f), (0x2800, 0x2800), (0x3000, 0x3000),
  (0x3164, 0x3164), (0xfe00, 0xfe0f), (0xfeff, 0xfeff), (0xfff9, 0xfffc), (0x1d159, 0x1d159),
  (0xe0020, 0xe007f),
]

fn hidden_characters() -> List<Char> {
  var found = List<Char>()
  for (first, last) in hidden_ranges {
    for code in first..=last { found.push(Char.of(code) else panic("not a character")) }
  }

  found
}

// ## States to start from

// Ann holds one line, and has found an error of 20 t in another. Lines of 500 t and 10 t are open.
fn sample_state() -> State {
  var db = State {}
  db.names.put("ann", "ann")
  db.names.put("lena", "Lena Okafor")
  db.audits.insert("acme", acme)
  db.put_line("acme", open_line, kilns(:open))
  db.put_line("acme", small_line, kilns(:open, reported: 10))
  db.put_line("acme", claimed_line, kilns(claimed_by("ann")))
  db.put_line("acme", checked_line, kilns(checked_by("ann", supported: 520, note: "Invoices.")))
  put_entry(edit db, "first", "lena")
  db
}

// The same audit as an earlier release would have saved it.
fn older_state() -> State {
  var db = sample_state()
  db.audits.put("acme", unmarked)
  db
}

// The same audit before any claim, with only its open lines.
fn fresh_state() -> State {
  var db = older_state()
  for number in [claimed_line, checked_line] { db.lines.remove(("acme", number)) }
  db
}

// The same audit with a spot check on each line that isn't checked.
fn doubting_state() -> State {
  var db = sample_state()
  db.put_line("acme", open_line, doubted(kilns(:open)))
  db.put_line("acme", small_line, doubted(kilns(:open, reported: 10)))
  db.put_line("acme", claimed_line, doubted(kilns(claimed_by("ann"))))
  db
}

// ## Trying a change

// Returns whether the rules let `user_id` make this edit. Lena and Mal are lead auditors.
fn is_allowed(
  user_id: Str,
  is_recorded: Bool = true,
  note: Str = good_reason,
  before: State = sample_state(),
  make_edit: fn(edit State),
) -> Bool {
  role: Role = match user_id {
    "admin" => :admin
    "lena" | "mal" => :lead
    else => :assistant
  }

  var after = copy before, tx = saved_state.fake_tx(user_id, Moment.epoch(), role.rank())
  if is_recorded { put_entry(edit after, "latest", user_id, note: note) }
  make_edit(edit after)
  saved_state.run_rules(before, after, edit tx)
  tx.broken_rule is none
}

// Returns whether the rules let `user_id` give a line of the sample this work, and nothing else.
fn may_set(user_id: Str, number: Int, work: Work) -> Bool {
  reported: Tonnes = if number == small_line { 10 } else { 500 }
  is_allowed(user_id, db => db.put_line("acme", number, kilns(work, reported)))
}

// Returns whether the rules let this edit through as a revised report.
fn may_revise(user_id: Str, note: Str = good_reason, make_edit: fn(edit State)) -> Bool {
  is_allowed(user_id, is_recorded: false, db => {
    name = db.names.get(user_id) else user_id
    entry = Entry {
      user_id,
      name,
      at: Moment.epoch(),
      deed: "revised",
      differences: ["Kilns"],
      note,
    }

    db.history.put(("acme", "latest"), Private("acme", entry))
    make_edit(edit db)
  })
}

fn put_entry(edit db: State, id: Str, user_id: Str, audit_id: Str = "acme", note: Str = "") {
  entry = Entry {
    user_id,
    name: db.names.get(user_id) else user_id,
    at: Moment.epoch(),
    deed: "did something",
    note,
  }

  db.history.put((audit_id, id), Private(audit_id, entry))
}

fn count_out(edit db: State, amount: Int) {
  _ = db.audits.update("acme", audit => { audit.taken_out += amount })
}

// ## People's names

test "only a lead names someone else, and only an admin renames them" {
  expect is_allowed(each("lena", "admin"), db => db.names.put("dee", "Dee"))
  expect not is_allowed("bo", db => db.names.put("dee", "Dee"))
  expect is_allowed(each("ann", "admin"), db => db.names.put("ann", "Ann"))
  expect not is_allowed(each("bo", "lena"), db => db.names.put("ann", "Ann"))

  remover = each("bo", "lena", "admin")
  expect is_allowed(remover, db => db.names.remove("ann")) == (remover == "admin")
}

test "nobody takes a name that someone else has" {
  name: UserName = each(
    "Lena Okafor",
    "LENA okafor",
    " Lena  Okafor ",
    "Lena\u{a0}Okafor",
    "Le\u{200b}na Okafor\u{ad}",
    "\u{ff2c}ena Okafor",
  )
  expect not is_allowed(each("ann", "admin"), db => db.names.put("ann", name))
  expect not is_allowed("mal", db => db.names.put("dee", name))
  expect is_allowed("lena", db => db.names.put("lena", name))
  expect is_allowed("ann", db => db.names.put("ann", "Lena J. Okafor"))
}

test "no hidden character makes a name, or makes a taken name free" {
  for c in hidden_characters() {
    for name in ["{c}", "{c}Lena Okafor", "Le{c}na Okafor", "Lena{c}Okafor", "Lena Okafor{c}"] {
      if UserName.of(name) is some(valid) {
        expect not is_allowed("ann", db => db.names.put("ann", valid))
      }
    }
  }
}

test "a name can be in any script, but can't be drawn backwards" {
  name: UserName = each("Zoë O’Neill", "李娜", "שרה", "علی\u{200c}رضا", "अनन्या")
  expect is_allowed("ann", db => db.names.put("ann", name))

  backwards: UserName = each("\u{202e}oB", "\u{200f}o\u{200f}B", "\u{2067}o\u{61c}B")
  expect not is_allowed("ann", db => db.names.put("ann", backwards))
}

// ## Audits and their teams

test "only a lead starts an audit, or changes one that they're on" {
  raised = Audit { ..acme, allowance: 900 }
  expect is_allowed("lena", db => db.audits.put("acme", raised))
  expect not is_allowed(each("ann", "mal"), db => db.audits.put("acme", raised))

  starter = each("ann", "mal")
  may_start = is_allowed(starter, db => {
    db.audits.put("new", acme)
    put_entry(edit db, "first", starter, audit_id: "new")
  })

  expect may_start == (starter == "mal")
}

test "noting a claim lets an assistant change nothing else, and a stranger nothing at all" {
  expect not is_allowed("cy", before: older_state(), db => db.audits.put("acme", acme))
  raised = Audit { ..acme, allowance: 900 }
  expect not is_allowed("ann", before: older_state(), db => db.audits.put("acme", raised))
}

test "an audit is never deleted" {
  expect not is_allowed("lena", db => db.audits.remove("acme"))

  var bare = State {}
  bare.audits.insert("acme", acme)
  expect not is_allowed("lena", before: bare, db => db.audits.remove("acme"))
}

fn without(person_id: Str) -> Audit {
  Audit { ..acme, team: acme.team.filter(id => id != person_id) }
}

test "nobody is taken off a team while they hold a line, or takes themselves off" {
  expect is_allowed("lena", db => db.audits.put("acme", without("bo")))
  expect not is_allowed("lena", db => db.audits.put("acme", without(each("ann", "lena"))))

  // Her checked line doesn't keep her there, and nor does a line of another audit.
  var released = sample_state()
  released.put_line("acme", claimed_line, kilns(:open))
  released.put_line("acme2", claimed_line, kilns(claimed_by("ann")))
  expect is_allowed("lena", before: released, db => db.audits.put("acme", without("ann")))
}

// ## Reported lines

test "only an audit's team touches its lines" {
  expect not is_allowed("mal", db => db.put_line("acme", new_line, kilns(:open)))
  expect not is_allowed(
    "lena",
    db => db.lines.put(("acme", new_line), Private("other", kilns(:open))),
  )
}

test "only a lead changes what was reported" {
  (user_id, number) = (each("lena", "ann"), each(open_line, new_line))
  expect is_allowed(
    user_id,
    before: fresh_state(),
    db => db.put_line("acme", number, kilns(:open, 5)),
  ) == (user_id == "lena")
  expect is_allowed(user_id, before: fresh_state(), db => db.lines.remove(("acme", open_line)))
    == (user_id == "lena")
}

test "a claimed or checked line can't be edited by hand, or removed" {
  expect not is_allowed("lena", db => db.put_line("acme", open_line, kilns(claimed_by("lena"), 5)))
  expect not is_allowed("lena", db => db.lines.remove(("acme", each(claimed_line, checked_line))))
  expect not is_allowed("lena", db => db.put_line("acme", claimed_line, kilns(:open, reported: 5)))
  expect not is_allowed(
    "lena",
    db => db.put_line("acme", checked_line, kilns(checked_by("lena"), reported: 5)),
  )
}

// ## Claiming lines

test "a line is only claimed from the list, and for oneself" {
  expect may_set("bo", open_line, claimed_by("bo"))
  expect not may_set("lena", open_line, claimed_by("bo"))
  expect not may_set("bo", each(small_line, claimed_line, checked_line), claimed_by("bo"))
}

test "withdrawing a claimed line's spot check doesn't give it to someone else" {
  holder = each("ann", "lena", "bo")
  expect is_allowed(
    "lena",
    before: doubting_state(),
    db => db.put_line("acme", claimed_line, kilns(claimed_by(holder))),
  ) == (holder == "ann")
}

test "a claim only ends when its holder or a lead ends it on purpose" {
  expect may_set(each("ann", "lena"), claimed_line, :open)
  expect not may_set("bo", claimed_line, :open)
  expect not is_allowed("lena", db => {
    db.audits.put("acme", Audit { ..acme, allowance: 9_000 })
    db.put_line("acme", claimed_line, kilns(:open))
  })

  expect not is_allowed("lena", db => {
    db.put_line("acme", checked_line, kilns(checked_by("lena")))
    db.put_line("acme", claimed_line, kilns(:open))
  })
}

// ## Results

test "a result is its author's own, and a checked line stays checked" {
  expect may_set("ann", each(claimed_line, checked_line), checked_by("ann"))
  expect may_set("lena", checked_line, checked_by("lena"))
  expect not may_set("bo", each(open_line, claimed_line, checked_line), checked_by("bo"))
  expect not may_set("lena", claimed_line, checked_by("lena"))
  expect not may_set("lena", checked_line, each(checked_by("ann"), :open))
}

test "a line keeps the figure that it was first checked against" {
  (number, figure) = (each(claimed_line, checked_line), each(Tonnes(500), 499))
  line = Line { ..kilns(checked_by("ann")), checked_against: figure }
  expect is_allowed("ann", db => db.put_line("acme", number, line)) == (figure == 500)
}

fn may_wipe_out_error(on_line: Note, in_history: Str) -> Bool {
  corrected = kilns(checked_by("ann", note: on_line))
  is_allowed("ann", note: in_history, db => db.put_line("acme", checked_line, corrected))
}

test "a correction has a reason of its own, which goes in the history" {
  expect may_wipe_out_error(good_reason, good_reason)
  expect not may_wipe_out_error(good_reason, each("", "Something else."))

  no_reason: Note = each("", " ", "Invoices.", "Invoices. ")
  expect not may_wipe_out_error(no_reason, no_reason)
}

test "no hidden character is a reason, or makes one of the old note" {
  raised = Audit { ..acme, allowance: 900 }
  for c in hidden_characters() {
    expect not is_allowed("lena", note: "{c}", db => db.audits.put("acme", raised))
    for note in ["{c}", "Invoices.{c}", "In{c}voices."] {
      expect not may_wipe_out_error(Note(note), note)
    }
  }
}

// ## Revised reports

test "a checked line's tonnes only change by a lead's revised report, with its reason" {
  (user_id, note) = (each("lena", "ann"), each(good_reason, "", "\u{200b}"))
  line = revised_to(each(520, 600))
  expect may_revise(user_id, note: note, db => db.put_line("acme", checked_line, line))
    == (user_id == "lena" and note == good_reason)
  expect not is_allowed("lena", db => db.put_line("acme", checked_line, line))
}

test "a revised report changes nothing in a checked line but its tonnes" {
  line = revised_to(520)
  spoiled = each(
    Line { ..line, checked_against: none },
    Line { ..line, checked_against: 520 },
    Line { ..line, work: checked_by("lena") },
    Line { ..line, work: :open },
    Line { ..line, details: LineDetails { ..line.details, name: "KILNS" } },
    Line { ..line, details: LineDetails { ..line.details, scope: :scope_2 } },
    kilns(checked_by("lena")),
  )

  expect not may_revise("lena", db => db.put_line("acme", checked_line, spoiled))
  expect not may_revise("lena", db => {
    db.lines.remove(("acme", checked_line))
    count_out(edit db, 500)
  })
}

test "a revised report touches no claimed line" {
  line = each(kilns(claimed_by("ann"), reported: 600), kilns(:open))
  expect not may_revise("lena", db => db.put_line("acme", claimed_line, line))
}

// ## Tonnes that are taken out

test "work that has begun stays begun" {
  expect not is_allowed("lena", db => db.audits.put("acme", unmarked))

  is_marked = each(true, false)
  may_hand_back = is_allowed("ann", before: older_state(), db => {
    db.put_line("acme", claimed_line, kilns(:open))
    if is_marked { db.audits.put("acme", acme) }
  })

  expect may_hand_back == is_marked
}

// The audit as it may be saved once its work has begun.
type Beginning = marked | only_handed_back | older_claim | older_result

fn begun_state(beginning: Beginning) -> State {
  var db = if beginning is :marked { sample_state() } else { fresh_state() }
  match beginning {
    :marked => {}
    :only_handed_back => db.audits.put("acme", acme)
    :older_claim => db.put_line("acme", claimed_line, kilns(claimed_by("ann")))
    :older_result => db.put_line("acme", checked_line, kilns(checked_by("ann")))
  }

  db
}

test "once work has begun, removing or lowering a line has a reason in the history" {
  var before = begun_state(each(Beginning.all))
  before.put_line("acme", new_line, kilns(:open, reported: 0))
  (note, way) = (each(good_reason, "", "\u{200b}"), each("remove", "lower", "remove 0 t", "raise"))
  may_change = is_allowed("lena", note: note, before: before, db => match way {
    "remove" => {
      db.lines.remove(("acme", open_line))
      count_out(edit db, 500)
    }
    "lower" => {
      db.put_line("acme", open_line, kilns(:open, reported: 499))
      count_out(edit db, 1)
    }
    "remove 0 t" => db.lines.remove(("acme", new_line))
    else => db.put_line("acme", open_line, kilns(:open, reported: 501))
  })

  expect may_change == (note == good_reason or way == "raise")
  expect is_allowed(
    "lena",
    note: "",
    before: fresh_state(),
    db => db.lines.remove(("acme", open_line)),
  )
}

test "the total taken out grows by just the tonnes that leave once work has begun" {
  counted = each(0, 10, 200, 210, 211)
  beginning: Beginning? = each([none] + Beginning.all.map(it => some(it)))
  before = if beginning is some(how) { begun_state(how) } else { fresh_state() }
  may_change = is_allowed("lena", before: before, db => {
    db.lines.remove(("acme", small_line))
    db.put_line("acme", open_line, kilns(:open, reported: 300))
    count_out(edit db, counted)
  })

  expect may_change == (counted == if beginning is none { 0 } else { 210 })
}

test "what's added doesn't make up for what leaves" {
  counted = each(0, 300, 310, 499, 500, 501)
  may_change = is_allowed("lena", db => {
    db.lines.remove(("acme", open_line))
    db.put_line("acme", each(new_line, small_line), kilns(:open, reported: 200))
    count_out(edit db, counted)
  })

  expect may_change == (counted == 500)

  expect not is_allowed("lena", db => {
    db.put_line("acme", open_line, kilns(:open, reported: 400))
    db.put_line("acme", small_line, kilns(:open, reported: 110))
  })
}

test "lowering a checked line adds to the total taken out, whatever else is raised" {
  counted = each(0, 10, 30, 31)
  may_change = may_revise("lena", db => {
    db.put_line("acme", checked_line, revised_to(470))
    db.put_line("acme", small_line, kilns(:open, reported: 30))
    count_out(edit db, counted)
  })

  expect may_change == (counted == 30)
}

test "nothing reduces the total taken out" {
  var before = sample_state()
  count_out(edit before, 70)
  expect not is_allowed("lena", before: before, db => {
    db.put_line("acme", open_line, kilns(:open, reported: 570))
    count_out(edit db, -70)
  })
}

// ## Spot checks

test "only a lead asks for a spot check, on a free line and with its reason in the history" {
  (user_id, note) = (each("lena", "ann"), each(good_reason, "Something else."))
  expect is_allowed(
    user_id,
    note: note,
    db => db.put_line("acme", open_line, doubted(kilns(:open))),
  ) == (user_id == "lena" and note == good_reason)

  unseen = Line { ..kilns(:open), spot_check: "\u{200b}" }
  expect not is_allowed("lena", note: "\u{200b}", db => db.put_line("acme", open_line, unseen))
}

// Other rules refuse some of these too, so this asks the rule itself.
test "a spot check isn't put on a claimed line, a new one, one that changes, or over another" {
  (before, number, line) = each(
    (sample_state(), claimed_line, doubted(kilns(claimed_by("ann")))),
    (sample_state(), new_line, doubted(kilns(:open))),
    (sample_state(), open_line, doubted(kilns(:open, reported: 600))),
    (doubting_state(), open_line, Line { ..kilns(:open), spot_check: "Something else." }),
  )

  var after = copy before
  put_entry(edit after, "latest", "lena", note: line.spot_check else "")
  after.put_line("acme", number, line)
  expect not leads_ask_for_spot_checks(
    before,
    after,
    saved_state.fake_tx("lena", Moment.epoch(), Role.lead.rank()),
  )
}

test "a spot check ends with its result, or when a lead withdraws it with a reason" {
  before = doubting_state()
  expect is_allowed(
    "ann",
    note: "",
    before: before,
    db => db.put_line("acme", claimed_line, kilns(checked_by("ann"))),
  )

  (user_id, note) = (each("lena", "ann"), each(good_reason, "", "\u{200b}"))
  (number, work) = each((open_line, Work.open), (claimed_line, claimed_by("ann")))
  expect is_allowed(
    user_id,
    note: note,
    before: before,
    db => db.put_line("acme", number, kilns(work)),
  ) == (user_id == "lena" and note == good_reason)
}

test "no spot check is lost to an edit, a claim, a release, a removal or a batch" {
  (number, line) = each(
    (open_line, kilns(:open, reported: 600)),
    (open_line, kilns(claimed_by("lena"))),
    (claimed_line, kilns(:open)),
  )

  before = doubting_state()
  expect is_allowed("lena", before: before, db => db.put_line("acme", number, doubted(line)))
  expect not is_allowed("lena", before: before, db => db.put_line("acme", number, line))
  expect not is_allowed("lena", before: before, db => {
    db.lines.remove(("acme", open_line))
    count_out(edit db, 500)
  })

  expect not is_allowed("lena", before: before, db => {
    db.put_line("acme", open_line, kilns(:open))
    db.put_line("acme", new_line, kilns(:open))
  })
}

// The rule on complete work refuses this too, so this also asks the rule itself.
test "no audit is signed off while a spot check stands" {
  (has_spot_check, signed) = (each(true, false), signed_by("lena", 9_000))
  line = kilns(:open, reported: 0)
  var before = fresh_state()
  before.put_line("acme", new_line, if has_spot_check { doubted(line) } else { line })
  expect is_allowed("lena", before: before, db => db.audits.put("acme", signed)) != has_spot_check

  var after = copy before
  after.audits.put("acme", signed)
  expect signed_audits_have_no_spot_checks(before, after) != has_spot_check
}

// ## Signing off

fn may_sign_once_released(signed: Audit) -> Bool {
  var before = sample_state()
  before.put_line("acme", claimed_line, kilns(:open))
  is_allowed("lena", before: before, db => db.audits.put("acme", signed))
}

test "an audit is only signed off when it's complete and no line is held" {
  expect not is_allowed("lena", db => db.audits.put("acme", signed_by("lena", 9_000)))
  expect may_sign_once_released(signed_by("lena", 1_030))
  expect not may_sign_once_released(each(signed_by("lena", 1_029), signed_by("ann", 1_030)))
}

test "a sign-off keeps the names of its signer, and of whoever entered each result" {
  (ann, lena) = (true_names[0], true_names[1])
  kept: List<(Text, Text)> = each([ann], [lena], [ann, ("lena", "Max")], [("ann", "bo"), lena])
  expect not may_sign_once_released(signed_by("lena", 1_030, kept: kept))
}

test "a signed audit doesn't change until it's reopened" {
  var signed = sample_state()
  signed.audits.put("acme", signed_by("lena", acme.allowance))
  expect is_allowed("lena", before: signed, db => db.audits.put("acme", acme))
  expect not is_allowed("lena", before: signed, db => db.audits.put("acme", Audit {
    ..acme,
    allowance: 5,
  }))

  expect not is_allowed("lena", before: signed, db => db.put_line("acme", new_line, kilns(:open)))
}

// ## The history

test "every change to an audit goes in its history" {
  expect not is_allowed("lena", is_recorded: false, db => db.lines.remove(("acme", open_line)))
  expect not is_allowed("lena", is_recorded: false, db => db.audits.put("acme", Audit {
    ..acme,
    allowance: 900,
  }))
}

test "a new allowance and a reopening each have a reason in the history" {
  var before = sample_state()
  before.audits.put("acme", each(Audit { ..acme, allowance: 5 }, signed_by("lena", acme.allowance)))
  note = each(good_reason, "", " ")
  expect is_allowed("lena", note: note, before: before, db => db.audits.put("acme", acme))
    == (note == good_reason)
}

// Other rules refuse these changes too, so this asks the rule itself.
test "an error only shrinks with a reason in the history" {
  (before, note) = (sample_state(), each(good_reason, "\u{200b}"))
  var after = copy before
  put_entry(edit after, "latest", "lena", note: note)
  after.put_line(
    "acme",
    checked_line,
    each(revised_to(539), kilns(checked_by("ann")), kilns(:open)),
  )
  expect errors_shrink_on_record(before, after) == (note == good_reason)
}

test "the history only grows, and only in one's own name" {
  expect is_allowed("ann", db => put_entry(edit db, "second", "ann"))
  expect not is_allowed("ann", db => put_entry(edit db, "second", "bo"))
  expect not is_allowed("ann", db => put_entry(edit db, "first", "ann"))
  expect not is_allowed("lena", db => db.history.remove(("acme", "first")))

  honest = Entry { user_id: "ann", name: "ann", at: Moment.epoch(), deed: "claimed", note: "" }
  entry =
    each(honest, Entry { ..honest, name: "Lena Okafor" }, Entry { ..honest, at: honest.at + 1h })
  expect is_allowed("ann", db => db.history.put(("acme", "second"), Private("acme", entry)))
    == (entry == honest)
}
