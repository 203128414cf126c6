// A slow, plain audit, written from SPEC.md, README.md and NOTES.md. It shares no code with the
// server, so that a slip can't be in both. random_runs.tests compares the two.

pub type Person = lena | ann | bo  // Lena is the lead.

pub type Kind =
  | add
  | change
  | remove
  | revise
  | allow
  | ask
  | withdraw
  | pick_up
  | pick_largest
  | release
  | support
  | correct
  | sign
  | reopen
  | dismiss
  | recruit
  | rename

// Something that `who` tries to do. Each kind reads only the fields that it needs.
pub data Move {
  kind: Kind,
  who: Person,
  number: Int,
  other: Person,
  amount: Int,
  has_reason: Bool = true,
  report: List<ReportRow> = [],
}

// There are few names to take, so that one often passes from one person to another.
pub fn Move.new_name(self) -> Text { Text(["lena", "ann", "bo", "Max"][@amount % 4]) }

// `number` is that of the line which has this row's name, if there is one.
pub data ReportRow { number: Int?, amount: Int }

pub type Stage = free | held(by: Person) | checked(by: Person, supported: Int) | removed

pub data ModelLine {
  number: Int,
  reported: Int,
  stage: Stage = :free,
  first_checked: Int? = none,
  has_spot_check: Bool = false,
}

pub fn ModelLine.error(self) -> Int {
  :checked(_, supported) = @stage else return 0
  max(supported, @reported) - min(supported, @reported)
}

pub data Model {
  allowance: Int,
  lines: List<ModelLine> = [],  // A line's number is its place here, counting from 1.
  team: List<Person> = [:lena, :ann, :bo],
  names: List<Text> = ["lena", "ann", "bo"],  // Today's, in the order of `Person`.
  is_signed: Bool = false,
  signed_names: List<Text> = [],  // What `names` was at the last sign-off.
  has_begun: Bool = false,
  taken_out: Int = 0,
}

// ## Where it stands

// The name that the audit gives its signer, or someone who has claimed or checked a line.
pub fn Model.shown_name(self, person: Person) -> Text {
  if @is_signed { @signed_names[Int(person)] } else { @names[Int(person)] }
}

// Largest first, and of equal lines, the earlier.
pub fn Model.present(self) -> List<ModelLine> {
  @lines.filter(line => line.stage is not :removed).sorted_by(line => -line.reported)
}

pub fn Model.errors(self) -> Int { @lines.sum(line => line.error()) }

pub fn Model.cleared(self) -> Int {
  @lines.sum(line => {
    first = line.first_checked else return 0
    max(0, ModelLine { ..line, reported: first }.error() - line.error())
  })
}

pub fn Model.unchecked(self) -> Int {
  @lines.filter(line => line.stage is :free | :held(_)).sum(line => line.reported)
}

pub fn Model.verdict(self) -> Str {
  if @present().is_empty() { return "no_lines" }
  if @errors() + @unchecked() <= @allowance and not @lines.any(line => line.has_spot_check) {
    return "complete"
  }

  if @errors() <= @allowance { "more_to_check" } else { "out_of_reach" }
}

// The numbers of the lines on the list.
pub fn Model.listed(self) -> List<Int> {
  free = @present().filter(line => line.stage is :free)
  count = fewest_to_check(free, max(0, @allowance - @errors()))
  chosen = free.sorted_by(line => not line.has_spot_check)[..count]
  free.filter(line => chosen.has(line)).map(line => line.number)
}

// Tries every choice of lines that has the spot checks.
fn fewest_to_check(free: [ModelLine], room: Int) -> Int {
  first = free.first() else return 0
  if_checked = 1 + fewest_to_check(free[1..], room)
  if first.has_spot_check or first.reported > room { return if_checked }
  min(if_checked, fewest_to_check(free[1..], room - first.reported))
}

// Gives each checked line its supported amount, and counts the list.
pub fn Model.count_if_corrected(self) -> Int {
  var corrected = copy self
  for edit line in corrected.lines {
    if line.stage is :checked(_, supported) { line.reported = supported }
  }

  corrected.listed().size
}

// Hands a held line back, to see whether the list grows.
pub fn Model.can_spare(self, number: Int) -> Bool {
  var handed_back = copy self
  handed_back.lines[number - 1].stage = :free
  handed_back.listed().size == @listed().size
}

// ## What may be done, and what comes of it

pub fn Model.allows(self, move: Move) -> Bool {
  if move.kind is :rename {
    return Person.all.all(other => other == move.who or @names[Int(other)] != move.new_name())
  }

  if not @team.has(move.who) { return false }
  is_lead = move.who is :lena
  if @is_signed { return is_lead and move.kind is :reopen }

  stage = @lines.get(move.number - 1)?.stage else :removed
  has_spot_check = @lines.get(move.number - 1)?.has_spot_check == true
  match move.kind {
    :ask => is_lead and stage is :free and not has_spot_check
    :withdraw => is_lead and has_spot_check
    :remove if has_spot_check => false
    :add | :allow | :recruit => is_lead
    :change | :remove => is_lead and stage is :free and (move.has_reason or not @needs_reason(move))
    :revise => {
      revised = @revised(move.report)
      is_lead
        and not move.report.is_empty()
        and revised.lines != @lines
        and @lines.all(line => line.stage is not :held(_) or revised.lines.has(line))
        and not revised.lines.any(line => line.has_spot_check and line.stage is :removed)
    }
    :pick_up => @listed().has(move.number)
    :pick_largest => not @listed().is_empty()
    :release => stage is :held(by) and (by == move.who or is_lead)
    :support => stage == :held(move.who)
    :correct => stage is :checked(by, _) and (by == move.who or is_lead)
    :sign => is_lead and @verdict() == "complete" and not @lines.any(line => line.stage is :held(_))
    :reopen | :rename => false
    :dismiss =>
      is_lead and move.other != move.who and not @lines.any(line => line.stage == :held(move.other))
  }
}

// For a change to a line that's there, or its removal.
pub fn Model.needs_reason(self, move: Move) -> Bool {
  @has_begun and (move.kind is :remove or move.amount < @lines[move.number - 1].reported)
}

fn Model.revised(self, report: [ReportRow]) -> Model {
  var next = copy self
  for edit line in next.lines {
    if line.stage is :removed { continue }
    row = report.first_where(it => it.number == line.number)
    amount = row?.amount else 0
    if @has_begun and amount < line.reported { next.taken_out += line.reported - amount }
    line.reported = amount
    if row is none and line.stage is not :checked(_, _) { line.stage = :removed }
  }

  for row in report {
    if row.number is none {
      next.lines.push(ModelLine { number: next.lines.size + 1, reported: row.amount })
    }
  }

  next
}

pub fn Model.apply(edit self, move: Move) {
  at = move.number - 1
  if move.kind is :pick_up | :pick_largest { @has_begun = true }
  if move.kind is :support {
    @lines[at].first_checked = @lines[at].reported
    @lines[at].has_spot_check = false
  }

  match move.kind {
    :add => @lines.push(ModelLine { number: @lines.size + 1, reported: move.amount })
    :change => {
      if @has_begun { @taken_out += max(0, @lines[at].reported - move.amount) }
      @lines[at].reported = move.amount
    }
    :remove => {
      if @has_begun { @taken_out += @lines[at].reported }
      @lines[at].stage = :removed
    }
    :revise => self = @revised(move.report)
    :allow => @allowance = move.amount
    :ask => @lines[at].has_spot_check = true
    :withdraw => @lines[at].has_spot_check = false
    :pick_up => @lines[at].stage = :held(move.who)
    :pick_largest => {
      largest = @listed()[0]
      @lines[largest - 1].stage = :held(move.who)
    }
    :release => @lines[at].stage = :free
    :support | :correct => @lines[at].stage = :checked(move.who, move.amount)
    :sign => (@is_signed, @signed_names) = (true, @names)
    :reopen => @is_signed = false
    :dismiss => @team.retain(person => person != move.other)
    :recruit => if not @team.has(move.other) { @team.push(move.other) }
    :rename => @names[Int(move.who)] = move.new_name()
  }
}
