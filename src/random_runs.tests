// Three people try all that can be done to an audit, in any order. After each try, the server has
// to agree with model.tests on whether it was allowed, and on what everyone then sees.
import calls { Edit, Seen }
import random
import server/scenarios { TestClient }
import ../share/figures { Tonnes }
import ../share/line_details { LineDetails, Scope, Title }
import ./account { UserName }
import ./audits
import ./board { ShownLine, Status }
import ./claiming
import ./firm {
  Firm, details, download, empty_audit, held, newest_entry, seen_differences, set_allowance, sign,
}
import ./history
import ./lines { ChosenLine }
import ./main { play }
import ./model { Kind, Model, ModelLine, Move, Person, ReportRow }
import ./people
import ./results { Finding }
import ./revising
import ./signing
import ./spot_checks
import ./state { Note, Reason }
import ./team

with scenarios

const move_count = 60

test "any run of work agrees with a model that tries every choice of lines" (seed: u32) {
  set_time_limit(5m)
  play(() => {
    office = empty_audit()
    var rng = random.new(seed), model = Model { allowance: 100 }
    for turn in 0..move_count {
      take_turn(office, edit model, choose(edit rng, model, turn), turn)
      for person in Person.all { compare(office, model, person) }
    }
  })
}

// The test above would still pass if its runs stopped getting anywhere.
test "a few runs reach every move and every standing" {
  var reached = Set<Text>()
  for seed in 0..12 {
    var rng = random.new(seed), model = Model { allowance: 100 }
    for turn in 0..move_count {
      move = choose(edit rng, model, turn)
      reached.add("{move.kind.name} {model.allows(move)}")
      if move.kind is :change | :remove and model.allows(Move { ..move, has_reason: true }) {
        reached.add("{move.kind.name}, needs {model.needs_reason(move)}, has {move.has_reason}")
      }

      if model.lines.get(move.number - 1) is some(line) and line.has_spot_check {
        reached.add("spot check, {move.kind.name} {model.allows(move)}")
        if line.stage is :held(_) and model.allows(move) {
          reached.add("held spot check, {move.kind.name}")
        }
      }

      if is_stopped_by_spot_check(model, move) { reached.add("spot check stops {move.kind.name}") }
      if not model.allows(move) { continue }
      if move.kind is :release and model.lines[move.number - 1].stage != :held(move.who) {
        reached.add("taken back")
      }

      model.apply(move)
      reached.add(model.verdict())
      if model.shown_name(:lena) != model.names[0] { reached.add("signer renamed") }
      if model.cleared() > 0 { reached.add("cleared, then {move.kind.name}") }
      listed = model.listed().map(number => model.lines[number - 1])
      for line in model.lines {
        if line.stage is :checked(by, _) and model.shown_name(by) != model.names[Int(by)] {
          reached.add("signed result's author renamed")
        }

        if line.stage is :held(_) { reached.add("spare {model.can_spare(line.number)}") }
        if line.stage is :free
            and not listed.has(line)
            and listed.last()?.reported == line.reported {
          reached.add("tie")
        }
      }
    }
  }

  var wanted: List<Text> = [
    "taken back", "complete", "more_to_check", "out_of_reach", "spare true", "spare false", "tie",
    "cleared, then revise", "cleared, then correct", "spot check, change true",
    "held spot check, release", "held spot check, support", "held spot check, withdraw",
    "signer renamed", "signed result's author renamed",
  ]
  for kind in ["remove", "revise", "sign"] { wanted.push("spot check stops {kind}") }
  for kind in Kind.all { wanted.append(["{kind.name} true", "{kind.name} false"]) }
  for kind in ["change", "remove"] {
    for case in ["true, has true", "true, has false", "false, has false"] {
      wanted.push("{kind}, needs {case}")
    }
  }

  expect wanted.filter(it => not reached.has(it)) == []
}

// ## Choosing a move

const opening: List<Kind> = [:add, :add, :add, :add, :allow]

// Few moves are allowed, so most turns look for one that is, or that only a spot check stops.
fn choose(edit rng: random.Rng, model: Model, turn: Int) -> Move {
  if turn < opening.size {
    return Move { ..draw(edit rng, model, opening[turn]), who: :lena }
  }

  // Work that has results is seldom ready to sign, so the lead mustn't let many chances go.
  signing_off = Move { ..draw(edit rng, model, :sign), who: :lena }
  has_result = model.lines.any(line => line.stage is :checked(_, _))
  if has_result and model.allows(signing_off) and rng.below(3) == 0 { return signing_off }

  is_careless = rng.below(4) == 0
  loop {
    kind = Kind.all[rng.below(Kind.all.size)]
    for _ in 0..20 {
      move = draw(edit rng, model, kind)
      if is_careless or model.allows(move) or is_stopped_by_spot_check(model, move) {
        return Move { ..move, has_reason: rng.below(3) > 0 }
      }
    }
  }
}

fn is_stopped_by_spot_check(model: Model, move: Move) -> Bool {
  lines = model.lines.map(line => ModelLine { ..line, has_spot_check: false })
  move.kind is :remove | :revise | :sign
    and not model.allows(move)
    and Model { ..model, lines }.allows(move)
}

// The amounts are small, so that ties and exact fits are common.
fn draw(edit rng: random.Rng, model: Model, kind: Kind) -> Move {
  Move {
    kind,
    who: Person.all[rng.below(3)],
    number: 1 + rng.below(max(1, model.lines.size)),
    other: Person.all[rng.below(3)],
    amount: rng.below(if kind is :allow { 16 } else { 7 }),
    report: if kind is :revise { draw_report(edit rng, model) } else { [] },
  }
}

fn draw_report(edit rng: random.Rng, model: Model) -> List<ReportRow> {
  var rows = List<ReportRow>()
  for line in model.present() {
    match rng.below(8) {
      0 => {}
      1..=3 => rows.push(ReportRow { number: line.number, amount: rng.below(7) })
      else => rows.push(ReportRow { number: line.number, amount: line.reported })
    }
  }

  for _ in 0..rng.below(3) { rows.push(ReportRow { number: none, amount: rng.below(7) }) }
  rng.shuffle(edit rows)
  rows
}

// ## Making it

fn take_turn(office: Firm, edit model: Model, move: Move, turn: Int) {
  (earlier, last_entry, earlier_lines) =
    (copy model, newest_entry(office.lena, office.id), all_details(office))
  signed_download: Text? = if model.is_signed { download(office.lena, office.id) } else { none }
  if model.allows(move) {
    send(office, move, turn)
    model.apply(move)
  } else {
    // A mutation has to refuse by itself, and not leave that to the store's rules.
    expect send(office, move, turn) fails e and e.kind is :invalid | :forbidden | :not_found
  }

  if model.is_signed and signed_download is some(text) {
    expect download(office.lena, office.id) == text
  }

  // A correction always has a new note, so it's recorded even if nothing else changes.
  entry = newest_entry(office.lena, office.id)
  if move.kind is :rename {
    expect entry == history.ShownEntry { ..last_entry, new_name: entry.new_name }
  } else if model != earlier or (move.kind is :correct and earlier.allows(move)) {
    expect entry != last_entry and entry.name == model.names[Int(move.who)]
    check_scopes_are_given(entry, earlier_lines + all_details(office))
    if model.taken_out > earlier.taken_out or move.kind is :ask | :withdraw {
      expect entry.note == "Turn {turn}"
    }
  } else {
    expect entry == last_entry
  }
}

// Wherever an entry names a line, its scope comes next.
fn check_scopes_are_given(entry: history.ShownEntry, named: [LineDetails]) {
  words = "{entry.deed} {entry.detail} {entry.differences.join(" ")}"
  for line in named {
    expect not words.replace("“{line.name}” ({line.scope.title}", "").contains("“{line.name}”")
  }
}

fn new_line(name: Title, amount: Tonnes, turn: Int) -> LineDetails {
  LineDetails { name, scope: Scope.all[turn % 3], reported: amount }
}

fn send(office: Firm, move: Move, turn: Int) {
  (id, person, number, amount) =
    (office.id, client(office, move.who), move.number, Tonnes(move.amount))
  shown = office.lena.send(Server.board.lines(id)).first_where(line => line.number == number)
  seen = shown?.details else details("Removed", 0)
  hold_id = shown?.hold_id else ""
  finding = Finding { supported: amount, note: Note("Turn {turn}") }
  reason: Reason? = if move.has_reason { Reason("Turn {turn}") } else { none }
  match move.kind {
    :add => person.send(Server.lines.add(id, [new_line(Title("Turn {turn}"), amount, turn)]))
    :change => _ = person.send(
      Server.lines.update(
        id,
        number,
        Edit.of(seen, LineDetails { ..seen, reported: amount }),
        reason,
      )
    )
    :remove =>
      person.send(Server.lines.remove(id, Seen.of([ChosenLine { number, details: seen }]), reason))
    :revise => send_report(office, move, turn)
    :allow => set_allowance(person, id, amount)
    :ask => person.send(Server.spot_checks.ask(id, number, Reason("Turn {turn}")))
    :withdraw => {
      standing = Seen.of(Note(shown?.spot_check else ""))
      person.send(Server.spot_checks.withdraw(id, number, standing, Reason("Turn {turn}")))
    }
    :pick_up => person.send(Server.claiming.claim_line(id, number))
    :pick_largest => person.send(Server.claiming.claim_largest(id))
    :release => person.send(Server.claiming.release(id, number, hold_id))
    :support => person.send(Server.results.enter(id, number, hold_id, finding))
    :correct => {
      earlier = Finding { supported: shown?.supported else 0, note: shown?.note else "" }
      _ = person.send(Server.results.correct(id, number, Edit.of(earlier, finding)))
    }
    :sign => sign(person, id)
    :reopen => person.send(Server.signing.reopen(id, "A late invoice came."))
    :dismiss => person.send(Server.team.remove(id, id_of(office, move.other)))
    :recruit => person.send(Server.team.add(id, [id_of(office, move.other)]))
    :rename => {
      change = Edit.of(person.send(Server.account.my_name()), UserName(move.new_name()))
      _ = person.send(Server.account.rename(change))
    }
  }
}

fn send_report(office: Firm, move: Move, turn: Int) {
  (id, person) = (office.id, client(office, move.who))
  present = office.lena.send(Server.board.lines(id))
  report = List.filled_by(move.report.size, i => {
    row = move.report[i]
    known = present.first_where(line => line.number == row.number)?.details
      else new_line(Title("Turn {turn}, row {i}"), 0, turn)
    LineDetails { ..known, name: Title(known.name.upper_ascii()), reported: Tonnes(row.amount) }
  })

  // The save is sent even if the preview is refused, since it has to refuse for itself.
  seen = seen_differences(office.lena, id, report)
  person.send(Server.revising.save(id, report, seen, Reason("Turn {turn}")))
}

fn client(office: Firm, person: Person) -> TestClient {
  match person {
    :lena => copy office.lena
    :ann => copy office.ann
    :bo => copy office.bo
  }
}

fn id_of(office: Firm, person: Person) -> Text {
  everyone = office.lena.send(Server.people.list())
  copy (everyone.first_where(it => it.email.starts_with("{person.name}@"))
    else panic("not listed")).id
}

fn all_details(office: Firm) -> List<LineDetails> {
  office.lena.send(Server.board.lines(office.id)).map(line => line.details)
}

// ## Comparing

fn compare(office: Firm, model: Model, person: Person) {
  reader = client(office, person)
  summaries = reader.send(Server.audits.list())
  if not model.team.has(person) {
    expect summaries.is_empty()
    return
  }

  expect summaries.size == 1
  audit = summaries[0]
  expect (audit.tally.errors(), audit.tally.unchecked, audit.tally.allowance)
    == (model.errors(), model.unchecked(), model.allowance)
  expect audit.tally.verdict.name == model.verdict()
  expect (audit.has_begun, audit.taken_out) == (model.has_begun, model.taken_out)
  expect audit.tally.cleared == model.cleared()
  expect audit.listed_count == model.listed().size
  expect audit.count_if_corrected
    == if model.verdict() == "out_of_reach" { some(model.count_if_corrected()) } else { none }
  expect audit.my_count == model.lines.count(line => line.stage == :held(person))
  expect audit.signature?.name == if model.is_signed { some(model.shown_name(:lena)) } else { none }
  expect reader.send(Server.board.lines(office.id)).map(as_seen)
    == model.present().map(line => as_expected(model, line, person))
}

// What one person sees of a line.
data View {
  number: Int,
  reported: Int,
  status: Status,
  has_spot_check: Bool,
  person: Text = "",
  is_mine: Bool = false,
  is_spare: Bool = false,
  error: Int? = none,
  first_checked: Int? = none,
  may_change: Bool,
}

fn as_seen(line: ShownLine) -> View {
  ShownLine { number, status, person, is_mine, is_spare, error, may_change, .. } = line
  View {
    number,
    reported: line.details.reported,
    status,
    has_spot_check: line.spot_check is not none,
    person,
    is_mine,
    is_spare,
    error,
    first_checked: line.first_checked.map(it => Int(it)),
    may_change,
  }
}

fn as_expected(model: Model, line: ModelLine, reader: Person) -> View {
  ModelLine { number, reported, stage, first_checked, has_spot_check } = line
  kind: Kind = match stage {
    :held(_) => :release
    :checked(_, _) => :correct
    else => :change
  }

  may_change = model.allows(Move { kind, who: reader, number, other: reader, amount: 0 })
  plain = View { number, reported, status: :left_out, has_spot_check, first_checked, may_change }
  match stage {
    :held(by) => View {
      ..plain,
      status: :claimed,
      person: model.shown_name(by),
      is_mine: by == reader,
      is_spare: model.can_spare(number),
    }
    :checked(by, supported) => View {
      ..plain,
      status: if supported == reported {
        :agreed
      } else if supported < reported {
        :overstated
      } else {
        :understated
      },
      person: model.shown_name(by),
      is_mine: by == reader,
      error: line.error(),
    }
    else => if model.listed().has(number) { View { ..plain, status: :to_check } } else { plain }
  }
}
