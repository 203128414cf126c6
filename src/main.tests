// Scenes run the real main on a simulated network, disk and clock.
import server/scenarios
import ./audits
import ./claiming
import ./firm { Firm, claim_named, details, empty_audit, held, line_named, listed, set_allowance }
import ./lines
import ./results { Finding }
import ./showcase { showcase }  // so that stet eval has it

// Starts the server and runs a scene.
pub fn play(scene: fn()) {
  settings: [Str] = [
    "ADMIN_EMAIL=admin@example.com",
    "ADMIN_PASSWORD=a-password",
    "SMTP={scenarios.mail_relay_address("smtp")}",
    "MAIL_FROM=app@example.com",
    "SITE_URL=https://app.example",
  ]

  scenarios.run(main, settings: settings, scene)
}

// ## The whole server, against a plain model

type Small = Int where 0 <= it <= 30
type Pick = Int where 0 <= it <= 7

type Step =
  | add(reported: Small)
  | allow(allowance: Small)
  | pick_up(line: Pick)
  | hand_back(line: Pick)
  | support(line: Pick, supported: Small)

data ModelLine { reported: Int, is_held: Bool = false, supported: Int? = none }
data Model { allowance: Int, lines: List<ModelLine> = [] }

test "any run of work agrees with a model that tries every choice of lines" (
  first: [Small; 4],
  steps: [Step; 12],
) with scenarios {
  set_time_limit(5m)
  play(() => {
    office = empty_audit()
    var model = Model { allowance: 20 }
    set_allowance(office.lena, office.id, 20)
    for reported in first { take_step(office, edit model, :add(reported)) }
    for step in steps {
      take_step(office, edit model, step)
      compare(office, model)
    }
  })
}

fn take_step(office: Firm, edit model: Model, step: Step) {
  Firm { id, lena, ann, .. } = office
  match step {
    :add(reported) => {
      lena.send(Server.lines.add(id, [details("{model.lines.size}", reported)]))
      model.lines.push(ModelLine { reported })
    }
    :allow(allowance) => {
      set_allowance(lena, id, allowance)
      model.allowance = allowance
    }
    :pick_up(pick) => {
      at = choose(listed(ann, id), pick) else return
      claim_named(ann, id, "{at}")
      model.lines[at].is_held = true
    }
    :hand_back(pick) => {
      at = choose(held(ann, id), pick) else return
      ann.send(Server.claiming.release(id, at + 1, line_named(ann, id, "{at}").hold_id))
      model.lines[at].is_held = false
    }
    :support(pick, supported) => {
      at = choose(held(ann, id), pick) else return
      ann.send(Server.results.enter(id, at + 1, line_named(ann, id, "{at}").hold_id, Finding {
        supported,
      }))

      model.lines[at] = ModelLine { reported: model.lines[at].reported, supported }
    }
  }
}

// Each line is named after its place in the model.
fn choose(names: [Text], pick: Pick) -> Int? {
  if names.is_empty() { none } else { names[pick % names.size].to_int() }
}

fn compare(office: Firm, model: Model) {
  var errors = 0, unchecked = 0, free = List<Int>(), holding = List<Text>()
  for at, line in model.lines {
    if line.supported is some(supported) {
      errors += max(supported, line.reported) - min(supported, line.reported)
      continue
    }

    unchecked += line.reported
    if line.is_held { holding.push("{at}") } else { free.push(line.reported) }
  }

  Firm { id, ann, bo, .. } = office
  audit = bo.send(Server.audits.one(id))
  expect (audit.tally.errors(), audit.tally.unchecked) == (errors, unchecked)
  expect (audit.tally.verdict is :complete) == (errors + unchecked <= model.allowance)
  expect held(ann, id).sorted() == holding.sorted()

  count = fewest_to_check(free, max(0, model.allowance - errors))
  sizes = listed(bo, id).map(name => model.lines[name.to_int() else panic("not a place")].reported)
  expect audit.listed_count == count and sizes == free.sorted().reversed()[..count]
}

fn fewest_to_check(sizes: [Int], room: Int) -> Int {
  first = sizes.first() else return 0
  if_checked = 1 + fewest_to_check(sizes[1..], room)
  if first > room { if_checked } else { min(if_checked, fewest_to_check(sizes[1..], room - first)) }
}
