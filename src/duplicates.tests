// Lines are duplicates if their names differ only in case, spacing or invisible characters.
import calls { Edit }
import random
import test_tabs { css }
import unicode
import server/scenarios
import ../share/line_details { LineDetails, Scope, Title }
import ../share/sheet { Sheet, read_sheet }
import ./board
import ./firm { Firm, audit_with, check_named, details, empty_audit, look, revise, totals }
import ./lines
import ./main { play }
import ./revising

with scenarios

// Ann has agreed the first of its two lines.
fn gas_audit() -> Firm {
  firm = audit_with([details("Natural gas", 900), details("Fleet", 500)])
  check_named(firm.ann, firm.id, "Natural gas", 900)
  firm
}

fn report_with_gas_as(name: Str) -> Text { "\"{name}\",1,900\nFleet,1,450" }

test "a space that nobody can see makes no errors in a revised report" {
  play(() => {
    firm = gas_audit()
    report = report_with_gas_as(
      each(
        "Natural  gas",
        "Natural\u{a0}gas",
        "Natural\ngas",
        "Natural\u{200b} gas",
        "\u{200b}Natural gas",
        "Natu\u{ad}ral gas",
      )
    )
    shown = look(firm, report)
    expect shown.differences.map(it => Text(it.name)) == ["Fleet"] and shown.unchanged_count == 1

    revise(firm, report)
    expect firm.ann.send(Server.board.lines(firm.id)).map(line => line.details)
      == [details("Natural gas", 900), details("Fleet", 450)]
    expect totals(firm) == (0, 0, 50) and shown.outcome.tally.unchecked == 450
  })
}

test "a name that has lost its space is another line" {
  play(() => {
    expect look(gas_audit(), report_with_gas_as("Naturalgas")).differences.size == 3
  })
}

// The Rows box turns each CR LF into an LF once it's edited.
test "editing a loaded report doesn't lose a line whose name is wrapped" with test_tabs {
  play(() => {
    Firm { id, lena, ann, .. } = empty_audit()
    file = "Source,Scope,Tonnes\r\n\"Gas\r\novens\",1,900\r\nFleet,1,500\r\n"
    tab = lena.open_tab("/audits/{id}/lines")
    tab.add_file("report.csv", "text/csv", file)
    tab.click("Import")
    tab.type(css("input[type=file]"), "report.csv")
    tab.click("Add these lines")
    check_named(ann, id, "Gas\r\novens", 900)

    tab.click("Revised report")
    tab.type(css("input[type=file]"), "report.csv")
    tab.type("Rows", file.replace("\r\n", "\n").replace("500", "450"))
    expect tab.is_visible("1 difference, and 1 unchanged line")
    expect tab.texts(css("dialog tbody strong")) == ["Fleet"]
  })
}

test "a name with an extra space is a duplicate, but only in its own scope" {
  play(() => {
    Firm { id, lena, .. } = gas_audit()
    (twin, why) =
      (details("Natural  gas", 500), "Scope 1 already has a line called “Natural  gas”.")
    for added in [[twin], read_sheet("Oil,1,5\nNatural  gas,1,500").lines] {
      expect lena.send(Server.lines.add(id, added)) fails e and e.message == why
    }

    renaming = Server.lines.update(id, 2, Edit.of(details("Fleet", 500), twin), none)
    expect lena.send(renaming) fails e and e.message == why

    lena.send(Server.lines.add(id, [LineDetails { ..twin, scope: :scope_3 }]))
    lena.send(Server.lines.add(id, [details("Boiler 1 12", 5), details("Boiler 11 2", 5)]))
    moving = Edit.of(LineDetails { ..twin, scope: :scope_3 }, twin)
    expect lena.send(Server.lines.update(id, 3, moving, none)) fails e and e.message == why
  })
}

test "a raised digit makes another name, and a blank symbol counts as a space" {
  play(() => {
    Firm { id, lena, .. } = audit_with([details("Area m²", 9), details("Area m2", 9)])
    expect lena.send(Server.lines.add(id, [details("Area\u{2800}m2", 9)])) fails e
      and e.message == "Scope 1 already has a line called “Area\u{2800}m2”."
  })
}

// ## Any spelling
// These lists come from Unicode, and not from the code that compares names.

// All that have the property White_Space.
const spaces: List<Str> = [
  "\t", "\n", "\u{b}", "\u{c}", "\r", " ", "\u{85}", "\u{a0}", "\u{1680}", "\u{2000}", "\u{2001}",
  "\u{2002}", "\u{2003}", "\u{2004}", "\u{2005}", "\u{2006}", "\u{2007}", "\u{2008}", "\u{2009}",
  "\u{200a}", "\u{2028}", "\u{2029}", "\u{202f}", "\u{205f}", "\u{3000}",
]

// Controls, a soft hyphen, joiners, direction marks, selectors, a byte-order mark and a tag.
const invisibles: List<Str> = [
  "\u{1}", "\u{7f}", "\u{ad}", "\u{34f}", "\u{61c}", "\u{180e}", "\u{200b}", "\u{200c}", "\u{200d}",
  "\u{200e}", "\u{202a}", "\u{2060}", "\u{2066}", "\u{fe0f}", "\u{feff}", "\u{e0041}",
]

// Anyone can tell these apart, though some differ only in a space, a hyphen or one letter's form.
const plain_names: List<Str> = [
  "natural gas", "naturalgas", "natural-gas", "boiler 1 12", "boiler 11 2", "co₂ leaks",
  "co2 leaks", "café", "cafe",
]

// The same text to a reader, apart from its case.
fn respell(edit rng: random.Rng, plain: Str) -> Text {
  var text = ""
  for c in (if rng.below(2) == 0 { unicode.nfc(plain) } else { unicode.nfd(plain) }).chars {
    for _ in 0..if c == ' ' { 1 + rng.below(3) } else { 1 } {
      if rng.below(4) == 0 { text.add(invisibles[rng.below(invisibles.size)]) }
      if c == ' ' {
        text.add(spaces[rng.below(spaces.size)])
      } else {
        text.push_char(if rng.below(2) == 0 { c } else { unicode.upper_char(c) })
      }
    }
  }

  text
}

fn draw_line(edit rng: random.Rng, plain: Str) -> LineDetails {
  padding = " ".repeat(rng.below(2))
  details(Title(respell(edit rng, "{padding}{plain}{padding}")), 900)
}

test "two names are one line exactly when they read the same, however they're spelled" (seed: u32) {
  set_time_limit(2m)
  play(() => {
    fleet = details("Fleet", 500)
    Firm { id, lena, .. } = audit_with([fleet])
    var rng = random.new(seed)

    // Each is accepted beside all of the others.
    saved = plain_names.map(plain => draw_line(edit rng, plain))
    lena.send(Server.lines.add(id, saved))

    respelled = plain_names.map(plain => draw_line(edit rng, plain))
    expect lena.send(Server.revising.preview(id, [fleet] + respelled))
      == :refused("This report changes nothing.")
    for i, twin in respelled {
      expect lena.send(Server.revising.preview(id, [saved[i], twin]))
        == :refused("This report has “{twin.name}” twice in Scope 1.")
      why = "Scope 1 already has a line called “{twin.name}”."
      expect lena.send(Server.lines.add(id, [twin])) fails e and e.message == why
      expect lena.send(Server.lines.update(id, 1, Edit.of(fleet, twin), none)) fails e
        and e.message == why
    }
  })
}

test "a scope is read however it's spelled" (seed: u32, scope: Scope) {
  var rng = random.new(seed)
  expect read_sheet("Gas,\"{respell(edit rng, scope.title)}\",900")
    == Sheet { lines: [LineDetails { name: "Gas", scope, reported: 900 }] }
}
