// Lines whose names differ only in ways that nobody can see.
import calls { Edit }
import test_tabs { css }
import server/scenarios
import ../share/line_details { LineDetails, Title }
import ../share/sheet { read_sheet }
import ./board
import ./firm { Firm, check_named, details, empty_audit }
import ./lines
import ./main { play }
import ./revising { look, revise, totals }

with scenarios

// Ann has agreed the first of its two lines.
fn gas_audit() -> Firm {
  firm = empty_audit()
  firm.lena.send(Server.lines.add(firm.id, [details("Natural gas", 900), details("Fleet", 500)]))
  check_named(firm.ann, firm.id, "Natural gas", 900)
  firm
}

fn report_with_gas_as(name: Str) -> Text { "\"{name}\",1,900\nFleet,1,450" }

test "a space that nobody can see makes no errors in a revised report" {
  play(() => {
    firm = gas_audit()
    report = report_with_gas_as(
      each(
        "Natural  gas",
        "Natural\u{a0}gas",
        "Natural\ngas",
        "Natural\u{200b} gas",
        "\u{200b}Natural gas",
        "Natu\u{ad}ral gas",
      )
    )
    shown = look(firm, report)
    expect shown.differences.map(it => Text(it.name)) == ["Fleet"] and shown.unchanged_count == 1

    revise(firm, report)
    expect firm.ann.send(Server.board.lines(firm.id)).map(line => line.details)
      == [details("Natural gas", 900), details("Fleet", 450)]
    expect totals(firm) == (0, 0, 50) and shown.outcome.tally.unchecked == 450
  })
}

test "a name that has lost its space is another line" {
  play(() => {
    expect look(gas_audit(), report_with_gas_as("Naturalgas")).differences.size == 3
  })
}

// The Rows box turns each CR LF into an LF once it's edited.
test "editing a loaded report doesn't lose a line whose name is wrapped" with test_tabs {
  play(() => {
    Firm { id, lena, ann, .. } = empty_audit()
    file = "Source,Scope,Tonnes\r\n\"Gas\r\novens\",1,900\r\nFleet,1,500\r\n"
    tab = lena.open_tab("/audits/{id}/lines")
    tab.add_file("report.csv", "text/csv", file)
    tab.click("Import")
    tab.type(css("input[type=file]"), "report.csv")
    tab.click("Add these lines")
    check_named(ann, id, "Gas\r\novens", 900)

    tab.click("Revised report")
    tab.type(css("input[type=file]"), "report.csv")
    tab.type("Rows", file.replace("\r\n", "\n").replace("500", "450"))
    expect tab.is_visible("1 difference, and 1 unchanged line")
    expect tab.texts(css("dialog tbody strong")) == ["Fleet"]
  })
}

test "a name with an extra space is a duplicate, but only in its own scope" {
  play(() => {
    Firm { id, lena, .. } = gas_audit()
    (twin, why) =
      (details("Natural  gas", 500), "Scope 1 already has a line called “Natural  gas”.")
    for added in [[twin], read_sheet("Oil,1,5\nNatural  gas,1,500").lines] {
      expect lena.send(Server.lines.add(id, added)) fails e and e.message == why
    }

    renaming = Server.lines.update(id, 2, Edit.of(details("Fleet", 500), twin), none)
    expect lena.send(renaming) fails e and e.message == why

    lena.send(Server.lines.add(id, [LineDetails { ..twin, scope: :scope_3 }]))
    lena.send(Server.lines.add(id, [details("Boiler 1 12", 5), details("Boiler 11 2", 5)]))
    moving = Edit.of(LineDetails { ..twin, scope: :scope_3 }, twin)
    expect lena.send(Server.lines.update(id, 3, moving, none)) fails e and e.message == why
  })
}
