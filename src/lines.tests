import test_tabs { css }
import server/scenarios
import ./firm {
  Firm, acme_audit, check_named, claim_named, details, empty_audit, listed, newest_entry, rows,
}
import ./main { play }
import ./board

with scenarios

const waste = ChosenLine { number: 6, details: LineDetails { name: "Waste", reported: 10 } }

test "the list follows the lines as they're added, edited and removed" {
  play(() => {
    Firm { id, lena, ann, .. } = acme_audit()
    expect listed(ann, id) == ["Kilns", "Power", "Freight"]
    _ = lena.send(Server.lines.update(id, 6, Edit.of(waste.details, details("Waste", 21)), none))
    expect listed(ann, id) == ["Kilns", "Power", "Freight", "Fleet"]
    lena.send(
      Server.lines.remove(
        id,
        Seen.of([ChosenLine { number: 6, details: details("Waste", 21) }]),
        none,
      )
    )
    expect listed(ann, id) == ["Kilns", "Power", "Freight"]

    // A removed line's number isn't given to another, so a late call can't reach the wrong one.
    lena.send(Server.lines.add(id, [details("Quarry", 900)]))
    expect ann.send(Server.board.lines(id))[0].number == 7
  })
}

test "lines are removed all together or not at all, and the history keeps each" {
  play(() => {
    Firm { id, lena, ann, .. } = acme_audit()
    claim_named(ann, id, "Kilns")
    kilns = ChosenLine { number: 2, details: details("Kilns", 500) }
    expect lena.send(Server.lines.remove(id, Seen.of([waste, kilns]), "Sold.")) fails e
      and e.kind is :invalid
    expect lena.send(Server.board.lines(id)).size == 6

    fleet = ChosenLine { number: 1, details: details("Fleet", 50) }
    lena.send(Server.lines.remove(id, Seen.of([waste, fleet]), "Sold."))
    expect lena.send(Server.board.lines(id)).map(line => line.number) == [2, 5, 4, 3]
    entry = newest_entry(lena, id)
    expect entry.deed == "removed 2 lines, of 60 t in all"
    expect entry.detail == "“Waste” (Scope 1, 10 t), “Fleet” (Scope 1, 50 t)"
    expect entry.note == "Sold."
  })
}

test "an assistant can't change the lines" {
  play(() => {
    Firm { id, ann, .. } = acme_audit()
    expect ann.send(Server.lines.add(id, [details("Quarry", 9)])) fails e and e.kind is :forbidden
    expect ann.send(
      Server.lines.update(id, 6, Edit.of(waste.details, details("Waste", 0)), none)
    ) fails e and e.kind is :forbidden
    expect ann.send(Server.lines.remove(id, Seen.of([waste]), none)) fails e
      and e.kind is :forbidden
  })
}

test "a screen that's behind can't overwrite or remove an edited line" {
  play(() => {
    Firm { id, lena, .. } = acme_audit()
    _ = lena.send(Server.lines.update(id, 6, Edit.of(waste.details, details("Waste", 800)), none))
    expect lena.send(
      Server.lines.update(id, 6, Edit.of(waste.details, details("Refuse", 10)), none)
    ) fails e and e.code == "changed_elsewhere"
    expect lena.send(Server.lines.remove(id, Seen.of([waste]), none)) fails e
      and e.code == "changed_elsewhere"
  })
}

test "a batch with a repeated name, or with too many lines, adds nothing" {
  play(() => {
    Firm { id, lena, .. } = acme_audit()
    expect lena.send(Server.lines.add(id, [details("Quarry", 9), details("KILNS", 9)])) fails e
      and e.message == "Scope 1 already has a line called “KILNS”."
    expect lena.send(
      Server.lines.update(id, 6, Edit.of(waste.details, details("Kilns", 10)), none)
    ) fails e and e.message == "Scope 1 already has a line called “Kilns”."
    expect lena.send(
      Server.lines.add(id, List.filled_by(1_995, i => details("Site {i}", 1)))
    ) fails e and e.message == "An audit can have up to 2,000 lines."
    expect lena.send(Server.board.lines(id)).size == 6
    lena.send(Server.lines.add(id, [LineDetails { name: "Kilns", scope: :scope_2, reported: 9 }]))
  })
}

// ## Through the page

test "a lead enters lines one after another, edits one and removes another" with test_tabs {
  play(() => {
    Firm { id, lena, .. } = empty_audit()
    tab = lena.open_tab("/audits/{id}/lines")
    expect tab.is_visible("No lines have been entered yet.")
    tab.click("Add a line")
    for (name, scope, amount) in [("Fleet", "scope_1", "80"), ("Power", "scope_2", "1200")] {
      tab.type("Source of emissions", name)
      tab.type("Which scope", scope)
      tab.type("Reported tonnes", amount)
      tab.click("Add")
      expect tab.is_visible("Added “{name}”.") and tab.is_focused("Source of emissions")
    }

    tab.click("Close")
    expect tab.is_visible("2 lines, 1,280 t reported")
    expect rows(tab) == [
      "Power | 2 | Scope 2 | 1,200 t | To check | Spot check",
      "Fleet | 1 | Scope 1 | 80 t | Not needed | Spot check",
    ]

    tab.click("Edit Fleet")
    tab.type("Reported tonnes", "101")
    tab.click("Save")
    tab.click(css("tbody tr:nth-child(1) input"))
    tab.click("Remove selected")
    expect tab.is_visible("That takes 1,200 t out of the audit.")
    tab.click("Remove")
    expect rows(tab) == ["Fleet | 1 | Scope 1 | 101 t | To check | Spot check"]
  })
}

test "an assistant sees every line's status, and no way to change one" with test_tabs {
  play(() => {
    Firm { id, ann, bo, .. } = acme_audit()
    check_named(ann, id, "Kilns", 492)
    check_named(bo, id, "Power", 307)
    check_named(bo, id, "Fleet", 50)
    claim_named(ann, id, "Freight")
    tab = bo.open_tab("/audits/{id}/lines")
    expect rows(tab) == [
      "Kilns | 2 | Scope 1 | 500 t | 492 t | 8 t | Overstated | ann",
      "Power | 5 | Scope 1 | 300 t | 307 t | 7 t | Understated | bo",
      "Freight | 4 | Scope 1 | 120 t | Claimed | ann",
      "Fleet | 1 | Scope 1 | 50 t | 50 t | 0 t | Agreed | bo",
      "Travel | 3 | Scope 1 | 30 t | Not needed",
      "Waste | 6 | Scope 1 | 10 t | Not needed",
    ]
    expect not tab.is_visible("Add a line") and not tab.is_visible("Edit Waste")
    expect tab.count(css("tbody input")) == 0
  })
}

test "a sheet is only imported once every row can be read, and never twice" with test_tabs {
  play(() => {
    Firm { id, lena, .. } = empty_audit()
    tab = lena.open_tab("/audits/{id}/lines")
    tab.click("Import")
    tab.type("Rows", "Gas\t1\t1,200\nPower\t2\t40.5")
    expect tab.has_text(css(".alert"), "Row 2: “40.5”") and tab.is_disabled("Add these lines")
    tab.type("Rows", "Oil,1,4\nGas,Scope,n/a\nCoal,1,7")
    expect tab.has_text(css(".alert"), "Row 2: “Scope”") and tab.is_disabled("Add these lines")
    tab.type("Rows", "Gas\t1\t1,200\nPower\t2\t40")
    expect tab.is_visible("Found 2 lines, with 1,240 t in all.")
    tab.click("Add these lines")

    tab.click("Import")
    tab.add_file("report.csv", "text/csv", "Source,Scope,Tonnes\nGas,1,1200\n")
    tab.type(css("input[type=file]"), "report.csv")
    expect tab.is_visible(
      "The first row, “Source, Scope, Tonnes”, is read as headings, and won't be added."
    )
    tab.click("Add these lines")
    expect tab.is_visible("Scope 1 already has a line called “Gas”.")
    tab.click("Cancel")
    expect tab.is_visible("2 lines, 1,240 t reported")
  })
}
