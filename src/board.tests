// What the work list's screen shows, against answers that were worked out by hand.
import test_tabs { BrowserTab, css }
import server/scenarios { wait }
import ./firm {
  Firm, acme_audit, audit_with, check_named, claim_named, complete_audit, details, empty_audit,
  rows, set_allowance,
}
import ./main { play }

with scenarios

fn standing(tab: BrowserTab) -> List<Text> { tab.texts(css(".standing h2, .standing dd")) }

test "the list and the sum follow the team's work" with test_tabs {
  play(() => {
    Firm { id, lena, ann, .. } = acme_audit()
    tab = lena.open_tab("/audits/{id}")
    expect standing(tab)
      == ["3 more lines to check", "0 t", "1,010 t", "1,010 t", "910 t too much", "100 t"]
    expect rows(tab) == [
      "Kilns | Scope 1 | 500 t | Claim",
      "Power | Scope 1 | 300 t | Claim",
      "Freight | Scope 1 | 120 t | Claim",
    ]
    expect tab.is_visible("3 other lines can stay unchecked, with 90 t in all.")

    tab.click("Claim the largest")
    check_named(ann, id, "Power", 325)
    wait(2s)
    expect standing(tab)
      == ["2 more lines to check", "25 t", "710 t", "735 t", "635 t too much", "100 t"]
    expect tab.is_visible("With the claimed line, that will be enough, unless more errors turn up.")
    expect rows(tab) == ["Freight | Scope 1 | 120 t | Claim", "Fleet | Scope 1 | 50 t | Claim"]
    expect tab.is_visible("2 other lines can stay unchecked, with 40 t in all.")
  })
}

test "claiming every listed line doesn't complete the work" with test_tabs {
  play(() => {
    Firm { id, ann, .. } = acme_audit()
    for name in ["Kilns", "Power", "Freight"] { claim_named(ann, id, name) }
    tab = ann.open_tab("/audits/{id}")
    expect standing(tab)
      == ["Waiting for results", "0 t", "1,010 t", "1,010 t", "910 t too much", "100 t"]
    expect tab.is_visible("The 3 claimed lines will be enough, unless more errors turn up.")
    expect tab.is_visible("There's nothing to claim.") and not tab.is_visible("Claim the largest")
  })
}

test "an exact fit is complete" with test_tabs {
  play(() => {
    Firm { id, bo, .. } = complete_audit()
    tab = bo.open_tab("/audits/{id}")
    expect standing(tab)
      == ["Enough has been checked", "10 t", "90 t", "100 t", "0 t to spare", "100 t"]
    expect rows(tab)
      == ["Fleet | Scope 1 | 50 t", "Travel | Scope 1 | 30 t", "Waste | Scope 1 | 10 t"]
  })
}

test "the lead sees when checking can't be enough, though the errors would net to 0"
    with test_tabs {
  play(() => {
    Firm { id, lena, ann, .. } = acme_audit()
    check_named(ann, id, "Kilns", 440)
    check_named(ann, id, "Power", 360)
    tab = lena.open_tab("/audits/{id}")
    expect standing(tab) == [
      "Checking alone can't finish this audit",
      "120 t",
      "210 t",
      "330 t",
      "230 t too much",
      "100 t",
    ]
    expect tab.has_text(css(".standing"), "The errors by themselves are 20 t over the allowance.")
    expect rows(tab).size == 4
  })
}

test "someone who is beaten to a line is told who has it" with test_tabs {
  play(() => {
    Firm { id, ann, bo, .. } = acme_audit()
    tab = bo.open_tab("/audits/{id}")
    tab.set_network(:late_request(2s))
    tab.click("Claim Kilns")
    claim_named(ann, id, "Kilns")
    wait(5s)
    expect tab.is_visible("ann has already claimed “Kilns”.")
  })
}

test "an audit with no lines says what to do first" with test_tabs {
  play(() => {
    Firm { id, lena, ann, .. } = empty_audit()
    expect not ann.open_tab("/audits/{id}").is_visible("Enter the lines")
    tab = lena.open_tab("/audits/{id}")
    expect standing(tab) == ["No lines yet"]
    tab.click("Enter the lines")
    expect tab.is_visible("Add a line")
  })
}

fn styles(tab: BrowserTab, selectors: [Text]) -> List<Text> {
  selectors.map(selector => tab.attribute(css(selector), "style") else "")
}

test "the drawings are to scale" with test_tabs {
  play(() => {
    Firm { id, lena, ann, .. } = acme_audit()
    set_allowance(lena, id, 200)
    check_named(ann, id, "Kilns", 450)
    claim_named(ann, id, "Power")
    tab = lena.open_tab("/audits/{id}")
    expect tab.texts(css(".spending dd")) == ["50 t", "90 t", "60 t"]
    expect styles(tab, [".bar .is-error", ".bar .is-left_out"]) == ["width: 25%;", "width: 45%;"]

    statuses = ["agreed", "claimed", "to_check", "left_out", "left_out", "left_out"]
    columns = List.filled_by(6, i => ".line-columns div:nth-child({i + 1}) .is-{statuses[i]}")
    expect styles(tab, columns) == [100, 60, 24, 10, 6, 2].map(height => "height: {height}%;")
    expect styles(tab, [".line-columns .is-error"]) == ["height: 10%;"]

    set_allowance(lena, id, 40)
    wait(2s)
    expect tab.texts(css(".spending .danger")) == ["Over the allowance", "10 t"]
    expect styles(tab, [".bar .is-error", ".bar i"]) == ["width: 100%;", "left: 80%;"]
  })
}

test "the chart has a column for each line, up to the 48 largest" with test_tabs {
  (count, heading) = each((48, "The report, largest first"), (49, "The 48 largest lines"))
  play(() => {
    Firm { id, lena, .. } = audit_with(List.filled_by(count, i => details("Site {i}", 10)))
    tab = lena.open_tab("/audits/{id}")
    expect tab.is_visible(heading) and tab.count(css(".line-columns > div")) == 48
  })
}
