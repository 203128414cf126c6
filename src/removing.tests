// What a lead has ticked and typed outlasts a removal that's refused.
import calls { Edit }
import test_tabs { css }
import server/scenarios { wait }
import ./firm { Firm, acme_audit, claim_named, details, newest_entry, removal, ticked }
import ./lines
import ./main { play }
import ./board

with scenarios, test_tabs

test "the ticks stay when a line is claimed before its removal is confirmed" {
  play(() => {
    Firm { id, lena, ann, .. } = acme_audit()
    tab = lena.open_tab("/audits/{id}/lines")
    for name in ["Power", "Fleet"] { tab.click("Select {name}") }
    tab.click("Remove selected")
    claim_named(ann, id, "Power")
    tab.click("Remove")
    expect tab.is_visible("“Power” has been claimed or checked, so it can't be changed.")
    expect ticked(tab) == ["Power", "Fleet"]
  })
}

// What can happen to a ticked line, or to the network, before the lead confirms.
type Mishap = claimed | edited | removed | offline

test "whatever refuses a removal, the ticks and the reason stay, and it can be sent again" {
  play(() => {
    firm = acme_audit()
    Firm { id, lena, ann, .. } = firm
    claim_named(ann, id, "Kilns")
    tab = lena.open_tab("/audits/{id}/lines")
    for name in ["Power", "Fleet", "Waste"] { tab.click("Select {name}") }
    tab.click("Remove selected")
    tab.type("Reason", "Sold in January")

    (mishap, power) = (each(Mishap.all), details("Power", 300))
    match mishap {
      :claimed => claim_named(ann, id, "Power")
      :edited =>
        _ = lena.send(Server.lines.update(id, 5, Edit.of(power, details("Power", 400)), none))
      :removed => lena.send(removal(firm, ["Power"], "Sold."))
      :offline => tab.set_network(:offline)
    }

    wait(each(0s, 3s))  // The page may or may not have heard of it.
    tab.click("Remove")
    wait(1m)
    tab.set_network(:ok)
    wait(1m)
    kept: List<Text> = if mishap is :removed {
      ["Fleet", "Waste"]
    } else {
      ["Power", "Fleet", "Waste"]
    }

    expect ticked(tab) == kept and tab.value("Reason") == "Sold in January"

    tab.click("Cancel")
    if mishap is :claimed { tab.click("Select Power") }
    tab.click("Remove selected")
    tab.click("Remove")
    expect ticked(tab) == []
    expect lena.send(Server.board.lines(id)).size == if mishap is :claimed { 4 } else { 3 }
    expect newest_entry(lena, id).note == "Sold in January"

    tab.click("Select Travel")
    tab.click("Remove selected")
    expect tab.value("Reason") == ""
  })
}

test "a line that has changed since it was ticked isn't removed at the first press" {
  play(() => {
    Firm { id, lena, .. } = acme_audit()
    tab = lena.open_tab("/audits/{id}/lines")
    tab.click("Select Waste")
    raising = Edit.of(details("Waste", 10), details("Waste", 800))
    _ = lena.send(Server.lines.update(id, 6, raising, none))
    wait(3s)
    tab.click("Remove selected")
    tab.click("Remove")
    expect tab.has_text(css("dialog"), "has changed since") and ticked(tab) == ["Waste"]
    expect tab.is_visible("That takes 800 t out of the audit.")
    tab.click("Remove")
    expect tab.is_visible("5 lines, 1,000 t reported")
  })
}

test "a ticked line that a claim takes out of the filter doesn't block the others" {
  play(() => {
    Firm { id, lena, ann, .. } = acme_audit()
    claim_named(ann, id, "Kilns")
    tab = lena.open_tab("/audits/{id}/lines")
    tab.type(css("input[type=search]"), "to check")
    wait(1s)
    for name in ["Power", "Freight"] { tab.click("Select {name}") }
    tab.click("Remove selected")
    tab.type("Reason", "Sold in January")
    claim_named(ann, id, "Power")
    wait(3s)
    tab.click("Remove")
    expect ticked(tab) == ["Freight"] and lena.send(Server.board.lines(id)).size == 6
    tab.click("Remove")
    expect tab.is_visible("5 lines, 890 t reported")
  })
}
