// Tonnes that are removed or lowered once an audit's work has begun.
import calls { Edit }
import tasks
import test_tabs { css }
import server/scenarios { kill, start, wait }
import ../share/figures { Tonnes }
import ./firm {
  Firm, audit_with, check_named, claim_named, details, download, line_named, release_named, removal,
  seen_totals, side_totals, summary, ticked,
}
import ./lines { Reason }
import ./main { play }
import ./signing

with scenarios, test_tabs

const no_reason = "Work has begun, so say why these tonnes are taken out."

// The allowance is 100 t.
fn four_line_audit() -> Firm {
  audit_with([
    details("Gas", 900), details("Fleet", 500), details("Freight", 300), details("Waste", 40),
  ])
}

fn set_tonnes(firm: Firm, name: Str, reported: Tonnes, reason: Reason?) {
  line = line_named(firm.lena, firm.id, name)
  change = Edit.of(line.details, details(line.details.name, reported))
  _ = firm.lena.send(Server.lines.update(firm.id, line.number, change, reason))
}

fn taken_out(firm: Firm) -> Int { summary(firm).taken_out }

fn last_row(firm: Firm) -> Text {
  Text(download(firm.ann, firm.id).lines().last() else panic("no rows"))
}

test "nothing needs a reason until the first claim, which counts even if it's handed back" {
  play(() => {
    firm = four_line_audit()
    Firm { id, lena, ann, .. } = firm
    lena.send(removal(firm, ["Fleet"], none))
    set_tonnes(firm, "Freight", 30, none)
    expect side_totals(firm) == ["", "", ""]
      and last_row(firm) == "Taken out since work began (t),0"

    claim_named(ann, id, "Gas")
    release_named(ann, id, "Gas")
    expect lena.send(removal(firm, ["Waste"], none)) fails e and e.message == no_reason
    lena.send(removal(firm, ["Waste"], "Counted under Gas"))
    expect side_totals(firm) == List.filled(3, Text("Taken out since work began: 40 t"))
  })
}

test "a lead gives a reason to remove a line or lower one, and the history shows both" {
  play(() => {
    firm = four_line_audit()
    Firm { id, lena, ann, .. } = firm
    check_named(ann, id, "Gas", 880)
    tab = lena.open_tab("/audits/{id}/lines")
    tab.click("Select Fleet")
    tab.click("Remove selected")
    for reason in ["", "\u{200b}"] {
      tab.type("Reason", reason)
      tab.click("Remove")
      expect tab.is_visible("4 lines, 1,740 t reported") and taken_out(firm) == 0
    }

    expect tab.is_visible("Give a reason, in up to 1,000 characters.")
    tab.type("Reason", "Sold in January")
    tab.click("Remove")

    tab.click("Edit Freight")
    tab.type("Reported tonnes", "30")
    tab.click("Save")
    expect tab.is_visible(no_reason) and taken_out(firm) == 500
    tab.type("Reason", "Typing slip")
    tab.click("Save")
    expect taken_out(firm) == 770

    tab.click("History")
    expect tab.texts(css(".history p"))[..4] == [
      "lena changed “Freight” (Scope 1, 300 t) to “Freight” (Scope 1, 30 t)",
      "Typing slip",
      "lena removed “Fleet” (Scope 1, 500 t)",
      "Sold in January",
    ]
  })
}

test "raising, renaming or adding a line needs no reason, and gives nothing back" {
  play(() => {
    firm = four_line_audit()
    Firm { id, lena, ann, .. } = firm
    check_named(ann, id, "Gas", 880)
    set_tonnes(firm, "Freight", 30, "Typing slip")
    set_tonnes(firm, "Freight", 300, none)
    lena.send(Server.lines.add(id, [details("Quarry", 0)]))
    tab = lena.open_tab("/audits/{id}/lines")
    tab.click("Edit Waste")
    tab.type("Source of emissions", "Refuse")
    tab.type("Which scope", "scope_3")
    tab.click("Save")
    expect tab.is_visible("Refuse") and taken_out(firm) == 270
    expect lena.send(removal(firm, ["Quarry"], none)) fails e and e.message == no_reason

    lena.send(removal(firm, ["Fleet", "Freight"], "Another company's"))
    expect taken_out(firm) == 1_070
    expect ann.open_tab("/audits/{id}/history").texts(css(".history p"))[..3] == [
      "lena removed 2 lines, of 800 t in all",
      "“Fleet” (Scope 1, 500 t), “Freight” (Scope 1, 300 t)",
      "Another company's",
    ]
  })
}

test "a refused removal takes nothing out, and keeps its ticks and its reason" {
  play(() => {
    firm = four_line_audit()
    Firm { id, lena, ann, .. } = firm
    claim_named(ann, id, "Gas")
    tab = lena.open_tab("/audits/{id}/lines")
    for name in ["Freight", "Fleet"] { tab.click("Select {name}") }
    tab.click("Remove selected")
    tab.type("Reason", "Sold in January")
    claim_named(ann, id, "Fleet")
    tab.click("Remove")
    expect tab.is_visible("“Fleet” has been claimed or checked, so it can't be changed.")
    expect taken_out(firm) == 0
    expect ticked(tab) == ["Fleet", "Freight"] and tab.value("Reason") == "Sold in January"
  })
}

test "a form that was opened before the first claim asks for a reason after it" {
  play(() => {
    firm = four_line_audit()
    tab = firm.lena.open_tab("/audits/{firm.id}/lines")
    tab.click("Select Waste")
    tab.click("Remove selected")
    expect not tab.is_visible("Reason")
    claim_named(firm.ann, firm.id, "Gas")
    tab.click("Remove")
    wait(2s)
    expect tab.has_text(css("dialog"), no_reason)
    tab.type("Reason", "Counted under Gas")
    tab.click("Remove")
    expect taken_out(firm) == 40
  })
}

test "removals that cross are each counted once, and so is one that's sent twice" {
  play(() => {
    firm = four_line_audit()
    claim_named(firm.ann, firm.id, "Gas")
    removals = [["Fleet"], ["Fleet"], ["Waste"]].map(names => removal(firm, names, "Sold"))
    replies = simulate(only: [], () => tasks.map_index(3, i => firm.lena.post_call(removals[i])))
    expect replies.count(reply => reply.status() == 200) == 2 and taken_out(firm) == 540
    expect firm.lena.send(removal(firm, ["Freight", "Freight"], "Sold")) fails _
    expect taken_out(firm) == 540
  })
}

// Ann has found 20 t of errors, and Lena has taken out 770 t, which leaves 70 t unchecked.
fn cut_down_audit() -> Firm {
  firm = four_line_audit()
  check_named(firm.ann, firm.id, "Gas", 880)
  firm.lena.send(removal(firm, ["Fleet"], "Sold in January"))
  set_tonnes(firm, "Freight", 30, "Typing slip")
  firm
}

test "the sign-off and the download give the total, which outlasts a restart and a reopening" {
  play(() => {
    firm = cut_down_audit()
    tab = firm.lena.open_tab("/audits/{firm.id}")
    expect tab.is_visible("Enough has been checked")
    tab.click("Sign off")
    expect tab.is_visible(
      "You're accepting 20 t of errors and 70 t unchecked, within an allowance of 100 t. Since work began, 770 t has been taken out."
    )
    tab.click("Sign")
    tab.click("History")
    expect tab.texts(css(".deed"))[0]
      == "lena signed off, with 20 t of errors and 70 t unchecked, and 770 t taken out since work began"
    expect last_row(firm) == "Taken out since work began (t),770"

    kill()
    start([])
    firm.lena.send(Server.signing.reopen(firm.id, "A late invoice came."))
    expect side_totals(firm) == List.filled(3, Text("Taken out since work began: 770 t"))
  })
}

test "a sign-off is refused if only the total taken out has changed" {
  play(() => {
    firm = cut_down_audit()
    Firm { id, lena, .. } = firm
    (tab, seen) = (lena.open_tab("/audits/{id}"), seen_totals(lena, id))
    tab.click("Sign off")
    set_tonnes(firm, "Waste", 10, "Typing slip")
    set_tonnes(firm, "Waste", 40, none)
    expect seen_totals(lena, id).value.tally == seen.value.tally
    expect lena.send(Server.signing.sign_off(id, seen)) fails e and e.code == "changed_elsewhere"
    wait(each(0s, 2s))
    tab.click("Sign")
    expect tab.has_text(css("body"), "has changed since") and not tab.is_visible("Signed off")
  })
}

test "the total can still be seen and downloaded when every line has gone" {
  play(() => {
    firm = four_line_audit()
    Firm { id, lena, ann, .. } = firm
    claim_named(ann, id, "Gas")
    release_named(ann, id, "Gas")
    lena.send(removal(firm, ["Gas", "Fleet", "Freight", "Waste"], "The wrong year's report"))
    expect side_totals(firm) == List.filled(3, Text("Taken out since work began: 1,740 t"))
    expect ann.open_tab("/audits/{id}/lines").is_visible("Download")
  })
}
