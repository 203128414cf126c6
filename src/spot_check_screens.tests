// What the team sees of a spot check, and how a lead asks for one and withdraws it.
import calls { Edit }
import test_tabs { BrowserTab, css }
import server/scenarios { wait }
import ./account
import ./firm {
  Firm, audit_with, check_named, claim_named, details, line_named, listed_names, release_named,
  rows, sign,
}
import ./history
import ./main { play }
import ./spot_checks {
  agreed_audit, ask_for, fleet, leaks, leaky_audit, suspicion, travel, waste, withdrawing,
}

with scenarios, test_tabs

const label = "Spot check Half of last year's"

fn labels(tab: BrowserTab) -> List<Text> { tab.texts(css(".spot-check")) }

test "a lead asks on All lines, and the label follows the line until its result is in" {
  play(() => {
    Firm { id, lena, ann, bo, .. } = leaky_audit()
    tab = lena.open_tab("/audits/{id}/lines")
    tab.click("Spot check Travel")
    tab.type("Reason", suspicion)
    tab.click("Ask for a spot check")
    expect labels(tab) == [label] and not tab.is_visible(css("dialog"))

    (anns, bos) = (ann.open_tab("/audits/{id}"), bo.open_tab("/audits/{id}"))
    expect anns.is_visible("3 more lines to check") and anns.texts(css(".plus dd")) == ["1,470 t"]
    expect listed_names(anns) == ["Gas", "Fleet", "Travel"] and rows(anns)[2].contains(label)
    expect ann.open_tab("/").is_visible("3 more lines to check")

    bos.click("Claim Travel")
    wait(2s)
    expect bos.texts(css(".my-line .spot-check")) == [label]
    expect anns.texts(css(".others .spot-check")) == [label] and labels(tab) == [label]
    expect [anns, bos].all(it => not it.screen().lower_ascii().contains("no longer need"))

    bos.click("Hand back")
    expect listed_names(bos) == ["Gas", "Fleet", "Travel"] and labels(bos) == [label]
    check_named(bo, id, "Travel", 30)
    wait(2s)
    expect [tab, anns, bos].all(it => labels(it) == [])
  })
}

test "a sign-off that was on the screen is refused once a spot check has been asked for" {
  play(() => {
    firm = agreed_audit()
    tab = firm.lena.open_tab("/audits/{firm.id}")
    tab.click("Sign off")
    ask_for(firm, leaks)
    is_quick = each(true, false)  // She may answer before the page has heard of it.
    if is_quick { tab.click("Sign") }
    wait(2s)
    expect tab.screen().contains(if is_quick { "has changed since" } else { "This page changed" })
    expect tab.is_visible("1 more line to check")
      and not tab.is_visible(css("button", text: "Sign off"))
    expect listed_names(tab) == ["Leaks"]

    tab.click("Claim the largest")
    expect tab.is_visible("Waiting for results") and labels(tab) == [label]
  })
}

test "a lead withdraws a spot check on All lines, and the history shows both reasons" {
  play(() => {
    firm = agreed_audit()
    ask_for(firm, travel)
    tab = firm.lena.open_tab("/audits/{firm.id}/lines")
    tab.click("Withdraw the spot check on Travel")
    tab.type("Reason", "They sold the jet.")
    tab.click("Withdraw it")
    expect labels(tab) == [] and not tab.is_visible(css("dialog"))
    tab.click("Work list")
    expect tab.is_visible("Enough has been checked")
    tab.click("History")
    expect tab.texts(css(".history p"))[..4] == [
      "lena withdrew the spot check on “Travel” (Scope 1)",
      "They sold the jet.",
      "lena asked for a spot check on “Travel” (Scope 1)",
      suspicion,
    ]
  })
}

// Ann has agreed Gas, and Bo holds Waste for a spot check that the list doesn't otherwise need.
fn held_spot_check() -> Firm {
  firm = audit_with([details("Gas", 900), details("Fleet", 50), details("Waste", 10)])
  check_named(firm.ann, firm.id, "Gas", 900)
  ask_for(firm, waste)
  claim_named(firm.bo, firm.id, "Waste")
  firm
}

test "a lead who withdraws a claimed spot check sees that the line stays, and isn't needed" {
  play(() => {
    Firm { id, lena, .. } = held_spot_check()
    tab = lena.open_tab("/audits/{id}")
    expect tab.texts(css(".others strong, .others small.warning")) == ["Waste"]
    tab.click("All lines")
    tab.click("Withdraw the spot check on Waste")
    expect tab.is_visible("The line stays with bo.")
    tab.type("Reason", "Explained.")
    tab.click("Withdraw it")
    tab.click("Work list")
    expect tab.is_visible("With the team")
    expect tab.texts(css(".others strong, .others small.warning")) == ["Waste", "No longer needed"]
  })
}

test "once that's signed off, the Team tab only keeps the name of someone who entered a result" {
  play(() => {
    firm = held_spot_check()
    Firm { id, lena, ann, bo, .. } = firm
    lena.send(withdrawing(firm, waste))
    release_named(lena, id, "Waste")
    sign(lena, id)
    _ = ann.send(Server.account.rename(Edit.of("ann", "Ann Whitlock")))
    _ = bo.send(Server.account.rename(Edit.of("bo", "Bo Lindqvist")))
    expect lena.open_tab("/audits/{id}/team").texts(css("main li strong"))
      == ["lena", "ann", "Bo Lindqvist"]
  })
}

test "neither asking nor withdrawing is saved with no reason that can be seen" {
  play(() => {
    firm = leaky_audit()
    ask_for(firm, travel)
    before = firm.lena.send(Server.history.list(firm.id, none))
    (opener, submit) = each(
      ("Spot check Leaks", "Ask for a spot check"),
      ("Withdraw the spot check on Travel", "Withdraw it"),
    )

    tab = firm.lena.open_tab("/audits/{firm.id}/lines")
    tab.click(opener)
    for reason in ["", "\u{200b}"] {
      tab.type("Reason", reason)
      tab.click(submit)
    }

    expect tab.is_visible("Give a reason, in up to 1,000 characters.")
    expect firm.lena.send(Server.history.list(firm.id, none)) == before
  })
}

test "a lead is offered just the spot checks that can be asked for or withdrawn" {
  play(() => {
    firm = leaky_audit()
    Firm { id, lena, ann, .. } = firm
    check_named(ann, id, "Gas", 900)
    for number in [travel, leaks] { ask_for(firm, number) }
    for name in ["Fleet", "Travel"] { claim_named(ann, id, name) }
    offered = css("tbody button.small")
    expect lena.open_tab("/audits/{id}/lines").texts(offered)
      == ["Spot check", "Withdraw", "Withdraw"]
    anns = ann.open_tab("/audits/{id}/lines")
    expect anns.count(offered) == 0 and labels(anns) == [label, label]
    anns.type(css("input[type=search]"), "last year")
    wait(1s)
    expect listed_names(anns) == ["Travel", "Leaks"]
  })
}

test "a dialog that's overtaken says why, and keeps the reason" {
  play(() => {
    firm = leaky_audit()
    Firm { id, lena, ann, .. } = firm
    tab = lena.open_tab("/audits/{id}/lines")
    tab.click("Spot check Gas")
    tab.type("Reason", "A new meter.")
    claim_named(ann, id, "Gas")
    wait(each(0s, 2s))
    tab.click("Ask for a spot check")
    expect tab.is_visible("“Gas” has already been claimed or checked.")
    expect tab.value("Reason") == "A new meter."
    tab.click("Cancel")

    ask_for(firm, fleet)
    wait(2s)
    tab.click("Withdraw the spot check on Fleet")
    tab.type("Reason", "Explained.")
    lena.send(withdrawing(firm, fleet))
    lena.send(Server.spot_checks.ask(id, fleet, "Ten vans are missing."))
    wait(each(0s, 2s))
    tab.click("Withdraw it")
    expect tab.has_text(css("dialog"), "has changed since") and tab.value("Reason") == "Explained."
    expect tab.has_text(css("dialog"), "Ten vans are missing.")
    tab.click("Withdraw it")
    expect line_named(ann, id, "Fleet").spot_check is none
  })
}

test "the forecasts count a spot check" {
  play(() => {
    firm = leaky_audit()
    check_named(firm.ann, firm.id, "Gas", 750)
    ask_for(firm, leaks)
    tab = firm.lena.open_tab("/audits/{firm.id}")
    expect tab.is_visible("Checking alone can't finish this audit")
    expect tab.is_visible("If the company corrected every error, 2 lines would be listed.")
    expect listed_names(tab) == ["Fleet", "Waste", "Travel", "Leaks"]

    tab.click("Change allowance")
    tab.type("Allowance in tonnes", "1470")
    expect tab.has_text(css("output"), "The list would have 1 line to claim.")
  })
}
