// What a spot check does to an audit, and when it's refused.
import calls { Edit }
import tasks
import server/scenarios { kill, start }
import ../share/figures { Tally }
import ./account { signed_in }
import ./audits { Summary }
import ./board { ShownLine }
import ./claiming
import ./firm {
  Firm, audit_with, check_named, claim_named, details, download, everything, held, line_named,
  listed, refusal, release_named, removal, report_refusal, revise, seen_totals, sign, summary,
}
import ./history
import ./lines
import ./main { play }
import ./people { invited }
import ./results { Finding }
import ./signing

with scenarios

pub const gas = 1
pub const fleet = 2
pub const waste = 3
pub const travel = 4
pub const leaks = 5

pub const suspicion = "Half of last year's"

// The allowance is 100 t, so Gas and Fleet are listed.
pub fn leaky_audit() -> Firm {
  audit_with([
    details("Gas", 900), details("Fleet", 500), details("Waste", 40), details("Travel", 30),
    details("Leaks", 0),
  ])
}

// The same with Gas and Fleet agreed, so that the work is complete.
pub fn agreed_audit() -> Firm {
  firm = leaky_audit()
  check_named(firm.ann, firm.id, "Gas", 900)
  check_named(firm.ann, firm.id, "Fleet", 500)
  firm
}

pub fn ask_for(firm: Firm, number: Int) {
  firm.lena.send(Server.spot_checks.ask(firm.id, number, suspicion))
}

pub fn withdrawing(firm: Firm, number: Int) -> calls.ExportCall<()> {
  Server.spot_checks.withdraw(firm.id, number, Seen.of(Note(suspicion)), "They sold the jet.")
}

fn entries(firm: Firm) -> List<(Text, Text)> {
  firm.bo.send(Server.history.list(firm.id, none)).entries.map(it => (it.deed, it.note))
}

test "a spot check is listed, changes no total, and outlasts a restart and a claim" {
  play(() => {
    firm = leaky_audit()
    Firm { id, ann, bo, .. } = firm
    (before, earlier) = (summary(firm), entries(firm))
    ask_for(firm, travel)
    kill()
    start([])
    expect listed(ann, id) == ["Gas", "Fleet", "Travel"]
    expect summary(firm) == Summary { ..before, listed_count: 3 }
    expect before.tally.unchecked == 1_470
    expect line_named(ann, id, "Travel").spot_check == suspicion
    expect entries(firm)[0] == ("asked for a spot check on “Travel” (Scope 1)", suspicion)
    expect entries(firm)[1..] == earlier

    claim_named(bo, id, "Travel")
    line = line_named(bo, id, "Travel")
    expect line.spot_check == suspicion and not line.is_spare
    release_named(bo, id, "Travel")
    expect listed(ann, id) == ["Gas", "Fleet", "Travel"]
    expect line_named(ann, id, "Travel").spot_check == suspicion
  })
}

test "a spot check holds up the sign-off until its result, whose error counts like any other" {
  play(() => {
    firm = agreed_audit()
    Firm { id, lena, ann, .. } = firm
    seen = seen_totals(lena, id)
    ask_for(firm, leaks)
    expect summary(firm).tally == Tally { ..seen.value.tally, verdict: :more_to_check }
    expect sign(lena, id) fails e and e.message == "The work isn't complete yet."
    expect lena.send(Server.signing.sign_off(id, seen)) fails e and e.code == "changed_elsewhere"

    ann.send(Server.claiming.claim_largest(id))
    expect held(ann, id) == ["Leaks"] and summary(firm).tally.verdict is :more_to_check
    (hold_id, finding) = (line_named(ann, id, "Leaks").hold_id, Finding { supported: each(45, 0) })
    ann.send(Server.results.enter(id, leaks, hold_id, finding))
    expect line_named(ann, id, "Leaks").spot_check is none
    if finding.supported == 45 {
      expect summary(firm).tally.errors() == 45 and listed(ann, id) == ["Waste"]
    } else {
      sign(lena, id)
      expect entries(firm)[0].0 == "signed off, with 0 t of errors and 70 t unchecked"
    }
  })
}

test "a spot check is listed and counted when checking alone can't finish the audit" {
  play(() => {
    firm = leaky_audit()
    check_named(firm.ann, firm.id, "Gas", 750)
    ask_for(firm, leaks)
    expect listed(firm.ann, firm.id) == ["Fleet", "Waste", "Travel", "Leaks"]
    audit = summary(firm)
    expect audit.tally.verdict is :out_of_reach
    expect (audit.listed_count, audit.count_if_corrected) == (4, some(2))
  })
}

test "a spot check stays with its line through an edit, and the download only lists the line" {
  play(() => {
    firm = leaky_audit()
    Firm { id, lena, .. } = firm
    before = download(lena, id)
    ask_for(firm, travel)
    expect download(lena, id) == before.replace("30,,,left out", "30,,,to check")

    change = Edit.of(details("Travel", 30), details("Flights", 3))
    _ = lena.send(Server.lines.update(id, travel, change, none))
    expect listed(lena, id) == ["Gas", "Fleet", "Flights"]
    expect line_named(lena, id, "Flights").spot_check == suspicion
  })
}

test "only a lead on the team asks for a spot check, on a free line of an open audit" {
  play(() => {
    firm = agreed_audit()
    Firm { id, lena, ann, bo, .. } = firm
    (mal, _) = invited("mal", :lead)
    for number in [waste, travel] { ask_for(firm, number) }
    claim_named(bo, id, "Waste")

    before = everything(firm)
    asking = Server.spot_checks.ask(id, leaks, suspicion)
    expect ann.send(asking) fails e and e.kind is :forbidden
    expect mal.send(asking) fails e and e.kind is :not_found
    for (number, why) in [
      (waste, "“Waste” has already been claimed or checked."),
      (gas, "“Gas” has already been claimed or checked."),
      (travel, "“Travel” already has a spot check."),
      (6, "That line has been removed."),
    ] {
      expect ask_for(firm, number) fails e and e.message == why
    }

    expect everything(firm) == before
  })
}

test "a signed audit takes no spot check" {
  play(() => {
    firm = agreed_audit()
    sign(firm.lena, firm.id)
    before = everything(firm)
    expect ask_for(firm, leaks) fails e and e.message.contains("has been signed off")
    expect everything(firm) == before
  })
}

test "a withdrawn spot check leaves nothing but its two reasons in the history" {
  play(() => {
    firm = agreed_audit()
    (audit, shown, _) = everything(firm)
    ask_for(firm, travel)
    firm.lena.send(withdrawing(firm, travel))
    expect summary(firm) == audit and everything(firm).1 == shown
    expect audit.tally.verdict is :complete and listed(firm.ann, firm.id) == []
    expect claim_named(firm.ann, firm.id, "Travel") fails e
      and e.message.contains("isn't on the list")
    expect entries(firm)[..2] == [
      ("withdrew the spot check on “Travel” (Scope 1)", "They sold the jet."),
      ("asked for a spot check on “Travel” (Scope 1)", suspicion),
    ]
  })
}

test "a claimed line stays with its holder when its spot check is withdrawn" {
  play(() => {
    firm = leaky_audit()
    Firm { id, lena, ann, bo, .. } = firm
    check_named(ann, id, "Gas", each(900, 750))  // Even past the allowance, 0 t isn't needed.
    ask_for(firm, leaks)
    claim_named(bo, id, "Leaks")
    line = line_named(bo, id, "Leaks")
    lena.send(withdrawing(firm, leaks))
    expect line_named(bo, id, "Leaks") == ShownLine { ..line, spot_check: none, is_spare: true }
    bo.send(Server.results.enter(id, leaks, line.hold_id, Finding { supported: 5 }))
  })
}

test "only a lead on the team withdraws a spot check, and only the one that they saw standing" {
  play(() => {
    firm = leaky_audit()
    Firm { id, lena, ann, .. } = firm
    (mal, _) = invited("mal", :lead)
    for number in [gas, travel] { ask_for(firm, number) }
    check_named(ann, id, "Gas", 900)
    claim_named(ann, id, "Travel")
    lena.send(Server.spot_checks.ask(id, leaks, "The chillers were refilled."))

    before = everything(firm)
    expect ann.send(withdrawing(firm, travel)) fails e and e.kind is :forbidden
    expect mal.send(withdrawing(firm, travel)) fails e and e.kind is :not_found
    expect lena.send(withdrawing(firm, gas)) fails e and e.message == "“Gas” has no spot check."
    expect lena.send(withdrawing(firm, waste)) fails e and e.message == "“Waste” has no spot check."
    expect lena.send(withdrawing(firm, leaks)) fails e and e.code == "changed_elsewhere"
    expect everything(firm) == before
  })
}

test "of a sign-off and a spot check that cross, only one is saved" {
  play(() => {
    firm = agreed_audit()
    Firm { id, lena, .. } = firm
    admin = signed_in("admin")
    signing = Server.signing.sign_off(id, seen_totals(lena, id))
    asking = Server.spot_checks.ask(id, leaks, suspicion)
    replies = simulate(only: [], () => tasks.map_index(2, i => {
      if i == 0 { lena.post_call(signing) } else { admin.post_call(asking) }
    }))

    expect replies.count(reply => reply.status() == 200) == 1
    expect (summary(firm).signature is none)
      == (line_named(lena, id, "Leaks").spot_check is not none)
  })
}

test "a result is saved whether or not a withdrawal gets there first" {
  play(() => {
    firm = agreed_audit()
    Firm { id, lena, ann, .. } = firm
    ask_for(firm, leaks)
    claim_named(ann, id, "Leaks")
    hold_id = line_named(ann, id, "Leaks").hold_id
    entering = Server.results.enter(id, leaks, hold_id, Finding { supported: 45 })
    replies = simulate(only: [], () => tasks.map_index(2, i => {
      if i == 0 { lena.post_call(withdrawing(firm, leaks)) } else { ann.post_call(entering) }
    }))

    line = line_named(ann, id, "Leaks")
    expect line.error == 45 and line.spot_check is none
    expect entries(firm).any(((deed, _)) => deed.starts_with("withdrew"))
      == (replies[0].status() == 200)
  })
}

const not_removable =
  "A line can't be removed until its spot check is withdrawn, and there's one on"

test "a spot check keeps its line from being removed, and stays with it through a revised report" {
  play(() => {
    firm = leaky_audit()
    Firm { id, lena, .. } = firm
    ask_for(firm, fleet)
    expect listed(lena, id) == ["Gas", "Fleet"]

    (others, why) =
      ("Gas,1,900\nWaste,1,40\nTravel,1,30\nLeaks,1,0", "{not_removable} “Fleet” (Scope 1).")
    expect report_refusal(firm, others) == why
    expect refusal(firm, lena, removal(firm, ["Waste", "Fleet"], "Sold.")) == why

    revise(firm, "{others}\nFleet,1,5")
    expect summary(firm).taken_out == 0 and listed(lena, id) == ["Gas", "Fleet"]
    _ = lena.send(
      Server.lines.update(id, fleet, Edit.of(details("Fleet", 5), details("Vans", 5)), none)
    )
    expect listed(lena, id) == ["Gas", "Vans"]

    lena.send(withdrawing(firm, fleet))
    if each(true, false) {
      revise(firm, others)
    } else {
      lena.send(removal(firm, ["Vans"], "Sold."))
    }

    expect lena.send(Server.board.lines(id)).size == 4
  })
}

test "a refused removal names every spot check, and a refused report every claim too" {
  play(() => {
    firm = leaky_audit()
    for number in [travel, leaks] { ask_for(firm, number) }
    claim_named(firm.ann, firm.id, "Gas")
    why = "{not_removable} “Travel” (Scope 1), and “Leaks” (Scope 1)."
    expect firm.lena.send(removal(firm, ["Travel", "Leaks"], "Sold.")) fails e and e.message == why
    expect report_refusal(firm, "Fleet,1,500\nLeaks,2,0")
      == "A claimed line can't be changed or left out, and ann holds “Gas” (Scope 1). {why}"
  })
}

test "of a removal and a spot check that cross, only one is saved" {
  play(() => {
    firm = leaky_audit()
    (admin, removing) = (signed_in("admin"), removal(firm, ["Leaks"], "Sold."))
    asking = Server.spot_checks.ask(firm.id, leaks, suspicion)
    replies = simulate(only: [], () => tasks.map_index(2, i => {
      if i == 0 { firm.lena.post_call(removing) } else { admin.post_call(asking) }
    }))

    expect replies.count(reply => reply.status() == 200) == 1
    expect listed(firm.ann, firm.id).has("Leaks") == (replies[1].status() == 200)
  })
}
