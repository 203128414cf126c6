import test_tabs { css }
import server/scenarios { kill, start, wait }
import ./firm {
  Firm, acme_audit, check_named, claim_named, held, line_named, listed, newest_entry, rows,
  set_allowance,
}
import ./main { play }

with scenarios

test "errors lengthen the list, a correction shortens it, and a claim outlasts both" {
  play(() => {
    Firm { id, ann, bo, .. } = acme_audit()
    check_named(ann, id, "Kilns", 490)
    expect listed(ann, id) == ["Power", "Freight"]

    // If this canceled the first error, the list would be just Freight.
    check_named(ann, id, "Power", 310)
    expect listed(ann, id) == ["Freight", "Fleet"]

    claim_named(bo, id, "Fleet")
    expect not line_named(bo, id, "Fleet").is_spare
    correction = Edit.of(Finding { supported: 310 }, Finding { supported: 300, note: "Misread." })
    _ = ann.send(Server.results.correct(id, 5, correction))
    expect held(bo, id) == ["Fleet"] and line_named(bo, id, "Fleet").is_spare
  })
}

test "only its holder enters a line's result, and only once" {
  play(() => {
    Firm { id, lena, ann, bo, .. } = acme_audit()
    claim_named(ann, id, "Kilns")
    hold_id = line_named(ann, id, "Kilns").hold_id
    entering = Server.results.enter(id, 2, hold_id, Finding { supported: 500 })
    for other in [copy lena, copy bo] {
      expect other.send(entering) fails e and e.kind is :forbidden
    }

    ann.send(entering)
    expect ann.send(entering) fails e and e.message.contains("has ended")
    expect lena.send(Server.claiming.release(id, 2, hold_id)) fails e
      and e.message.contains("has ended")
    expect claim_named(bo, id, "Kilns") fails e and e.message == "“Kilns” has already been checked."
  })
}

test "a correction needs a reason, the right person and an up-to-date screen" {
  play(() => {
    Firm { id, lena, ann, bo, .. } = acme_audit()
    check_named(ann, id, "Kilns", 50)
    first = Finding { supported: 50 }
    unexplained = Server.results.correct(id, 2, Edit.of(first, Finding { supported: 500 }))
    expect ann.send(unexplained) fails e and e.message.contains("why the result has changed")

    correction = Edit.of(first, Finding { supported: 500, note: "A zero was missing." })
    expect bo.send(Server.results.correct(id, 2, correction)) fails e and e.kind is :forbidden
    expect lena.send(Server.results.correct(id, 5, correction)) fails e
      and e.message == "“Power” hasn't been checked yet."
    _ = lena.send(Server.results.correct(id, 2, correction))
    expect line_named(ann, id, "Kilns").person == "lena"
    expect newest_entry(ann, id).deed == "corrected “Kilns” (Scope 1) from 50 t to 500 t"

    late = Server.results.correct(id, 2, Edit.of(first, Finding { supported: 5, note: "Late." }))
    expect lena.send(late) fails e and e.code == "changed_elsewhere"
  })
}

test "the note that a result already had isn't a reason to correct it" {
  play(() => {
    Firm { id, ann, .. } = acme_audit()
    check_named(ann, id, "Kilns", 50, note: "Invoices.")
    first = Finding { supported: 50, note: "Invoices." }
    for note in ["Invoices.", "Invoices. ", " ", "", "Invoices.\u{a0}", "\u{ad}"] {
      wiping_out = Edit.of(first, Finding { supported: 500, note })
      expect ann.send(Server.results.correct(id, 2, wiping_out)) fails e
        and e.message == "Say in the note why the result has changed."
    }
  })
}

test "a result is saved once, even if the server crashes or its disk fails" {
  set_time_limit(2m)
  play(() => {
    Firm { id, ann, .. } = acme_audit()
    claim_named(ann, id, "Kilns")
    entering =
      Server.results.enter(id, 2, line_named(ann, id, "Kilns").hold_id, Finding { supported: 480 })
    same_call = ann.with_header("idempotency-key", "kilns")
    _ = simulate(() => same_call.post_call(entering))
    same_call.send(entering)
    expect listed(ann, id) == ["Power", "Freight", "Fleet"]
    expect ann.send(Server.history.list(id, none)).entries
        .count(it => it.deed.starts_with("checked"))
      == 1
  })
}

// ## Through the page

test "an assistant sees what an amount will cost, and it's saved once on a bad network"
    with test_tabs {
  play(() => {
    Firm { id, ann, .. } = acme_audit()
    tab = ann.open_tab("/audits/{id}")
    tab.click("Claim Power")
    expect tab.texts(css(".my-line h3, .my-line strong")) == ["Power", "300 t"]
    tab.click("Save result")
    expect tab.count(css(".field-error")) == 1 and held(ann, id) == ["Power"]

    tab.type("Supported tonnes", "300")
    expect tab.is_visible("That agrees with the report.")
    tab.type("Supported tonnes", "280")
    expect tab.is_visible("The report overstates this by 20 t, which comes out of the allowance.")
    tab.type("Supported tonnes", "315")
    expect tab.is_visible("The report understates this by 15 t, which comes out of the allowance.")

    tab.set_network(each(:ok, :lost_request(1), :lost_reply(1), :repeat(5s)))
    tab.click("Save result")
    wait(45s)
    expect line_named(ann, id, "Power").supported == 315
    expect not tab.is_visible("Your lines") and not tab.screen().contains("has ended")
  })
}

test "a line and its typing stay through a shrinking list and a restart" with test_tabs {
  play(() => {
    Firm { id, lena, ann, .. } = acme_audit()
    tab = ann.open_tab("/audits/{id}")
    tab.click("Claim Freight")
    tab.type("Supported tonnes", "118")
    set_allowance(lena, id, 209)
    wait(2s)
    expect not tab.has_text(css(".my-line"), "no longer needs")
    set_allowance(lena, id, 210)
    kill()
    start([])
    wait(1m)
    expect tab.has_text(css(".my-line"), "The list no longer needs this line. It's still yours")
    tab.click("Save result")
    expect line_named(ann, id, "Freight").error == 2
  })
}

test "an assistant whose line was taken back is told that their result wasn't saved"
    with test_tabs {
  play(() => {
    Firm { id, lena, ann, bo, .. } = acme_audit()
    claim_named(ann, id, "Kilns")
    (tab, leads_tab) = (ann.open_tab("/audits/{id}"), lena.open_tab("/audits/{id}"))
    expect leads_tab.is_visible("500 t · ann") and not leads_tab.is_visible("Your lines")
    expect not bo.open_tab("/audits/{id}").is_visible("Take back Kilns")

    tab.type("Supported tonnes", "450")
    tab.set_network(:late_request(5s))
    tab.click("Save result")
    leads_tab.click("Take back Kilns")
    leads_tab.click("Take it back")
    wait(8s)
    expect tab.screen().contains("That claim on “Kilns” has ended, so nothing was saved.")
    expect line_named(ann, id, "Kilns").status is :to_check
  })
}

test "an assistant hands a line back" with test_tabs {
  play(() => {
    Firm { id, ann, .. } = acme_audit()
    claim_named(ann, id, "Kilns")
    ann.open_tab("/audits/{id}").click("Hand back")
    expect listed(ann, id) == ["Kilns", "Power", "Freight"]
  })
}

test "results are listed by the size of their error, and their authors can correct them"
    with test_tabs {
  play(() => {
    Firm { id, ann, bo, .. } = acme_audit()
    check_named(ann, id, "Kilns", 492)
    check_named(bo, id, "Power", 330)
    claim_named(bo, id, "Freight")
    tab = bo.open_tab("/audits/{id}")
    tab.click("Results")
    totals = css(".stats dt + dd")
    expect tab.texts(totals) == ["800 t", "8 t", "30 t", "38 t"] and tab.is_visible("2 of 6 lines")
    expect rows(tab) == [
      "Power Line 5 · Scope 1 | 300 t | 330 t | 30 t | Understated | bo",
      "Kilns Line 2 · Scope 1 | 500 t | 492 t | 8 t | Overstated | ann",
    ]

    expect not tab.is_visible("Correct Kilns")
    tab.click("Correct Power")
    tab.type("Supported tonnes", "303")
    tab.click("Save correction")
    expect tab.texts(css(".field-error")) == ["Say in the note why the result has changed."]
    tab.type("Note, saying why it has changed", "Two digits were swapped.")
    tab.click("Save correction")
    expect tab.texts(totals) == ["800 t", "8 t", "3 t", "11 t"]
    expect tab.is_visible("Two digits were swapped.")
  })
}
