import calls { Edit }
import tasks
import test_tabs { css }
import server/scenarios { kill, start, wait }
import ./account { signed_in }
import ./audits { Subject }
import ./firm {
  Firm, acme_audit, audit_with, check_named, claim_named, complete_audit, details, download,
  line_named, release_named, rows, seen_totals, set_allowance, sign,
}
import ./main { play }
import ./results { Finding }
import ./board
import ./lines
import ./team

with scenarios

test "an audit isn't signed off until the work is complete and every line is back" {
  play(() => {
    Firm { id, lena, ann, .. } = acme_audit()
    check_named(ann, id, "Kilns", 500)
    check_named(ann, id, "Power", 300)
    claim_named(ann, id, "Freight")
    expect sign(lena, id) fails e and e.message == "The work isn't complete yet."

    set_allowance(lena, id, 210)
    expect sign(lena, id) fails e and e.message.contains("still holds a line")
    release_named(ann, id, "Freight")
    expect sign(ann, id) fails e and e.kind is :forbidden
    sign(lena, id)
  })
}

test "nothing changes in a signed audit until a lead reopens it" {
  play(() => {
    Firm { id, lena, ann, ann_id, .. } = complete_audit()
    sign(lena, id)
    frozen = "This audit has been signed off. A lead has to reopen it first."
    correcting = Server.results.correct(id, 2, worse_kilns())
    acme = Subject { company: "Acme", period: "2026" }
    renaming = Server.audits.rename(id, Edit.of(acme, Subject { ..acme, period: "2027" }))
    expect [lena, ann].all(
      person => person.send(Server.board.lines(id)).all(it => not it.may_change)
    )
    expect ann.send(correcting) fails e and e.message == frozen
    expect lena.send(renaming) fails e and e.message == frozen
    expect set_allowance(lena, id, 5) fails e and e.message == frozen
    expect lena.send(Server.lines.add(id, [details("Quarry", 9)])) fails e and e.message == frozen
    expect sign(lena, id) fails e and e.message == frozen
    expect lena.send(Server.team.remove(id, ann_id)) fails e and e.message == frozen

    reopening = Server.signing.reopen(id, "A late invoice came.")
    expect ann.send(reopening) fails e and e.kind is :forbidden
    lena.send(reopening)
    expect lena.send(reopening) fails e and e.message == "This audit is already open."
    _ = ann.send(correcting)
  })
}

test "of a sign-off and a correction that cross, only one is saved" {
  play(() => {
    Firm { id, lena, ann, .. } = complete_audit()
    signing = Server.signing.sign_off(id, seen_totals(lena, id))
    correcting = Server.results.correct(id, 2, worse_kilns())
    replies = simulate(only: [], () => tasks.map_index(2, i => {
      if i == 0 { lena.post_call(signing) } else { ann.post_call(correcting) }
    }))

    expect replies.count(reply => reply.status() == 200) == 1
    audit = lena.send(Server.audits.one(id))
    expect (audit.signature is not none) == (audit.tally.verdict is :complete)
  })
}

test "a reason that can't be seen isn't taken for a reopening" with test_tabs {
  play(() => {
    Firm { id, lena, .. } = complete_audit()
    sign(lena, id)
    tab = lena.open_tab("/audits/{id}")
    tab.click("Reopen")
    tab.type("Reason", "\u{200e}")
    tab.click("Reopen it")
    expect tab.is_visible("Give a reason, in up to 1,000 characters.")
  })
}

fn worse_kilns() -> Edit<Finding> {
  Edit.of(Finding { supported: 496 }, Finding { supported: 400, note: "Counted twice." })
}

test "a lead signs for the totals that they've seen, and can reopen the audit" with test_tabs {
  play(() => {
    Firm { id, lena, ann, .. } = complete_audit()
    (tab, anns_tab) = (lena.open_tab("/audits/{id}"), ann.open_tab("/audits/{id}"))
    expect not anns_tab.is_visible("Sign off")
    tab.click("Sign off")
    expect tab.is_visible(
      "You're accepting 10 t of errors and 90 t unchecked, within an allowance of 100 t."
    )

    seen = seen_totals(lena, id)
    closer = Edit.of(Finding { supported: 496 }, Finding { supported: 497, note: "Rounding." })
    _ = ann.send(Server.results.correct(id, 2, closer))
    expect lena.send(Server.signing.sign_off(id, seen)) fails e and e.code == "changed_elsewhere"
    wait(2s)
    tab.click("Sign")
    expect tab.has_text(css("body"), "has changed since") and not tab.is_visible("Signed off")

    tab.click("Sign off")
    tab.click("Sign")
    wait(2s)
    expect anns_tab.has_text(css(".standing"), "lena signed this audit off on Mar 1, 2027.")
    expect not anns_tab.is_visible("Reopen") and not tab.is_visible("Change allowance")

    tab.click("Reopen")
    tab.type("Reason", "A late invoice came.")
    tab.click("Reopen it")
    expect tab.is_visible("Enough has been checked")
  })
}

test "Sign off isn't offered while a line is held, and the page says why" with test_tabs {
  play(() => {
    Firm { id, lena, ann, .. } = acme_audit()
    claim_named(ann, id, "Kilns")
    set_allowance(lena, id, 2_000)
    tab = lena.open_tab("/audits/{id}")
    expect tab.has_text(css(".standing"), "finished or handed back the claimed line")
    expect not tab.is_visible("Sign off")
  })
}

// Lena becomes "Max Partner", and Ann and Bo swap names.
fn change_names(firm: Firm) {
  _ = firm.lena.send(Server.account.rename(Edit.of("lena", "Max Partner")))
  _ = firm.ann.send(Server.account.rename(Edit.of("ann", "for now")))
  _ = firm.bo.send(Server.account.rename(Edit.of("bo", "ann")))
  _ = firm.ann.send(Server.account.rename(Edit.of("for now", "bo")))
}

// Expects each screen to give Gas and Fleet to these names, and the lead to go by the first.
fn check_names(firm: Firm, lead: Str, gas: Str, fleet: Str) {
  tab = firm.bo.open_tab("/audits/{firm.id}/results")
  expect rows(tab) == [
    "Gas Line 1 · Scope 1 | 900 t | 900 t | 0 t | Agreed | {gas}",
    "Fleet Line 2 · Scope 1 | 500 t | 500 t | 0 t | Agreed | {fleet}",
  ]
  tab.click("All lines")
  expect rows(tab) == [
    "Gas | 1 | Scope 1 | 900 t | 900 t | 0 t | Agreed | {gas}",
    "Fleet | 2 | Scope 1 | 500 t | 500 t | 0 t | Agreed | {fleet}",
  ]
  tab.click("Team")
  expect tab.texts(css("main li strong")).join(", ") == "{lead}, {gas}, {fleet}"
}

test "a signed audit keeps its people's names until it's reopened" with test_tabs {
  play(() => {
    firm = audit_with([details("Gas", 900), details("Fleet", 500)])
    Firm { id, lena, ann, bo, .. } = firm
    check_named(ann, id, "Gas", 900)
    check_named(bo, id, "Fleet", 500)
    sign(lena, id)
    as_signed = download(lena, id)
    change_names(firm)
    if each(false, true) {
      kill()
      start([])
    }

    expect download(lena, id) == as_signed
    check_names(firm, "lena", "ann", "bo")
    tab = ann.open_tab("/audits/{id}")
    expect tab.has_text(css(".standing"), "lena signed this audit off")
    tab.click("History")
    expect tab.texts(css(".deed"))[0].starts_with("lena (now Max Partner) signed off")

    lena.send(Server.signing.reopen(id, "A late invoice came."))
    check_names(firm, "Max Partner", "bo", "ann")
    sign(lena, id)
    _ = lena.send(Server.account.rename(Edit.of("Max Partner", "lena")))
    _ = ann.send(Server.account.rename(Edit.of("bo", "Ann Whitlock")))
    check_names(firm, "Max Partner", "bo", "ann")
    expect ann.open_tab("/audits/{id}").has_text(css(".standing"), "Max Partner signed this audit")
  })
}

test "a signed audit keeps the names of people who aren't on its team" {
  play(() => {
    Firm { id, lena, ann, ann_id, .. } = complete_audit()
    admin = signed_in("admin")
    lena.send(Server.team.remove(id, ann_id))
    sign(admin, id)
    _ = ann.send(Server.account.rename(Edit.of("ann", "Ann Whitlock")))
    _ = admin.send(Server.account.rename(Edit.of("Admin", "Max Partner")))
    expect line_named(lena, id, "Kilns").person == "ann"
    expect lena.send(Server.audits.one(id)).signature?.name == "Admin"
  })
}
