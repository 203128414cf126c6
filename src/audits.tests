import test_tabs { css }
import server/scenarios { anonymous }
import ./account { joined, signed_in }
import ./firm { Firm, acme_audit, check_named, claim_named, set_allowance }
import ./main { play }
import ./people { invited }

with scenarios

test "a lead starts an audit, whose allowance is in whole tonnes" with test_tabs {
  play(() => {
    tab = invited("lena", :lead).0.open_tab("/")
    tab.click("New audit")
    tab.type("Company", "Acme")
    tab.type("Reporting period", "2026")
    for mistake in ["-1", "2.5"] {
      tab.type("Allowance in tonnes", mistake)
      tab.click("Start audit")
      expect tab.count(css(".field-error")) == 1
    }

    tab.type("Allowance in tonnes", "1500")
    tab.click("Start audit")
    expect tab.is_visible("Acme") and tab.is_visible("2026 · 1,500 t allowed")
  })
}

test "someone who has only joined can't start an audit, and sees none" with test_tabs {
  play(() => {
    starting = Server.audits.start(Subject { company: "Acme", period: "2026" }, 100)
    _ = invited("lena", :lead).0.send(starting)
    mal = joined("mal")
    tab = mal.open_tab("/")
    expect not tab.is_visible("New audit") and not tab.is_visible("Acme")
    expect mal.send(starting) fails e and e.kind is :forbidden
    expect anonymous().send(Server.audits.list()) fails e and e.kind is :signed_out
  })
}

test "an admin's first screen has every audit, and a lead's has their own, newest first" {
  play(() => {
    ((lena, _), (mal, _)) = (invited("lena", :lead), invited("mal", :lead))
    starting = Server.audits.start(Subject { company: "Acme", period: "2026" }, 100)
    (first, second, third) = (lena.send(starting), mal.send(starting), lena.send(starting))
    expect lena.send(Server.audits.list()).map(it => it.id) == [third, first]
    expect signed_in("admin").send(Server.audits.list()).map(it => it.id) == [third, second, first]
  })
}

test "a lead tries out allowances, saves one with a reason, and renames the audit" with test_tabs {
  play(() => {
    Firm { id, lena, ann, .. } = acme_audit()
    check_named(ann, id, "Kilns", 480)
    tab = lena.open_tab("/audits/{id}/history")
    tab.click("Change allowance")
    for (typed, forecast) in [
      ("19", "That's 1.9% of the report. The errors by themselves would exceed it."),
      ("530", "That's 52.5% of the report. The work would be complete."),
      ("230", "That's 22.8% of the report. The list would have 1 line to claim."),
    ] {
      tab.type("Allowance in tonnes", typed)
      expect tab.is_visible(forecast)
    }

    tab.click("Save")
    expect tab.is_visible("Give a reason, in up to 1,000 characters.")
    tab.type("Reason", "Agreed by letter.")
    tab.click("Save")
    tab.click("Rename")
    tab.type("Reporting period", "2027")
    tab.click("Save")
    expect tab.is_visible("2027 · 230 t allowed") and tab.is_visible("Agreed by letter.")
    expect tab.texts(css(".deed"))[..5] == [
      "lena renamed the audit from “Acme, 2026” to “Acme, 2027”",
      "lena changed the allowance from 100 t to 230 t",
      "ann checked “Kilns” (Scope 1), and can support 480 t against 500 t reported",
      "ann claimed “Kilns” (Scope 1)",
      "lena added 6 lines, of 1,010 t in all",
    ]
  })
}

test "neither an assistant nor a screen that's behind can change the allowance" with test_tabs {
  play(() => {
    Firm { id, lena, ann, .. } = acme_audit()
    expect not ann.open_tab("/audits/{id}").is_visible("Change allowance")
    expect set_allowance(ann, id, 900) fails e and e.kind is :forbidden
    set_allowance(lena, id, 50)
    late = Server.audits.set_allowance(id, Edit.of(100, 120), "Late.")
    expect lena.send(late) fails e and e.code == "changed_elsewhere"
  })
}

test "the first screen says where each audit stands, and the team's says who has done what"
    with test_tabs {
  play(() => {
    Firm { id, ann, bo, .. } = acme_audit()
    check_named(ann, id, "Kilns", 480)
    for name in ["Power", "Fleet"] { claim_named(bo, id, name) }
    claim_named(ann, id, "Freight")
    tab = bo.open_tab("/")
    expect tab.texts(css(".card strong, .card .badge, .card dd"))
      == ["Waiting for results", "You hold 2", "49%", "530 t", "100 t"]
    tab.click("Acme")
    tab.click("Team")
    expect tab.texts(css(".list small")) == [
      "Holds 0 lines, and has checked 0",
      "Holds 1 line, and has checked 1",
      "Holds 2 lines, and has checked 0",
    ]
  })
}
