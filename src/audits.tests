import test_tabs { css }
import server/scenarios { anonymous }
import ./account { joined }
import ./main { play }
import ./people { invited }

with scenarios

test "a lead starts an audit, whose allowance is in whole tonnes" with test_tabs {
  play(() => {
    tab = invited("lena", :lead).0.open_tab("/")
    tab.click("New audit")
    tab.type("Company", "Acme")
    tab.type("Reporting period", "2026")
    for mistake in ["-1", "2.5"] {
      tab.type("Allowance in tonnes", mistake)
      tab.click("Start audit")
      expect tab.count(css(".field-error")) == 1
    }

    tab.type("Allowance in tonnes", "1500")
    tab.click("Start audit")
    expect tab.is_visible("Acme") and tab.is_visible("2026 · 1,500 t allowed")
  })
}

test "someone who has only joined can't start an audit, and sees none" with test_tabs {
  play(() => {
    starting = Server.audits.start(Subject { company: "Acme", period: "2026" }, 100)
    _ = invited("lena", :lead).0.send(starting)
    mal = joined("mal")
    tab = mal.open_tab("/")
    expect not tab.is_visible("New audit") and not tab.is_visible("Acme")
    expect mal.send(starting) fails e and e.kind is :forbidden
    expect anonymous().send(Server.audits.list()) fails e and e.kind is :signed_out
  })
}
