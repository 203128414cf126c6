// What someone has entered and not yet saved outlasts a look at another screen.
import test_tabs
import server/scenarios
import ./firm { Firm, acme_audit }
import ./main { play }

with scenarios, test_tabs

test "a half-typed result is still there after a look at All lines" {
  play(() => {
    Firm { id, ann, .. } = acme_audit()
    tab = ann.open_tab("/audits/{id}")
    tab.click("Claim Kilns")
    tab.type("Supported tonnes", "450")
    tab.type("Evidence (optional)", "Twelve invoices.")
    tab.click("All lines")
    tab.click("Work list")
    expect tab.value("Supported tonnes") == "450"
    expect tab.value("Evidence (optional)") == "Twelve invoices."
  })
}
