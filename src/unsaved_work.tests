// What someone has entered and not yet saved outlasts a look at another screen.
import test_tabs { BrowserTab, css }
import server/scenarios { wait }
import ./account { joined, sign_in_by_form }
import ./firm { Firm, acme_audit, claim_named, line_named, release_named }
import ./main { play }
import ./team

with scenarios, test_tabs

test "a half-typed result is still there after a look at All lines" {
  play(() => {
    Firm { id, ann, .. } = acme_audit()
    tab = ann.open_tab("/audits/{id}")
    tab.click("Claim Kilns")
    tab.type("Supported tonnes", "450")
    tab.type("Evidence (optional)", "Twelve invoices.")
    tab.click("All lines")
    tab.click("Work list")
    expect tab.value("Supported tonnes") == "450"
    expect tab.value("Evidence (optional)") == "Twelve invoices."
  })
}

type Detour = by_tab | by_arrow_key | by_tab_and_back | by_link | by_reload

// Leaves one of an audit's screens, and comes back to it.
fn take_detour(tab: BrowserTab, detour: Detour, section: Str) {
  match detour {
    :by_tab => {
      tab.click("History")
      tab.click(section)
    }
    :by_arrow_key => {
      tab.press_in(section, "right")
      tab.press("left")
    }
    :by_tab_and_back => {
      tab.click("History")
      tab.back()
    }
    :by_link => {
      tab.click("People")
      tab.click("Audits")
      tab.click("Acme")
      tab.click(section)
    }
    :by_reload => tab.reload()
  }
}

// An audit's other forms are in dialogs, which cover the tabs and the links.

test "each held line keeps its own typing, however its screen is left" {
  play(() => {
    Firm { id, lena, .. } = acme_audit()
    for name in ["Kilns", "Power"] { claim_named(lena, id, name) }
    tab = lena.open_tab("/audits/{id}")
    for place in 1..=2 {
      tab.type(css(".my-line:nth-of-type({place}) input"), "{place}00")
      tab.type(css(".my-line:nth-of-type({place}) textarea"), "Invoice {place}")
    }

    take_detour(tab, each(Detour.all), "Work list")
    for place in reverse 1..3 { tab.click(css(".my-line:nth-of-type({place}) .primary")) }
    saved = ["Kilns", "Power"].map(name => line_named(lena, id, name))
    expect saved.filter_map(line => line.supported) == [100, 200]
    expect saved.map(line => Text(line.note)) == ["Invoice 1", "Invoice 2"]
    expect not tab.screen().contains("Invoice")
  })
}

test "the people who were picked for a team stay picked, however its screen is left" {
  play(() => {
    (Firm { id, lena, .. }, _) = (acme_audit(), joined("cy"))
    tab = lena.open_tab("/audits/{id}/team")
    tab.type("People to add", "cy")
    tab.click("cy (cy@example.com)")
    take_detour(tab, each(Detour.all), "Team")
    tab.click("Add to the team")
    expect lena.send(Server.team.list(id)).map(it => it.name) == ["lena", "ann", "bo", "cy"]
    expect tab.is_disabled("Add to the team")
  })
}

test "what was typed for a line can still be read once the line has gone" {
  play(() => {
    Firm { id, lena, ann, .. } = acme_audit()
    tab = ann.open_tab("/audits/{id}")
    tab.click("Claim Kilns")
    tab.type("Evidence (optional)", "Twelve invoices.")
    is_handed_back = each(true, false)
    if is_handed_back { tab.click("Hand back") } else { release_named(lena, id, "Kilns") }

    wait(3s)
    expect not tab.is_visible("Your lines") and tab.screen().contains("Twelve invoices.")
  })
}

test "signing out erases an unsaved result" {
  play(() => {
    Firm { id, ann, .. } = acme_audit()
    tab = ann.open_tab("/audits/{id}")
    tab.click("Claim Kilns")
    tab.type("Evidence (optional)", "Twelve invoices.")
    tab.click("Account menu")
    tab.click("Sign out")
    sign_in_by_form(tab, "ann", "a-password")
    tab.click("Acme")
    expect tab.is_visible("Your lines") and not tab.screen().contains("Twelve invoices.")
  })
}
