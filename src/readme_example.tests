// The example in README.md, step by step. Keep the two in line.
import test_tabs { BrowserTab, css, open_tab }
import server/scenarios
import ./account { sign_in_by_form }
import ./firm { listed_names }
import ./main { play }

with scenarios, test_tabs

// The errors remaining, the unchecked tonnes and the tonnes in doubt.
fn sum(tab: BrowserTab) -> List<Text> { tab.texts(css(".sum dt + dd"))[..3] }

fn check_largest(tab: BrowserTab, name: Str, supported: Str) {
  tab.click("Claim the largest")
  expect tab.texts(css(".my-line h3")) == [Text(name)]
  tab.type("Supported tonnes", supported)
  tab.click("Save result")
}

test "an admin alone takes an audit from a new server to its sign-off" {
  play(() => {
    tab = open_tab("/")
    sign_in_by_form(tab, "admin", "a-password")
    tab.click("New audit")
    tab.type("Company", "Acme")
    tab.type("Reporting period", "2026")
    tab.type("Allowance in tonnes", "100")
    tab.click("Start audit")

    tab.click("Enter the lines")
    tab.click("Import")
    tab.type("Rows", "Gas,1,900\nFleet,1,500\nFreight,1,300\nWaste,1,40\nTravel,1,30")
    tab.click("Add these lines")
    tab.click("Work list")
    expect listed_names(tab) == ["Gas", "Fleet", "Freight"]

    check_largest(tab, "Gas", "880")
    check_largest(tab, "Fleet", "515")
    expect sum(tab) == ["35 t", "370 t", "405 t"] and listed_names(tab) == ["Freight", "Waste"]

    check_largest(tab, "Freight", "300")
    check_largest(tab, "Waste", "40")
    expect sum(tab) == ["35 t", "30 t", "65 t"] and tab.is_visible("Enough has been checked")

    tab.click("Sign off")
    tab.click("Sign")
    expect tab.is_visible("Signed off")
    tab.click("All lines")
    expect tab.is_visible("Download")
  })
}
