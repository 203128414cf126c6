// What a lead has ticked outlasts a removal that's refused.
import calls { Edit, Seen }
import test_tabs { BrowserTab, css }
import server/scenarios { wait }
import ./firm { Firm, acme_audit, claim_named, details }
import ./lines { ChosenLine }
import ./main { play }

with scenarios, test_tabs

// The names of the lines that are ticked.
pub fn ticked(tab: BrowserTab) -> List<Text> {
  tab.texts(css("tbody tr:has(input:checked) strong"))
}

test "the ticks stay when a line is claimed before its removal is confirmed" {
  play(() => {
    Firm { id, lena, ann, .. } = acme_audit()
    tab = lena.open_tab("/audits/{id}/lines")
    for name in ["Power", "Fleet"] { tab.click("Select {name}") }
    tab.click("Remove selected")
    claim_named(ann, id, "Power")
    tab.click("Remove")
    expect tab.is_visible("“Power” has been claimed or checked, so it can't be changed.")
    expect ticked(tab) == ["Power", "Fleet"]
  })
}
