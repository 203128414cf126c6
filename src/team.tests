import test_tabs { css }
import server/scenarios { becomes_true }
import ./account { joined, signed_in }
import ./firm { Firm, empty_audit }
import ./main { play }
import ./people { invited }

with scenarios

test "someone sees an audit for just as long as they're on its team" with test_tabs {
  play(() => {
    Firm { id, lena, .. } = empty_audit()
    (cy, tab) = (joined("cy").open_tab("/"), lena.open_tab("/audits/{id}/team"))
    tab.type("People to add", "cy")
    tab.click("cy (cy@example.com)")
    tab.click("Add to the team")
    expect tab.texts(css(".list strong")) == ["lena", "ann", "bo", "cy"]
    expect becomes_true(5s, () => cy.is_visible("Acme"))

    cy.visit("/audits/{id}/team")
    expect not cy.is_visible("Add people") and not cy.is_visible("Remove ann")
    tab.click("Remove cy")
    expect becomes_true(
      5s,
      () => cy.is_visible("That audit doesn't exist, or you aren't on its team."),
    )
    expect not cy.screen().contains("Acme")
  })
}

test "only an audit's own leads and the admins choose its team" {
  play(() => {
    Firm { id, bo, ann_id, .. } = empty_audit()
    (mal, mal_id) = invited("mal", :lead)
    for call in [Server.team.add(id, [mal_id]), Server.team.remove(id, ann_id)] {
      expect bo.send(call) fails e and e.message == "Only a lead auditor can do that."
      expect mal.send(call) fails e and e.kind is :not_found
    }

    signed_in("admin").send(Server.team.add(id, [mal_id, mal_id, ann_id]))
    expect mal.send(Server.team.list(id)).map(it => it.name) == ["lena", "ann", "bo", "mal"]
    expect mal.send(Server.team.remove(id, mal_id)) fails e and e.message.contains("another lead")
    expect mal.send(Server.team.add(id, ["nobody"])) fails e and e.kind is :not_found
  })
}
