import calls
import test_tabs { css }
import server/scenarios
import ./firm { Firm, empty_audit }
import ./main { play }
import ./team

with scenarios

test "the history is newest first, and keeps the names that people had" with test_tabs {
  play(() => {
    Firm { id, lena, ann, .. } = empty_audit()
    _ = lena.send(Server.account.rename(calls.Edit.of("lena", "someone else")))
    expect ann.open_tab("/audits/{id}/history").texts(css(".deed"))
      == ["lena added ann, bo to the team", "lena started the audit, with an allowance of 100 t"]
  })
}

test "the second page starts where the first one ends" with test_tabs {
  play(() => {
    Firm { id, lena, ann_id, .. } = empty_audit()
    for _ in 0..25 {
      lena.send(Server.team.remove(id, ann_id))
      lena.send(Server.team.add(id, [ann_id]))
    }

    tab = lena.open_tab("/audits/{id}/history")
    expect tab.texts(css(".deed"))[49] == "lena took ann off the team"
    tab.click("Older")
    expect tab.texts(css(".deed"))
      == ["lena added ann, bo to the team", "lena started the audit, with an allowance of 100 t"]
  })
}
