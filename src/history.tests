import calls
import test_tabs { css }
import server/scenarios
import ../share/line_details { LineDetails }
import ./account
import ./firm {
  Firm, acme_audit, check_named, claim_named, complete_audit, details, empty_audit, release_named,
  set_allowance, sign,
}
import ./signing
import ./lines
import ./main { play }
import ./team

with scenarios

test "the history is newest first, and keeps the names that people had" with test_tabs {
  play(() => {
    Firm { id, lena, ann, .. } = empty_audit()
    _ = lena.send(Server.account.rename(calls.Edit.of("lena", "someone else")))
    expect ann.open_tab("/audits/{id}/history").texts(css(".deed")) == [
      "lena (now someone else) added ann, bo to the team",
      "lena (now someone else) started the audit, with an allowance of 100 t",
    ]
  })
}

test "an assistant can't leave the lead's name on what she did" with test_tabs {
  play(() => {
    Firm { id, lena, ann, .. } = acme_audit()
    expect ann.send(Server.account.rename(calls.Edit.of("ann", "lena"))) fails e
      and e.kind is :invalid

    // This one has a Cyrillic letter, so it isn't refused.
    look_alike: account.UserName = "l\u{435}na"
    _ = ann.send(Server.account.rename(calls.Edit.of("ann", look_alike)))
    claim_named(ann, id, "Kilns")
    _ = ann.send(Server.account.rename(calls.Edit.of(look_alike, "ann")))
    expect lena.open_tab("/audits/{id}/history").texts(css(".deed"))[..2] == [
      "{look_alike} (now ann) claimed “Kilns” (Scope 1)",
      "lena added 6 lines, of 1,010 t in all",
    ]
  })
}

test "the second page starts where the first one ends" with test_tabs {
  play(() => {
    Firm { id, lena, ann_id, .. } = empty_audit()
    for _ in 0..25 {
      lena.send(Server.team.remove(id, ann_id))
      lena.send(Server.team.add(id, [ann_id]))
    }

    tab = lena.open_tab("/audits/{id}/history")
    expect tab.texts(css(".deed"))[49] == "lena took ann off the team"
    tab.click("Older")
    expect tab.texts(css(".deed"))
      == ["lena added ann, bo to the team", "lena started the audit, with an allowance of 100 t"]
  })
}

test "a line's name can't turn the history's figures round" with test_tabs {
  play(() => {
    Firm { id, lena, .. } = acme_audit()
    lena.send(Server.lines.add(id, [details("Quarry\u{202e}", 901)]))
    check_named(lena, id, "Quarry\u{202e}", 850)
    expect lena.open_tab("/audits/{id}/history").texts(css(".deed"))[0]
      == "lena checked “Quarry” (Scope 1), and can support 850 t against 901 t reported"
  })
}

test "the history says what a line was, who lost a claim, and what was signed for" {
  play(() => {
    Firm { id, lena, ann, .. } = complete_audit()
    refuse = LineDetails { name: "Refuse", scope: :scope_3, reported: 15 }
    _ = lena.send(Server.lines.update(id, 6, calls.Edit.of(details("Waste", 10), refuse), none))
    for person in [copy ann, copy lena] {
      claim_named(ann, id, "Fleet")
      release_named(person, id, "Fleet")
    }

    set_allowance(lena, id, 110)
    sign(lena, id)
    lena.send(Server.signing.reopen(id, "A late invoice came."))
    expect ann.send(Server.history.list(id, none)).entries[..8].map(it => "{it.name} {it.deed}")
      == [
        "lena reopened the audit",
        "lena signed off, with 10 t of errors and 95 t unchecked",
        "lena changed the allowance from 100 t to 110 t",
        "lena took “Fleet” (Scope 1) back from ann",
        "ann claimed “Fleet” (Scope 1)",
        "ann handed back “Fleet” (Scope 1)",
        "ann claimed “Fleet” (Scope 1)",
        "lena changed “Waste” (Scope 1, 10 t) to “Refuse” (Scope 3, 15 t)",
      ]
  })
}
