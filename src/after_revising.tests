// What the team sees once a revised report has been saved.
import calls { Edit, Seen }
import test_tabs { css }
import server/scenarios { kill, start, wait }
import ../share/figures { Tally }
import ./firm { Firm, check_named, download, revise, rows, seen_totals, side_totals }
import ./main { play }
import ./revising { gas_corrected, report_with, six_changes, stuck_audit }
import ./results { Finding }
import ./signing { Totals }

with scenarios, test_tabs

test "the errors cleared and the figure first checked are shown once a report has changed them" {
  play(() => {
    firm = stuck_audit()
    tab = firm.bo.open_tab("/audits/{firm.id}/results")
    expect side_totals(firm) == ["", "", ""] and not tab.screen().contains("cleared")

    revise(firm, report_with([("Gas", "Gas,1,780")]))
    wait(2s)
    expect side_totals(firm) == List.filled(
      3,
      Text("Errors cleared by revisions: 40 t. Taken out since work began: 120 t"),
    )
    expect tab.texts(css(".stats dt, .stats dt + dd"))[6..]
      == ["Errors remaining", "110 t", "Errors cleared by revisions", "40 t"]
    for section in ["Results", "All lines"] {
      tab.click(section)
      expect tab.texts(css(".first-checked")) == ["First checked against 900 t"]
      expect rows(tab).any(row => row.starts_with("Gas") and row.contains("against 900 t"))
    }
  })
}

test "the sign-off and the download give both totals, which outlast a restart" {
  play(() => {
    firm = stuck_audit()
    Firm { id, lena, ann, .. } = firm
    revise(firm, six_changes)
    check_named(ann, id, "Freight", 250)
    tab = lena.open_tab("/audits/{id}")
    tab.click("Sign off")
    expect tab.is_visible(
      "You're accepting 0 t of errors and 80 t unchecked, within an allowance of 100 t. Revisions have cleared 150 t of errors. Since work began, 160 t has been taken out."
    )
    tab.click("Sign")

    kill()
    start([])
    expect ann.open_tab("/audits/{id}/history").texts(css(".deed"))[0]
      == "lena signed off, with 0 t of errors and 80 t unchecked, and 150 t of errors cleared by revisions, and 160 t taken out since work began"
    expect download(ann, id).lines()[1..] == [
      "1,Gas,Scope 1,820,820,0,agreed,ann,Twelve bills.,900",
      "2,Fleet,Scope 1,570,570,0,agreed,ann,,500",
      "3,Freight,Scope 1,250,250,0,agreed,ann,,250",
      "4,Waste,Scope 1,60,,,left out,,,",
      "6,Steam,Scope 2,20,,,left out,,,",
      ",",
      "Errors remaining (t),0",
      "Unchecked (t),80",
      "In doubt (t),80",
      "Allowance (t),100",
      "Errors cleared by revisions (t),150",
      "Taken out since work began (t),160",
    ]
  })
}

test "a sign-off is refused if the errors cleared have changed" {
  play(() => {
    firm = stuck_audit()
    Firm { id, lena, ann, .. } = firm
    revise(firm, six_changes)
    check_named(ann, id, "Freight", 250)
    (tab, seen) = (lena.open_tab("/audits/{id}"), seen_totals(lena, id))
    tab.click("Sign off")

    revise(firm, six_changes.replace("570", "580"))
    change = Edit.of(Finding { supported: 570 }, Finding { supported: 580, note: "A late bill." })
    _ = ann.send(Server.results.correct(id, 2, change))
    now = seen_totals(lena, id).value
    stale = Totals { ..now, tally: Tally { ..now.tally, cleared: seen.value.tally.cleared } }
    expect lena.send(Server.signing.sign_off(id, Seen.of(stale))) fails e
      and e.code == "changed_elsewhere"
    wait(each(0s, 2s))
    tab.click("Sign")
    expect tab.has_text(css("body"), "has changed since") and not tab.is_visible("Signed off")
  })
}

test "the history has a row for each difference, and folds a long list away" {
  play(() => {
    firm = stuck_audit()
    count = each(10, 11)
    sites = List.filled_by(count - 1, i => "Site {i},3,{i}").join("\n")
    revise(firm, "{gas_corrected}\n{sites}")
    tab = firm.bo.open_tab("/audits/{firm.id}/history")
    expect tab.texts(css(".history p"))[..2]
      == ["lena took in a revised report, with {count} differences", "Reissued in March."]
    if count == 11 {
      expect tab.count(css(".differences li")) == 0
      tab.click("Show the 11 differences")
    }

    shown = tab.texts(css(".differences li"))
    expect shown.size == count
    expect shown[..2] == ["“Gas” (Scope 1): from 900 t to 820 t", "“Site 0” (Scope 3): new, at 0 t"]
  })
}
