import test_tabs
import server/scenarios { wait }
import ./firm { Firm, acme_audit, audit_with, check_named, claim_named, details, download }
import ./lines
import ./main { play }

test "the working paper has every line and the totals, and no note can run as a formula"
    with scenarios {
  play(() => {
    Firm { id, ann, bo, .. } = acme_audit()
    check_named(ann, id, "Kilns", 520, note: "=1+1")
    claim_named(bo, id, "Power")
    expect bo.send(Server.working_paper.as_csv(id)).lines()[1..] == [
      `"2","Kilns","Scope 1","500","520","20","understated","ann","'=1+1","500"`,
      "5,Power,Scope 1,300,,,claimed,bo,,",
      "4,Freight,Scope 1,120,,,to check,,,",
      "1,Fleet,Scope 1,50,,,to check,,,",
      "3,Travel,Scope 1,30,,,left out,,,",
      "6,Waste,Scope 1,10,,,left out,,,",
      ",",
      "Errors remaining (t),20",
      "Unchecked (t),510",
      "In doubt (t),530",
      "Allowance (t),100",
      "Errors cleared by revisions (t),0",
      "Taken out since work began (t),0",
    ]
  })
}

test "Download saves the audit as it stands now, in a file that Excel can read"
    with scenarios, test_tabs {
  play(() => {
    Firm { id, ann, bo, .. } = acme_audit()
    tab = bo.open_tab("/audits/{id}/lines")
    check_named(ann, id, "Kilns", 520, note: "Müller’s invoices")
    tab.click("Download")
    wait(1s)
    expect tab.downloads().map(file => file.name) == ["Acme 2026.csv"]
    text = tab.downloads()[0].text()
    expect text == bo.send(Server.working_paper.as_csv(id)) and text.contains("Müller’s invoices")
    expect tab.downloads()[0].body.starts_with(
      "\u{feff}Line,Source,Scope,Reported (t),Supported (t),Error (t),Status,Who,Note,First checked against (t)\r\n"
    )
  })
}

test "a spreadsheet won't take a source or a note for a number or a date" with scenarios {
  play(() => {
    Firm { id, lena, ann, .. } = acme_audit()
    lena.send(Server.lines.add(id, [details("3-4", 900)]))
    check_named(ann, id, "3-4", 900, note: "0040063813339312")
    expect ann.send(Server.working_paper.as_csv(id)).lines()[1]
      == `"7","'3-4","Scope 1","900","900","0","agreed","ann","'0040063813339312","900"`
  })
}

test "a date that has a month's name isn't marked" with scenarios {
  play(() => {
    Firm { id, ann, .. } = audit_with([details("Mar 1", 900)])
    expect download(ann, id).lines()[1] == "1,Mar 1,Scope 1,900,,,to check,,,"
  })
}
