// What a lead sees and does in "Revised report".
import calls { Edit }
import test_tabs { BrowserTab, css }
import server/scenarios { wait }
import ../share/line_details { Title }
import ./account { signed_in }
import ./firm {
  Firm, audit_with, claim_named, details, line_named, release_named, rows, set_allowance, sign,
  totals,
}
import ./lines
import ./main { play }
import ./results { Finding }
import ./revising { five_line_audit, gas_corrected, report_with, stuck_audit }
import ./signing
import ./claiming

with scenarios, test_tabs

const save = "Save the revised report"

fn begin(firm: Firm, text: Str) -> BrowserTab {
  tab = firm.lena.open_tab("/audits/{firm.id}/lines")
  tab.click("Revised report")
  tab.type("Reason", "Reissued in March.")
  tab.type("Rows", text)
  tab
}

fn differences(tab: BrowserTab) -> List<Text> {
  tab.texts(css("dialog tbody tr > *")).chunks(5).map(cells => cells.join(" | ")).list()
}

fn still_has(tab: BrowserTab, text: Str) -> Bool {
  tab.value("Rows") == text and tab.value("Reason") == "Reissued in March."
}

test "a lead sees the difference and the totals, saves them, and can't save them again" {
  play(() => {
    firm = stuck_audit()
    tab = begin(firm, report_with([("Gas", "Gas,1,82")]))
    tab.type("Rows", gas_corrected)
    expect differences(tab) == ["Gas | Scope 1 | 900 t | 820 t | Checked, and changed"]
    expect tab.texts(css("dialog h3"))
      == ["1 difference, and 4 unchanged lines", "Once it's saved: 2 more lines to check"]
    expect tab.texts(css(".outcome dt, .outcome dd")).chunks(2).map(pair => pair.join(" ")).list()
      == [
        "Reported 1,690 t",
        "Errors remaining 70 t",
        "Unchecked 370 t",
        "In doubt 440 t",
        "Allowance 100 t",
        "Errors cleared by revisions 80 t",
        "Taken out since work began 80 t",
      ]
    expect totals(firm) == (150, 0, 0)

    tab.click(save)
    expect totals(firm) == (70, 80, 80) and tab.count(css("dialog")) == 0
    tab.click("Revised report")
    expect tab.value("Rows") == "" and tab.value("Reason") == ""
    tab.type("Rows", gas_corrected)
    expect tab.is_visible("This report changes nothing.") and not tab.is_visible(save)
  })
}

test "a missing checked line is the first difference" {
  play(() => {
    tab = begin(stuck_audit(), "Steam,2,20\nGas,1,820\nWaste,1,60\nFreight,1,300\nCoal,1,5")
    expect differences(tab) == [
      "Fleet | Scope 1 | 500 t | 0 t | Checked, but missing",
      "Gas | Scope 1 | 900 t | 820 t | Checked, and changed",
      "Waste | Scope 1 | 40 t | 60 t | Changed",
      "Travel | Scope 1 | 30 t |  | Removed",
      "Steam | Scope 2 |  | 20 t | New",
      "Coal | Scope 1 |  | 5 t | New",
    ]
    expect tab.texts(css("dialog h3")) == [
      "6 differences, and 1 unchanged line",
      "Once it's saved: Checking alone can't finish this audit",
    ]
  })
}

test "a report that can't be saved says why, and keeps the text and the reason" {
  play(() => {
    firm = stuck_audit()
    claim_named(firm.bo, firm.id, "Travel")
    (text, why): (Text, Text) = each(
      (gas_corrected.replace("Waste,1,40", "Waste,1,4.5"), "Row 4: “4.5” isn't whole tonnes"),
      ("{gas_corrected}\nwaste,1,40", "This report has “waste” twice in Scope 1."),
      ("Source,Scope,Tonnes", "This report has no lines."),
      (gas_corrected.replace("Travel,1,30", "Travel,1,35"), "bo holds “Travel”"),
    )

    tab = begin(firm, text)
    tab.press_in("Reason", "enter")
    expect tab.has_text(css("dialog"), why) and not tab.is_visible(save)
    expect still_has(tab, text) and totals(firm) == (150, 0, 0)

    tab.type("Rows", gas_corrected)
    tab.click(save)
    expect totals(firm) == (70, 80, 80)
  })
}

test "a report needs a reason that can be seen, even before any claim" {
  play(() => {
    firm = if each(true, false) { stuck_audit() } else { five_line_audit() }
    tab = begin(firm, gas_corrected)
    tab.type("Reason", each("", "\u{200b}"))
    tab.click(save)
    expect line_named(firm.ann, firm.id, "Gas").details.reported == 900
    expect tab.value("Rows") == gas_corrected
  })
}

test "a save is refused once if a difference has changed, whether or not the page has heard" {
  play(() => {
    (firm, admin) = (stuck_audit(), signed_in("admin"))
    text = report_with([("Waste", "")])
    tab = begin(firm, text)
    _ = admin.send(
      Server.lines.update(firm.id, 4, Edit.of(details("Waste", 40), details("Waste", 45)), none)
    )
    wait(each(0s, 2s))
    tab.click(save)
    wait(2s)
    expect tab.has_text(css("dialog"), "has changed since") and totals(firm) == (150, 0, 0)
    expect still_has(tab, text) and differences(tab) == ["Waste | Scope 1 | 45 t |  | Removed"]
    tab.click(save)
    expect totals(firm) == (150, 0, 45)
  })
}

test "a claim or a sign-off that comes before the save keeps the text and the reason" {
  play(() => {
    firm = stuck_audit()
    text = report_with([("Waste", "")])
    tab = begin(firm, text)
    is_signed = each(true, false)
    if is_signed {
      set_allowance(firm.lena, firm.id, 900)
      sign(firm.lena, firm.id)
    } else {
      claim_named(firm.bo, firm.id, "Waste")
    }

    tab.press_in("Reason", "enter")
    wait(2s)
    expect tab.has_text(css("dialog"), if is_signed { "signed off" } else { "bo holds “Waste”" })
    expect still_has(tab, text) and not tab.is_visible(save) and totals(firm) == (150, 0, 0)

    if is_signed {
      firm.lena.send(Server.signing.reopen(firm.id, "They've reissued it."))
    } else {
      release_named(firm.lena, firm.id, "Waste")
    }

    // The differences have gone and come back, so the page has her look again.
    wait(2s)
    tab.click(save)
    expect tab.has_text(css("dialog"), "has changed since") and totals(firm) == (150, 0, 0)
    tab.click(save)
    expect totals(firm) == (150, 0, 40)
  })
}

test "a save whose reply is lost goes in once" {
  play(() => {
    firm = stuck_audit()
    tab = begin(firm, gas_corrected)
    tab.set_network(:lost_reply(1))
    tab.click(save)
    wait(1m)
    expect totals(firm) == (70, 80, 80) and tab.count(css("dialog")) == 0
  })
}

test "an assistant isn't offered a revised report" {
  play(() => {
    firm = stuck_audit()
    path = each("/audits/{firm.id}/lines", "/audits/{firm.id}")
    expect not firm.ann.open_tab(path).is_visible("Revised report")
  })
}

test "a work list that's out of reach says what corrections would leave, and offers a way on" {
  play(() => {
    firm = stuck_audit()
    tab = firm.lena.open_tab("/audits/{firm.id}")
    expect tab.is_visible("Checking alone can't finish this audit") and rows(tab).size == 3
    expect tab.is_visible("If the company corrected every error, 1 line would be listed.")
    claim_named(firm.bo, firm.id, "Freight")
    wait(2s)
    expect tab.is_visible("If the company corrected every error, no lines would be listed.")

    tab.click("Revised report")
    tab.type("Rows", gas_corrected)
    tab.type("Reason", "Reissued in March.")
    tab.click(save)
    expect tab.texts(css(".standing dt, .standing dd"))[..2] == ["Errors remaining", "70 t"]
    expect not tab.is_visible("Revised report") and not tab.screen().contains("corrected every")
  })
}

test "a report can come from a file, and one that can't be read says so" {
  play(() => {
    firm = stuck_audit()
    tab = begin(firm, "")
    tab.add_file("latin.csv", "text/csv", [0xff, 0xfe])
    tab.type(css("input[type=file]"), "latin.csv")
    expect tab.is_visible("Save the sheet as “CSV UTF-8”, or paste its cells.")
    tab.add_file("report.csv", "text/csv", "Source,Scope,Tonnes\n{gas_corrected}")
    tab.type(css("input[type=file]"), "report.csv")
    tab.click(save)
    expect totals(firm) == (70, 80, 80)
  })
}

test "a report that changes the most lines follows other people's work, and is saved" {
  set_time_limit(5m)
  play(() => {
    names = List.filled_by(2_000, i => Title("{i.zero_pad(4)}{"🏭".repeat(116)}"))
    firm = audit_with(names.map(name => details(name, 10)))
    tab = begin(firm, "")
    tab.add_file("report.csv", "text/csv", names.map(name => "{name},1,9").join("\n"))
    tab.type(css("input[type=file]"), "report.csv")
    expect tab.is_visible("2,000 differences, and 0 unchanged lines")
    firm.ann.send(Server.claiming.claim_largest(firm.id))
    wait(2s)
    expect tab.has_text(css("dialog"), "ann holds “0000")

    hold_id = line_named(firm.ann, firm.id, names[0]).hold_id
    firm.ann.send(Server.results.enter(firm.id, 1, hold_id, Finding { supported: 9 }))
    wait(2s)
    tab.click(save)
    expect tab.has_text(css("dialog"), "has changed since")
    tab.click(save)
    expect totals(firm) == (0, 1, 2_000)
  })
}
