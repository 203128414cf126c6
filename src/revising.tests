// What a revised report does to an audit, and when it's refused.
import calls { Edit }
import tasks
import server/scenarios
import ../share/sheet { read_sheet }
import ./account { signed_in }
import ./board
import ./firm {
  Firm, audit_with, check_named, claim_named, details, line_named, listed, look, newest_entry,
  refusal, report_refusal, revise, saving, sign, summary, totals,
}
import ./main { play }
import ./people { invited }
import ./results { Finding }
import ./signing
import ./claiming
import ./lines

with scenarios

const first_report = "Gas,1,900\nFleet,1,500\nFreight,1,300\nWaste,1,40\nTravel,1,30\n"

// The first report with these changes. Each is a source, and the rows that take its place.
pub fn report_with(changes: [(Str, Str)]) -> Text {
  first_report.lines()
    .map(row => {
      Text(changes.first_where(((name, _)) => row.starts_with(name))?.1 else row)
    })
    .join("\n")
}

pub const gas_corrected: Text = report_with([("Gas", "GAS,1,820")])

pub const six_changes = "Gas,1,820\nFleet,1,570\nFreight,1,250\nWaste,1,60\nSteam,2,20"

// The allowance is 100 t.
pub fn five_line_audit() -> Firm { audit_with(read_sheet(first_report).lines) }

// Ann has found 150 t of errors.
pub fn stuck_audit() -> Firm {
  firm = five_line_audit()
  check_named(firm.ann, firm.id, "Gas", 820, note: "Twelve bills.")
  check_named(firm.ann, firm.id, "Fleet", 570)
  firm
}

test "a checked line takes its new figure, and keeps its number, spelling and result" {
  play(() => {
    firm = stuck_audit()
    Firm { id, ann, .. } = firm
    (before, shown) = (line_named(ann, id, "Gas"), look(firm, gas_corrected))
    expect (shown.differences.size, shown.unchanged_count) == (1, 4) and totals(firm) == (150, 0, 0)

    revise(firm, gas_corrected)
    expect line_named(ann, id, "Gas")
      == board.ShownLine { ..before, details: details("Gas", 820), status: :agreed, error: 0 }
    expect before.first_checked == 900
    expect totals(firm) == (70, 80, 80) and listed(ann, id) == ["Freight", "Waste"]
    expect report_refusal(firm, gas_corrected) == "This report changes nothing."
  })
}

test "one entry has the reason and every difference, and a signed audit takes no report" {
  play(() => {
    firm = stuck_audit()
    Firm { id, lena, ann, .. } = firm
    revise(firm, six_changes)
    expect line_named(ann, id, "Steam").number == 6 and listed(ann, id) == ["Freight"]
    expect totals(firm) == (0, 150, 160) and ann.send(Server.audits.one(id)).tally.unchecked == 330
    entry = newest_entry(ann, id)
    expect (entry.deed, entry.note)
      == ("took in a revised report, with 6 differences", "Reissued in March.")
    expect entry.differences == [
      "“Gas” (Scope 1): from 900 t to 820 t",
      "“Fleet” (Scope 1): from 500 t to 570 t",
      "“Freight” (Scope 1): from 300 t to 250 t",
      "“Waste” (Scope 1): from 40 t to 60 t",
      "“Travel” (Scope 1): removed, from 30 t",
      "“Steam” (Scope 2): new, at 20 t",
    ]

    check_named(ann, id, "Freight", 250)
    call = saving(firm, first_report)
    sign(lena, id)
    expect refusal(firm, lena, call).contains("signed off")
    lena.send(Server.signing.reopen(id, "They've reissued it again."))
    revise(firm, first_report)
    expect line_named(ann, id, "Travel").number == 7
  })
}

test "a line that gets worse clears nothing, and going back gives back nothing that was taken out" {
  play(() => {
    firm = stuck_audit()
    revise(firm, report_with([("Gas", "Gas,1,780"), ("Fleet", "Fleet,1,400")]))
    expect totals(firm) == (210, 40, 220)
    expect summary(firm).tally.understated == 210
    revise(firm, first_report)
    expect totals(firm) == (150, 0, 220)
  })
}

test "a missing checked line stays at 0 t, and what's cleared follows a correction" {
  play(() => {
    firm = stuck_audit()
    Firm { id, ann, .. } = firm
    no_fleet = report_with([("Fleet", "")])
    revise(firm, no_fleet)
    expect line_named(ann, id, "Fleet").details.reported == 0 and totals(firm) == (650, 0, 500)
    expect newest_entry(ann, id).differences
      == ["“Fleet” (Scope 1): from 500 t to 0 t, as it's checked but missing"]
    expect report_refusal(firm, no_fleet) == "This report changes nothing."

    change = Edit.of(Finding { supported: 570 }, Finding { supported: 0, note: "It was sold." })
    _ = ann.send(Server.results.correct(id, 2, change))
    expect totals(firm) == (80, 500, 500) and line_named(ann, id, "Fleet").first_checked == 500
  })
}

test "a row in another scope is another line" {
  play(() => {
    firm = stuck_audit()
    revise(firm, report_with([("Gas", "Gas,2,900")]))
    gas = firm.ann.send(Server.board.lines(firm.id)).filter(line => line.details.name == "Gas")
    expect gas.map(line => (line.number, Int(line.details.reported), line.status))
      == [(6, 900, :to_check), (1, 0, :understated)]
    expect totals(firm) == (890, 0, 900)
    expect summary(firm).tally.unchecked == 1_270
  })
}

test "a report can't change or omit a claimed line, which stays with its holder" {
  play(() => {
    firm = stuck_audit()
    Firm { id, bo, .. } = firm
    claim_named(bo, id, "Travel")
    hold_id = line_named(bo, id, "Travel").hold_id
    for travel in ["Travel,1,35", ""] {
      expect report_refusal(firm, report_with([("Gas", "Gas,1,820"), ("Travel", travel)]))
        == "A claimed line can't be changed or left out, and bo holds “Travel” (Scope 1)."
    }

    revise(firm, report_with([("Gas", "Gas,1,820"), ("Fleet", "Fleet,1,570")]))
    travel = line_named(bo, id, "Travel")
    expect travel.is_mine and travel.hold_id == hold_id and travel.is_spare
  })
}

test "only a lead on the team revises, with a report that has lines and no duplicate" {
  play(() => {
    firm = stuck_audit()
    call = saving(firm, gas_corrected)
    (mal, _) = invited("mal", :lead)
    expect refusal(firm, firm.ann, call) == "Only a lead auditor can do that."
    expect refusal(firm, mal, call).contains("you aren't on its team")
    expect report_refusal(firm, "") == "This report has no lines."
    expect report_refusal(firm, "{gas_corrected}\nwaste,1,40")
      == "This report has “waste” twice in Scope 1."
  })
}

test "a report is refused if its differences have changed, but not for other work" {
  play(() => {
    firm = stuck_audit()
    Firm { id, lena, ann, .. } = firm
    no_waste = report_with([("Waste", "")])
    stale = saving(firm, no_waste)
    waste = each(details("Waste", 45), details("Refuse", 40), details("Waste", 40))
    if waste == details("Waste", 40) {
      check_named(ann, id, "Waste", 40)
    } else {
      _ = signed_in("admin")
        .send(Server.lines.update(id, 4, Edit.of(details("Waste", 40), waste), none))
    }

    expect refusal(firm, lena, stale).contains("changed")
    call = saving(firm, no_waste)
    check_named(ann, id, "Freight", 300)
    lena.send(call)
    expect totals(firm).2 == waste.reported
  })
}

test "before any claim, a report takes nothing out" {
  play(() => {
    firm = five_line_audit()
    revise(firm, report_with([("Gas", "Gas,1,800"), ("Fleet", "")]))
    audit = summary(firm)
    expect (audit.tally.reported, audit.taken_out, audit.has_begun) == (1_170, 0, false)
  })
}

test "of two saves and a claim that cross, the report is saved once or not at all" {
  play(() => {
    firm = stuck_audit()
    (save, pick_up) = (saving(firm, six_changes), Server.claiming.claim_line(firm.id, 3))
    replies = simulate(only: [], () => tasks.map_index(3, i => {
      if i == 0 { firm.bo.post_call(pick_up) } else { firm.lena.post_call(save) }
    }))

    saved_count = replies[1..].count(reply => reply.status() == 200)
    freight = line_named(firm.bo, firm.id, "Freight")
    expect freight.is_mine
    expect (saved_count, Int(freight.details.reported), totals(firm)) is (1, 250, (0, 150, 160))
      | (0, 300, (150, 0, 0))
  })
}

test "a result that an earlier release saved keeps the figure that its line had then" {
  outcome = state.Outcome {
    user_id: "ann",
    at: Moment.epoch(),
    finding: Finding { supported: 880 },
  }

  older = Line { details: details("Gas", 900), work: :checked(outcome) }
  expect revised(older, each(some(Tonnes(880)), none))?.first_checked() == 900
}
