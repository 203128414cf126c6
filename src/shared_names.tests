// Two lines that have one name, in different scopes.
import calls { Edit }
import test_tabs { css, in_row }
import server/scenarios { TestClient }
import ../share/figures { Tonnes }
import ../share/line_details { LineDetails }
import ./board
import ./claiming
import ./firm { Firm, audit_with, rows }
import ./main { play }
import ./results { Finding }

with scenarios, test_tabs

const both_gases: List<LineDetails> = [
  LineDetails { name: "Gas", scope: :scope_1, reported: 900 },
  LineDetails { name: "Gas", scope: :scope_3, reported: 900 },
]

// Returns the new claim's id.
fn pick_up(person: TestClient, id: Str, number: Int) -> Text {
  person.send(Server.claiming.claim_line(id, number))
  copy person.send(Server.board.lines(id))[number - 1].hold_id
}

// Line 2 has been handed back and taken back, and Ann has then agreed both lines.
fn two_gases() -> Firm {
  firm = audit_with(both_gases)
  Firm { id, lena, ann, bo, .. } = firm
  ann.send(Server.claiming.release(id, 2, pick_up(ann, id, 2)))
  lena.send(Server.claiming.release(id, 2, pick_up(bo, id, 2)))
  for number in [1, 2] {
    ann.send(Server.results.enter(id, number, pick_up(ann, id, number), Finding { supported: 900 }))
  }

  firm
}

test "Results and its correction dialog give a line's number and scope" {
  play(() => {
    Firm { id, lena, .. } = two_gases()
    tab = lena.open_tab("/audits/{id}/results")
    expect tab.texts(css("tbody small")) == ["Line 1 · Scope 1", "Line 2 · Scope 3"]

    button = in_row("Line 2 · Scope 3", "Correct Gas")
    expect tab.attribute(button, "aria-description") == "Line 2 · Scope 3"
    tab.click(button)
    expect tab.has_text(css("dialog"), "Line 2 · Scope 3")
    tab.type("Supported tonnes", "880")
    tab.type("Note, saying why it has changed", "Misread.")
    tab.click("Save correction")
    expect rows(tab) == [
      "Gas Line 2 · Scope 3 Misread. | 900 t | 880 t | 20 t | Overstated | lena",
      "Gas Line 1 · Scope 1 | 900 t | 900 t | 0 t | Agreed | ann",
    ]
  })
}

test "each entry in the history gives its line's scope" {
  play(() => {
    Firm { id, lena, .. } = two_gases()
    agreed = Finding { supported: 900 }
    for (number, supported) in [(2, Tonnes(880)), (1, 900)] {
      change = Edit.of(agreed, Finding { supported, note: "Misread." })
      _ = lena.send(Server.results.correct(id, number, change))
    }

    expect lena.open_tab("/audits/{id}/history").texts(css(".deed"))[..10].reversed() == [
      "ann claimed “Gas” (Scope 3)",
      "ann handed back “Gas” (Scope 3)",
      "bo claimed “Gas” (Scope 3)",
      "lena took “Gas” (Scope 3) back from bo",
      "ann claimed “Gas” (Scope 1)",
      "ann checked “Gas” (Scope 1), and can support 900 t against 900 t reported",
      "ann claimed “Gas” (Scope 3)",
      "ann checked “Gas” (Scope 3), and can support 900 t against 900 t reported",
      "lena corrected “Gas” (Scope 3) from 900 t to 880 t",
      "lena changed the note on “Gas” (Scope 1)",
    ]
  })
}

test "a lead can see which line they're taking back" {
  play(() => {
    Firm { id, lena, ann, .. } = audit_with(both_gases)
    for number in [1, 2] { _ = pick_up(ann, id, number) }
    tab = lena.open_tab("/audits/{id}")
    tab.click(in_row("Line 2 · Scope 3", "Take back Gas"))
    tab.click("Take it back")
    expect ann.send(Server.board.lines(id)).map(line => line.status) == [:claimed, :to_check]
  })
}
