import server/scenarios
import ./firm { Firm, acme_audit, details, listed }
import ./main { play }
import ./board

with scenarios

const waste = ChosenLine { number: 6, details: LineDetails { name: "Waste", reported: 10 } }

test "the list follows the lines as they're added, edited and removed" {
  play(() => {
    Firm { id, lena, ann, .. } = acme_audit()
    expect listed(ann, id) == ["Kilns", "Power", "Freight"]
    _ = lena.send(Server.lines.update(id, 6, Edit.of(waste.details, details("Waste", 21))))
    expect listed(ann, id) == ["Kilns", "Power", "Freight", "Fleet"]
    lena.send(Server.lines.remove(id, Seen.of([
      ChosenLine { number: 6, details: details("Waste", 21) },
    ])))
    expect listed(ann, id) == ["Kilns", "Power", "Freight"]

    // A removed line's number isn't given to another, so a late call can't reach the wrong one.
    lena.send(Server.lines.add(id, [details("Quarry", 900)]))
    expect ann.send(Server.board.lines(id))[0].number == 7
  })
}

test "an assistant can't change the lines" {
  play(() => {
    Firm { id, ann, .. } = acme_audit()
    expect ann.send(Server.lines.add(id, [details("Quarry", 9)])) fails e and e.kind is :forbidden
    expect ann.send(Server.lines.update(id, 6, Edit.of(waste.details, details("Waste", 0)))) fails e
      and e.kind is :forbidden
    expect ann.send(Server.lines.remove(id, Seen.of([waste]))) fails e and e.kind is :forbidden
  })
}

test "a screen that's behind can't overwrite or remove an edited line" {
  play(() => {
    Firm { id, lena, .. } = acme_audit()
    _ = lena.send(Server.lines.update(id, 6, Edit.of(waste.details, details("Waste", 800))))
    expect lena.send(
      Server.lines.update(id, 6, Edit.of(waste.details, details("Refuse", 10)))
    ) fails e and e.code == "changed_elsewhere"
    expect lena.send(Server.lines.remove(id, Seen.of([waste]))) fails e
      and e.code == "changed_elsewhere"
  })
}

test "a batch with a repeated name, or with too many lines, adds nothing" {
  play(() => {
    Firm { id, lena, .. } = acme_audit()
    expect lena.send(Server.lines.add(id, [details("Quarry", 9), details("KILNS", 9)])) fails e
      and e.message == "Scope 1 already has a line called “KILNS”."
    expect lena.send(
      Server.lines.update(id, 6, Edit.of(waste.details, details("Kilns", 10)))
    ) fails e and e.message == "Scope 1 already has a line called “Kilns”."
    expect lena.send(
      Server.lines.add(id, List.filled_by(1_995, i => details("Site {i}", 1)))
    ) fails e and e.message == "An audit can have up to 2,000 lines."
    expect lena.send(Server.board.lines(id)).size == 6
    lena.send(Server.lines.add(id, [LineDetails { name: "Kilns", scope: :scope_2, reported: 9 }]))
  })
}
