import tasks
import server/scenarios
import ./firm { Firm, acme_audit, claim_named, details, held, line_named, listed }
import ./lines
import ./main { play }
import ./team

with scenarios

test "only a line that's on the list and free can be claimed" {
  play(() => {
    Firm { id, ann, bo, .. } = acme_audit()
    claim_named(ann, id, "Power")
    expect listed(bo, id) == ["Kilns", "Freight"]
    expect claim_named(bo, id, "Power") fails e and e.message == "ann has already claimed “Power”."
    expect claim_named(bo, id, "Fleet") fails e and e.message.contains("isn't on the list")
  })
}

test "of three people who claim one line at once, exactly one gets it" {
  play(() => {
    Firm { id, lena, ann, bo, .. } = acme_audit()
    everyone = [lena, ann, bo]
    claiming = Server.claiming.claim_line(id, 2)
    replies = simulate(only: [], () => tasks.map_index(3, i => everyone[i].post_call(claiming)))
    expect replies.count(reply => reply.status() == 200) == 1
    for i, person in everyone {
      expect (held(person, id) == ["Kilns"]) == (replies[i].status() == 200)
    }
  })
}

test "people who ask for the largest line at once each get another" {
  play(() => {
    Firm { id, lena, ann, bo, .. } = acme_audit()
    everyone = [lena, ann, bo]
    claiming = Server.claiming.claim_largest(id)
    _ = simulate(only: [], () => tasks.map_index(3, i => everyone[i].post_call(claiming)))
    expect everyone.map(person => held(person, id).join("+")).sorted()
      == ["Freight", "Kilns", "Power"]
    expect ann.send(claiming) fails e and e.message == "There's nothing left on the list."
  })
}

test "a claim outlasts the arrival of larger lines" {
  play(() => {
    Firm { id, lena, ann, .. } = acme_audit()
    ann.send(Server.claiming.claim_largest(id))
    lena.send(Server.lines.add(id, [details("Quarry", 9_000)]))
    expect held(ann, id) == ["Kilns"] and listed(ann, id) == ["Quarry", "Power", "Freight"]
  })
}

test "only its holder or a lead releases a line, and a late release misses the next claim" {
  play(() => {
    Firm { id, lena, ann, bo, .. } = acme_audit()
    claim_named(ann, id, "Kilns")
    releasing = Server.claiming.release(id, 2, line_named(ann, id, "Kilns").hold_id)
    expect bo.send(releasing) fails e and e.kind is :forbidden
    each(copy ann, copy lena).send(releasing)
    expect listed(ann, id) == ["Kilns", "Power", "Freight"]

    claim_named(bo, id, "Kilns")
    expect lena.send(releasing) fails e and e.message.contains("has ended")
    expect held(bo, id) == ["Kilns"]
  })
}

test "a claimed line can't be edited or removed, and its holder stays on the team" {
  play(() => {
    Firm { id, lena, ann, ann_id, .. } = acme_audit()
    claim_named(ann, id, "Kilns")
    kilns = lines.ChosenLine { number: 2, details: details("Kilns", 500) }
    refusal = "“Kilns” has been claimed or checked, so it can't be changed."
    expect lena.send(Server.lines.remove(id, calls.Seen.of([kilns]))) fails e
      and e.message == refusal
    shrinking = calls.Edit.of(kilns.details, details("Kilns", 5))
    expect lena.send(Server.lines.update(id, 2, shrinking)) fails e and e.message == refusal
    expect lena.send(Server.team.remove(id, ann_id)) fails e
      and e.message == "ann still holds a line. Take it back first."
  })
}
