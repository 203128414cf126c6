import tasks
import server/scenarios
import ./account { signed_in }
import ./firm { Firm, acme_audit, check_named, claim_named, details, held, line_named, listed }
import ./lines
import ./main { play }
import ./people
import ./results { Finding }
import ./team

with scenarios

test "only a line that's on the list and free can be claimed" {
  play(() => {
    Firm { id, ann, bo, .. } = acme_audit()
    claim_named(ann, id, "Power")
    expect listed(bo, id) == ["Kilns", "Freight"]
    expect claim_named(bo, id, "Power") fails e and e.message == "ann has already claimed “Power”."
    expect claim_named(bo, id, "Fleet") fails e and e.message.contains("isn't on the list")
  })
}

test "of three people who claim one line at once, exactly one gets it" {
  play(() => {
    Firm { id, lena, ann, bo, .. } = acme_audit()
    everyone = [lena, ann, bo]
    claiming = Server.claiming.claim_line(id, 2)
    replies = simulate(only: [], () => tasks.map_index(3, i => everyone[i].post_call(claiming)))
    expect replies.count(reply => reply.status() == 200) == 1
    for i, person in everyone {
      expect (held(person, id) == ["Kilns"]) == (replies[i].status() == 200)
    }
  })
}

test "people who ask for the largest line at once each get another" {
  play(() => {
    Firm { id, lena, ann, bo, .. } = acme_audit()
    everyone = [lena, ann, bo]
    claiming = Server.claiming.claim_largest(id)
    _ = simulate(only: [], () => tasks.map_index(3, i => everyone[i].post_call(claiming)))
    expect everyone.map(person => held(person, id).join("+")).sorted()
      == ["Freight", "Kilns", "Power"]
    expect ann.send(claiming) fails e and e.message == "There's nothing left on the list."
  })
}

test "a claim outlasts the arrival of larger lines" {
  play(() => {
    Firm { id, lena, ann, .. } = acme_audit()
    ann.send(Server.claiming.claim_largest(id))
    lena.send(Server.lines.add(id, [details("Quarry", 9_000)]))
    expect held(ann, id) == ["Kilns"] and listed(ann, id) == ["Quarry", "Power", "Freight"]
  })
}

test "only its holder or a lead releases a line, and a late release misses the next claim" {
  play(() => {
    Firm { id, lena, ann, bo, .. } = acme_audit()
    claim_named(ann, id, "Kilns")
    releasing = Server.claiming.release(id, 2, line_named(ann, id, "Kilns").hold_id)
    expect bo.send(releasing) fails e and e.kind is :forbidden
    each(copy ann, copy lena).send(releasing)
    expect listed(ann, id) == ["Kilns", "Power", "Freight"]

    claim_named(bo, id, "Kilns")
    expect lena.send(releasing) fails e and e.message.contains("has ended")
    expect held(bo, id) == ["Kilns"]
  })
}

test "a claimed line can't be edited or removed, and its holder stays on the team" {
  play(() => {
    Firm { id, lena, ann, ann_id, .. } = acme_audit()
    claim_named(ann, id, "Kilns")
    kilns = lines.ChosenLine { number: 2, details: details("Kilns", 500) }
    refusal = "“Kilns” has been claimed or checked, so it can't be changed."
    expect lena.send(Server.lines.remove(id, calls.Seen.of([kilns]), none)) fails e
      and e.message == refusal
    shrinking = calls.Edit.of(kilns.details, details("Kilns", 5))
    expect lena.send(Server.lines.update(id, 2, shrinking, none)) fails e and e.message == refusal
    expect lena.send(Server.team.remove(id, ann_id)) fails e
      and e.message == "ann still holds a line. Take it back first."
  })
}

test "of a claim and its maker's removal from the team that cross, only one is saved" {
  play(() => {
    Firm { id, lena, ann, ann_id, .. } = acme_audit()
    (claiming, removing) = (Server.claiming.claim_line(id, 2), Server.team.remove(id, ann_id))
    statuses = simulate(only: [], () => tasks.map_index(2, i => {
      if i == 0 { ann.post_call(claiming).status() } else { lena.post_call(removing).status() }
    }))

    is_held = line_named(lena, id, "Kilns").status is :claimed
    expect statuses == if is_held { [200, 400] } else { [404, 200] }
    expect lena.send(Server.team.list(id)).any(it => it.id == ann_id) == is_held
  })
}

test "of a result and a take-back that cross, only one is saved" {
  play(() => {
    Firm { id, lena, ann, .. } = acme_audit()
    claim_named(ann, id, "Kilns")
    hold_id = line_named(ann, id, "Kilns").hold_id
    entering = Server.results.enter(id, 2, hold_id, Finding { supported: 400 })
    releasing = Server.claiming.release(id, 2, hold_id)
    statuses = simulate(only: [], () => tasks.map_index(2, i => {
      if i == 0 { ann.post_call(entering).status() } else { lena.post_call(releasing).status() }
    }))

    expect statuses.sorted() == [200, 400]
    expect line_named(lena, id, "Kilns").status
      == if statuses[0] == 200 { :overstated } else { :to_check }
  })
}

test "someone who is disabled can't use their claim, which stays until a lead takes it back" {
  play(() => {
    Firm { id, lena, ann, ann_id, .. } = acme_audit()
    check_named(ann, id, "Power", 300)
    claim_named(ann, id, "Kilns")
    hold_id = line_named(ann, id, "Kilns").hold_id
    signed_in("admin").send(Server.people.set_disabled(ann_id, true))

    (releasing, wrong) =
      (Server.claiming.release(id, 2, hold_id), Finding { supported: 0, note: "Out of spite." })
    for call in [releasing, Server.results.enter(id, 2, hold_id, wrong)] {
      expect ann.send(call) fails e and e.kind is :signed_out
    }

    correcting = Server.results.correct(id, 5, calls.Edit.of(Finding { supported: 300 }, wrong))
    expect ann.send(correcting) fails e and e.kind is :signed_out
    expect line_named(lena, id, "Kilns").person == "ann"
    lena.send(releasing)
    expect listed(lena, id) == ["Kilns", "Freight"]
  })
}
