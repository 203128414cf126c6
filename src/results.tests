import server/scenarios
import ./firm { Firm, acme_audit, check_named, claim_named, held, line_named, listed }
import ./main { play }

with scenarios

test "errors lengthen the list, a correction shortens it, and a claim outlasts both" {
  play(() => {
    Firm { id, ann, bo, .. } = acme_audit()
    check_named(ann, id, "Kilns", 490)
    expect listed(ann, id) == ["Power", "Freight"]

    // If this canceled the first error, the list would be just Freight.
    check_named(ann, id, "Power", 310)
    expect listed(ann, id) == ["Freight", "Fleet"]

    claim_named(bo, id, "Fleet")
    expect not line_named(bo, id, "Fleet").is_spare
    correction = Edit.of(Finding { supported: 310 }, Finding { supported: 300, note: "Misread." })
    _ = ann.send(Server.results.correct(id, 5, correction))
    expect held(bo, id) == ["Fleet"] and line_named(bo, id, "Fleet").is_spare
  })
}

test "only its holder enters a line's result, and only once" {
  play(() => {
    Firm { id, lena, ann, bo, .. } = acme_audit()
    claim_named(ann, id, "Kilns")
    hold_id = line_named(ann, id, "Kilns").hold_id
    entering = Server.results.enter(id, 2, hold_id, Finding { supported: 500 })
    for other in [copy lena, copy bo] {
      expect other.send(entering) fails e and e.kind is :forbidden
    }

    ann.send(entering)
    expect ann.send(entering) fails e and e.message.contains("has ended")
    expect lena.send(Server.claiming.release(id, 2, hold_id)) fails e
      and e.message.contains("has ended")
    expect claim_named(bo, id, "Kilns") fails e and e.message == "“Kilns” has already been checked."
  })
}

test "a correction needs a reason, the right person and an up-to-date screen" {
  play(() => {
    Firm { id, lena, ann, bo, .. } = acme_audit()
    check_named(ann, id, "Kilns", 50)
    first = Finding { supported: 50 }
    unexplained = Server.results.correct(id, 2, Edit.of(first, Finding { supported: 500 }))
    expect ann.send(unexplained) fails e and e.message.contains("why the result has changed")

    correction = Edit.of(first, Finding { supported: 500, note: "A zero was missing." })
    expect bo.send(Server.results.correct(id, 2, correction)) fails e and e.kind is :forbidden
    expect lena.send(Server.results.correct(id, 5, correction)) fails e
      and e.message == "“Power” hasn't been checked yet."
    _ = lena.send(Server.results.correct(id, 2, correction))
    expect line_named(ann, id, "Kilns").person == "lena"
    expect ann.send(Server.history.list(id, none)).entries[0].deed
      == "corrected “Kilns” from 50 t to 500 t"

    late = Server.results.correct(id, 2, Edit.of(first, Finding { supported: 5, note: "Late." }))
    expect lena.send(late) fails e and e.code == "changed_elsewhere"
  })
}

test "a result is saved once, even if the server crashes or its disk fails" {
  set_time_limit(2m)
  play(() => {
    Firm { id, ann, .. } = acme_audit()
    claim_named(ann, id, "Kilns")
    entering =
      Server.results.enter(id, 2, line_named(ann, id, "Kilns").hold_id, Finding { supported: 480 })
    same_call = ann.with_header("idempotency-key", "kilns")
    _ = simulate(() => same_call.post_call(entering))
    same_call.send(entering)
    expect listed(ann, id) == ["Power", "Freight", "Fleet"]
    expect ann.send(Server.history.list(id, none)).entries
        .count(it => it.deed.starts_with("checked"))
      == 1
  })
}
