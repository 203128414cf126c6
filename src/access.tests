import calls { Edit, Seen }
import server/access_test { Customer }
import server/scenarios { Reply, TestClient, anonymous }
import server/two_worlds
import ../share/figures { Tonnes }
import ./account { joined, signed_in }
import ./audits { Subject }
import ./claiming
import ./firm {
  Firm, acme_audit, check_named, claim_named, details, line_named, release_named, seen_differences,
  seen_totals, set_allowance, sign,
}
import ./lines { ChosenLine }
import ./main { play }
import ./people { invited }
import ./results { Finding }
import ./revising
import ./spot_checks
import ./state { Note, Reason }
import ./team
import ./signing { Totals }

// This fails if a user can see or change what's another's, or use what's only for staff. It finds
// each export by itself.
test "each route keeps users apart" with scenarios {
  set_time_limit(5m)
  access_test.run(play, set_up_users, [
    :shared("/_calls/account/join"),
    :shared("/_calls/reset/*"),
    :untested(audit_routes),  // The next test has these.
  ])
}

const audit_routes = """
  /_calls/audits/* /_calls/board/* /_calls/claiming/* /_calls/history/* /_calls/lines/*
  /_calls/results/* /_calls/revising/* /_calls/signing/* /_calls/spot_checks/* /_calls/team/*
  /_calls/working_paper/*
  """

test "each route keeps audit teams apart, and assistants from a lead's work" with scenarios {
  set_time_limit(5m)
  access_test.run(play, set_up_team, [
    :untested("/_calls/account/* /_calls/people/* /_calls/reset/*"),  // The last test has these.
  ])
}

// The test above lets a `:shared` route send anything. This one plays a scene twice, changing only
// a secret, and fails if any route then sends an outsider something different.
test "only a lead can tell what a member's email address is" with scenarios {
  set_time_limit(5m)
  two_worlds.run(play, worlds => {
    (admin, (bo, _)) = (signed_in("admin"), invited("bo"))
    _ = worlds.secretly_either(
      owner: admin,
      outsiders: [bo, anonymous()],
      () => admin.post_call(Server.people.invite("Ann", "ann@example.com", :assistant)),
      () => admin.post_call(Server.people.invite("Ann", "amy@example.com", :assistant)),
    )

    // Bo and Ann share an audit, so that his calls have her account within reach.
    id = admin.send(Server.audits.start(Subject { company: "Acme", period: "2026" }, 10))
    admin.send(Server.team.add(id, admin.send(Server.people.list()).map(person => person.id)))
    admin.send(Server.lines.add(id, [details("Boiler", 70)]))
    for outsider in [bo, anonymous()] {
      try_hard_calls(
        outsider,
        id,
        ChosenLine { number: 1, details: details("Boiler", 70) },
        seen_totals(admin, id),
      )
    }
  })
}

test "nobody outside the team can tell an audit's findings, allowance, name or lines"
    with scenarios {
  set_time_limit(5m)
  two_worlds.run(play, worlds => {
    Firm { id, lena, .. } = acme_audit()
    claim_named(lena, id, "Kilns")
    (hold_id, totals) = (line_named(lena, id, "Kilns").hold_id, seen_totals(lena, id))

    // Mal has an audit of his own, whose replies mustn't depend on this one either.
    (mal, _) = invited("mal", :lead)
    own_id = mal.send(Server.audits.start(Subject { company: "Mal Ltd", period: "2026" }, 10))
    mal.send(Server.lines.add(own_id, [details("Boiler", 70)]))

    _ = worlds.secretly_either(
      owner: lena,
      outsiders: [copy mal, anonymous()],
      () => set_secrets(lena, id, hold_id, 500),
      () => set_secrets(lena, id, hold_id, 900),
    )

    guess = ChosenLine { number: 7, details: details("Quarry 500", 500) }
    for audit_id in [id, own_id] { try_hard_calls(mal, audit_id, guess, totals) }
  })
}

// Sends the calls that two_worlds can't make up by itself.
fn try_hard_calls(outsider: TestClient, id: Str, guess: ChosenLine, totals: Seen<Totals>) {
  _ = outsider.post_call(Server.claiming.claim_largest(id))
  _ = outsider.post_call(Server.signing.sign_off(id, totals))
  _ = outsider.post_call(Server.signing.reopen(id, "To see."))
  _ = outsider.post_call(Server.lines.remove(id, Seen.of([guess]), "To see."))
  _ = outsider.post_call(Server.revising.preview(id, [guess.details]))
  _ = outsider.post_call(Server.revising.save(id, [guess.details], Seen.of([]), "To see."))
  _ = outsider.post_call(Server.spot_checks.ask(id, guess.number, "To see."))
  _ = outsider.post_call(
    Server.spot_checks.withdraw(id, guess.number, Seen.of(Note("Low")), "To see.")
  )
}

fn set_secrets(lead: TestClient, id: Str, hold_id: Str, value: Tonnes) -> Reply {
  acme = Subject { company: "Acme", period: "2026" }
  _ = lead.send(Server.audits.rename(id, Edit.of(acme, Subject {
    ..acme,
    company: "Acme {value}",
  })))

  set_allowance(lead, id, value)
  lead.send(Server.lines.add(id, [details("Quarry {value}", value)]))
  lead.send(Server.spot_checks.ask(id, 7, Reason("Last year's was {value}")))
  lead.post_call(Server.results.enter(id, 2, hold_id, Finding { supported: value }))
}

test "someone who has been taken off the team can't use what they knew" with scenarios {
  play(() => {
    Firm { id, lena, ann, bo, ann_id } = acme_audit()
    check_named(ann, id, "Kilns", 500)
    claim_named(bo, id, "Power")
    (hold_id, totals) = (line_named(ann, id, "Power").hold_id, seen_totals(ann, id))
    lena.send(Server.team.remove(id, ann_id))

    wrong = Finding { supported: 0, note: "Out of spite." }
    for call in [
      Server.claiming.claim_largest(id),
      Server.claiming.claim_line(id, 4),
      Server.claiming.release(id, 5, hold_id),
      Server.results.enter(id, 5, hold_id, wrong),
      Server.revising.save(id, [details("Kilns", 0)], Seen.of([]), "Out of spite."),
      Server.signing.sign_off(id, totals),
      Server.signing.reopen(id, "Out of spite."),
      Server.spot_checks.ask(id, 6, "Out of spite."),
      Server.spot_checks.withdraw(id, 6, Seen.of(Note("Low")), "Out of spite."),
    ] {
      expect ann.send(call) fails e and e.kind is :not_found
    }

    expect ann.send(
      Server.results.correct(id, 2, Edit.of(Finding { supported: 500 }, wrong))
    ) fails e and e.kind is :not_found
  })
}

// List what a lower role may use after `except`, so that a route that's added later is refused too.
const only_for_admins = "/_calls/people/* except /_calls/people/list /_calls/people/invite"

// This is called for each of two users, on one server. If the test can't make an export work, it
// prints a line to add here, and a release waits for that.
fn set_up_users(name: Str) -> Customer {
  (user, signed_out, admin) = (joined(name), joined("old-{name}"), signed_in("admin"))
  expect signed_out.post("/_calls/sign_out", "").status() == 204
  ((clerk, _), (leaver, leaver_id)) =
    (invited("clerk-{name}", :lead), invited("left-{name}", :lead))
  Customer {
    people: [user],
    staff: [copy admin, copy clerk],  // They may see every user's data.
    staff_only: ["/_calls/people/*"],
    refused: [(signed_out, "/_calls/account/my_name"), (clerk, only_for_admins)],
    leavers: [(leaver, admin.new_call(Server.people.set_disabled(leaver_id, true)))],
  }
}

const only_for_leads = """
  /_calls/audits/* /_calls/lines/* /_calls/revising/* /_calls/signing/* /_calls/spot_checks/*
  /_calls/team/* except /_calls/audits/list /_calls/audits/one /_calls/team/list
  """

fn set_up_team(name: Str) -> Customer {
  (lead, _) = invited("lead-{name}", :lead)
  (assistant, assistant_id) = invited(name)
  (leaver, leaver_id) = invited("left-{name}", :lead)
  ids = ["2026", "2025", "2024"].map(period => {
    id = lead.send(Server.audits.start(Subject { company: "{name} Ltd", period }, 9_000))
    lead.send(Server.team.add(id, [assistant_id, leaver_id]))
    lead.send(Server.lines.add(id, List.filled_by(9, i => details("{name} kiln {i}", 500 + i))))
    id
  })

  // The third is left ready to sign.
  (busy, signed) = (ids[0], ids[1])
  sign(lead, signed)
  set_allowance(lead, busy, 100)
  work_on(busy, name, lead, assistant)
  Customer {
    people: [copy lead, copy assistant],
    refused: [(assistant, only_for_leads)],
    // Leaving one team rightly keeps someone's other audits, so team.tests covers that.
    leavers: [(leaver, signed_in("admin").new_call(Server.people.set_disabled(leaver_id, true)))],
  }
}

// Sends the calls that the test can't make up by itself.
fn work_on(id: Str, name: Str, lead: TestClient, assistant: TestClient) {
  (kiln, renamed) = (details("{name} kiln 0", 500), details("{name} old kiln", 500))
  _ = lead.send(Server.lines.update(id, 1, Edit.of(kiln, renamed), none))
  lead.send(Server.lines.remove(id, Seen.of([ChosenLine { number: 1, details: renamed }]), none))
  report = List.filled_by(9, i => details("{name} kiln {i + 1}", 501 + i))
  seen = seen_differences(lead, id, report)
  lead.send(Server.revising.save(id, report, seen, "{name}'s new report"))

  doubt = Note("{name}'s doubt")
  for number in 7..=9 { lead.send(Server.spot_checks.ask(id, number, Reason(doubt))) }
  lead.send(Server.spot_checks.withdraw(id, 7, Seen.of(doubt), "{name}'s second thoughts"))

  for i in 1..=4 { claim_named(assistant, id, "{name} kiln {i}") }
  release_named(assistant, id, "{name} kiln 1")

  check_named(assistant, id, "{name} kiln 5", 490)
  corrected = Finding { supported: 495, note: "{name}'s invoices" }
  _ = assistant.send(Server.results.correct(id, 6, Edit.of(Finding { supported: 490 }, corrected)))
}
