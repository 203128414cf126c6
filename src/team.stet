// Who works on an audit.
import calls
import server/backend { Tx, User }
import ./access
import ./account
import ./history
import ./state { State }

pub data Teammate {
  key id: Text,
  name: Text,
  held_count: Int,
  checked_count: Int,
  may_remove: Bool,
}

export query list(user: User, db: State, audit_id: Text) -> List<Teammate> {
  viewer = access.viewer(db, user, audit_id)
  lines = viewer.lines(db)
  viewer.audit.team.map(id => Teammate {
    id,
    name: account.name_in(db, viewer.audit, id),
    held_count: lines.count((_, line) => line.is_held_by(id)),
    checked_count: lines.count(
      (_, line) => line.work is :checked(outcome) and outcome.user_id == id
    ),
    may_remove: viewer.may_manage() and not viewer.is_user(id),
  })
}

export mutation add(
  user: User,
  edit db: State,
  edit tx: Tx,
  audit_id: Text,
  person_ids: List<Text>,
) {
  var audit = access.lead(db, user, audit_id).audit
  var added = List<Text>()
  for id in person_ids {
    if audit.team.has(id) { continue }
    added.push(db.names.get(id) else fail calls.not_found("That person no longer has an account."))
    audit.team.push(id)
  }

  if added.is_empty() { return }
  db.audits.put(audit_id, audit)
  history.record(edit db, edit tx, audit_id, "added {added.join(", ")} to the team")
}

export mutation remove(user: User, edit db: State, edit tx: Tx, audit_id: Text, person_id: Text) {
  lead = access.lead(db, user, audit_id)
  if lead.is_user(person_id) {
    fail calls.invalid("Ask another lead to take you off the team.")
  }

  if not lead.audit.team.has(person_id) { return }

  name = account.name_of(db, person_id)
  if lead.lines(db).any((_, line) => line.is_held_by(person_id)) {
    fail calls.invalid("{name} still holds a line. Take it back first.")
  }

  var audit = lead.audit
  audit.team.retain(id => id != person_id)
  db.audits.put(audit_id, audit)
  history.record(edit db, edit tx, audit_id, "took {name} off the team")
}
