// Starting an audit, and the list of those that someone works on.
import server/backend { Staff, Tx, User }
import ../share/figures { Tonnes }
import ./access
import ./state { Audit, State }

pub type Subject = state.Subject

pub data Summary { key id: Text, subject: Subject, allowance: Tonnes }

export query list(user: User, db: State) -> List<Summary> {
  access.audits(db, user)
    .map(((id, audit)) => Summary { id, subject: audit.subject, allowance: audit.allowance })
}

// Returns the new audit's id.
export mutation start(
  _: Staff,
  edit db: State,
  edit tx: Tx,
  subject: Subject,
  allowance: Tonnes,
) -> Text {
  id = tx.new_id()
  db.audits.insert(id, Audit { subject, allowance, team: [tx.user_id] })
  id
}
