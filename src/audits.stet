// Starting an audit, and the list of those that someone works on.
import server/backend { Staff, Tx, User }
import ../share/figures { Tonnes }
import ../share/wording { tonnes }
import ./access { Viewer }
import ./history
import ./state { Audit, State }

pub type Subject = state.Subject

pub data Summary { key id: Text, subject: Subject, allowance: Tonnes, may_manage: Bool }

fn summary(viewer: Viewer) -> Summary {
  Summary {
    id: viewer.audit_id(),
    subject: viewer.audit.subject,
    allowance: viewer.audit.allowance,
    may_manage: viewer.is_lead,
  }
}

export query list(user: User, db: State) -> List<Summary> {
  access.viewers(db, user).map(viewer => summary(viewer))
}

export query one(user: User, db: State, audit_id: Text) -> Summary {
  summary(access.viewer(db, user, audit_id))
}

// Returns the new audit's id.
export mutation start(
  _: Staff,
  edit db: State,
  edit tx: Tx,
  subject: Subject,
  allowance: Tonnes,
) -> Text {
  id = tx.new_id()
  db.audits.insert(id, Audit { subject, allowance, team: [tx.user_id] })
  history.record(
    edit db,
    edit tx,
    id,
    "started the audit, with an allowance of {tonnes(allowance)}",
  )
  id
}
