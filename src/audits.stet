// Starting an audit, changing its terms, and seeing where it stands.
import calls { Edit }
import server/backend { Staff, Tx, User }
import ../share/figures { Tally, Tonnes, tally }
import ../share/wording { tonnes }
import ../share/work_list { work_list }
import ./access { Viewer }
import ./account
import ./history
import ./state { Audit, Reason, State }

pub type Subject = state.Subject

pub data Signature { name: Text, at: Moment }

pub data Summary {
  key id: Text,
  subject: Subject,
  tally: Tally,
  listed_count: Int,
  claimed_count: Int,
  my_count: Int,
  signature: Signature?,
  may_manage: Bool,
  may_reopen: Bool,
}

fn summary(db: State, viewer: Viewer) -> Summary {
  (audit, lines) = (viewer.audit, viewer.figures(db))
  Summary {
    id: viewer.audit_id(),
    subject: audit.subject,
    tally: tally(lines, audit.allowance),
    listed_count: work_list(lines, audit.allowance).to_check.size,
    claimed_count: lines.count(line => line.progress is :claimed),
    my_count: viewer.lines(db).count((_, line) => viewer.holds(line)),
    signature: audit.sign_off.map(it => Signature {
      name: account.name_of(db, it.user_id),
      at: it.at,
    }),
    may_manage: viewer.may_manage(),
    may_reopen: viewer.may_reopen(),
  }
}

export query list(user: User, db: State) -> List<Summary> {
  access.viewers(db, user).map(viewer => summary(db, viewer))
}

export query one(user: User, db: State, audit_id: Text) -> Summary {
  summary(db, access.viewer(db, user, audit_id))
}

// Returns the new audit's id.
export mutation start(
  _: Staff,
  edit db: State,
  edit tx: Tx,
  subject: Subject,
  allowance: Tonnes,
) -> Text {
  id = tx.new_id()
  db.audits.insert(id, Audit { subject, allowance, team: [tx.user_id] })
  history.record(
    edit db,
    edit tx,
    id,
    "started the audit, with an allowance of {tonnes(allowance)}",
  )
  id
}

export mutation rename(
  user: User,
  edit db: State,
  edit tx: Tx,
  audit_id: Text,
  change: Edit<Subject>,
) -> Subject {
  audit = access.lead(db, user, audit_id).audit
  subject = change.over(audit.subject)
  if subject == audit.subject { return subject }

  db.audits.put(audit_id, Audit { ..audit, subject })
  deed = "renamed the audit from “{audit.subject.title()}” to “{subject.title()}”"
  history.record(edit db, edit tx, audit_id, deed)
  subject
}

export mutation set_allowance(
  user: User,
  edit db: State,
  edit tx: Tx,
  audit_id: Text,
  change: Edit<Tonnes>,
  reason: Reason,
) -> Tonnes {
  audit = access.lead(db, user, audit_id).audit
  allowance = change.over(audit.allowance)
  if allowance == audit.allowance { return allowance }

  db.audits.put(audit_id, Audit { ..audit, allowance })
  deed = "changed the allowance from {tonnes(audit.allowance)} to {tonnes(allowance)}"
  history.record(edit db, edit tx, audit_id, deed, note: reason)
  allowance
}
