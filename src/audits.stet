// Starting an audit, changing its terms, and seeing where it stands.
import calls { Edit }
import server/backend { Staff, Tx, User }
import ../share/figures { Tally, Tonnes, tally }
import ../share/wording { tonnes }
import ../share/work_list { count_if_corrected, work_list }
import ./access { Viewer }
import ./account
import ./history
import ./roles { Role }
import ./state { Audit, Reason, State }

pub type Subject = state.Subject

pub data Signature { name: Text, at: Moment }

pub data Summary {
  key id: Text,
  subject: Subject,
  tally: Tally,
  has_begun: Bool,
  taken_out: Int,
  listed_count: Int,
  count_if_corrected: Int?,  // This is only given when the errors alone exceed the allowance.
  claimed_count: Int,
  my_count: Int,
  signature: Signature?,
  may_manage: Bool,
  may_reopen: Bool,
}

fn summary(db: State, viewer: Viewer) -> Summary {
  claim result.id == viewer.audit_id() and is_true_to(result, db, viewer.audit)

  (audit, lines) = (viewer.audit, viewer.figures(db))
  totals = tally(lines, audit.allowance)
  Summary {
    id: viewer.audit_id(),
    subject: audit.subject,
    tally: totals,
    has_begun: audit.has_begun(lines),
    taken_out: audit.taken_out,
    listed_count: work_list(lines, audit.allowance).to_check.size,
    count_if_corrected: if totals.verdict is :out_of_reach {
      count_if_corrected(lines, audit.allowance)
    } else {
      none
    },
    claimed_count: lines.count(line => line.progress is :claimed),
    my_count: viewer.lines(db).count((_, line) => viewer.holds(line)),
    signature: audit.sign_off.map(it => Signature {
      name: account.name_in(db, audit, it.user_id),
      at: it.at,
    }),
    may_manage: viewer.may_manage(),
    may_reopen: viewer.may_reopen(),
  }
}

// Whether it has the proved totals, verdict and list, for the lines and the allowance that are
// saved.
spec fn is_true_to(shown: Summary, db: State, audit: Audit) -> Bool {
  figures = state.saved_figures(db, shown.id)
  shown.tally == tally(figures, audit.allowance)
    and shown.taken_out == audit.taken_out
    and shown.listed_count == work_list(figures, audit.allowance).to_check.size
    and shown.claimed_count == figures.count(figure => figure.progress is :claimed)
    and (shown.signature is none) == (audit.sign_off is none)
    and if audit.sign_off is some(signed) and signed.names.get(signed.user_id) is some(name) {
      shown.signature?.name == name
    }
}

export query list(user: User, db: State) -> List<Summary> {
  claim if succeeds {
    every shown in result {
      db.audits.row(shown.id) is some(audit)
        and (audit.team.has(user.id) or user.role >= Role.admin.rank())
        and is_true_to(shown, db, audit)
    }
  }

  access.viewers(db, user).map(viewer => summary(db, viewer))
}

export query one(user: User, db: State, audit_id: Text) -> Summary {
  claim if succeeds {
    result.id == audit_id
      and db.audits.row(audit_id) is some(audit)
      and is_true_to(result, db, audit)
  }

  summary(db, access.viewer(db, user, audit_id))
}

// Returns the new audit's id.
export mutation start(
  _: Staff,
  edit db: State,
  edit tx: Tx,
  subject: Subject,
  allowance: Tonnes,
) -> Text {
  id = tx.new_id()
  db.audits.insert(id, Audit { subject, allowance, team: [tx.user_id] })
  history.record(
    edit db,
    edit tx,
    id,
    "started the audit, with an allowance of {tonnes(allowance)}",
  )
  id
}

export mutation rename(
  user: User,
  edit db: State,
  edit tx: Tx,
  audit_id: Text,
  change: Edit<Subject>,
) -> Subject {
  audit = access.lead(db, user, audit_id).audit
  subject = change.over(audit.subject)
  if subject == audit.subject { return subject }

  db.audits.put(audit_id, Audit { ..audit, subject })
  deed = "renamed the audit from “{audit.subject.title()}” to “{subject.title()}”"
  history.record(edit db, edit tx, audit_id, deed)
  subject
}

export mutation set_allowance(
  user: User,
  edit db: State,
  edit tx: Tx,
  audit_id: Text,
  change: Edit<Tonnes>,
  reason: Reason,
) -> Tonnes {
  audit = access.lead(db, user, audit_id).audit
  allowance = change.over(audit.allowance)
  if allowance == audit.allowance { return allowance }

  db.audits.put(audit_id, Audit { ..audit, allowance })
  deed = "changed the allowance from {tonnes(audit.allowance)} to {tonnes(allowance)}"
  history.record(edit db, edit tx, audit_id, deed, note: reason)
  allowance
}
