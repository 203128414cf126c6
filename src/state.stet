// What the server saves, and the rules that it follows. Rows are held in memory, and each change is
// synced to a log on disk before the reply is sent.
import server/members
import server/saved_state
import server/store
import ../share/figures { Tonnes }
import ./roles { Role }

// A form shows the message that follows each `where`.
pub type UserName = Text
  where not it.is_blank() and it.char_count() <= 100, "Enter a name of up to 100 characters."

pub type Title = Text
  where not it.is_blank() and it.char_count() <= 120, "Enter between 1 and 120 characters."

// Whose report is being audited, and for when.
pub data Subject { company: Title, period: Title }

// `team` has the ids of everyone who works on the audit, including its leads.
pub data Audit { subject: Subject, allowance: Tonnes, team: List<Text> }

// Whether this person may see the audit and work on it.
pub fn Audit.admits(self, user_id: Str, rank: Int) -> Bool {
  rank >= Role.admin.rank() or @team.has(user_id)
}

pub type State {
  // By user id. Show these to others, and not email addresses.
  pub names: store.Table<Text, UserName> = store.Table(),
  pub audits: store.Table<Text, Audit> = store.Table(),  // by id
}

pub State is store.Tables

pub const database = saved_state.Database<State>.new()

// Users sign in with an email address that they've shown is theirs. Their session is in a cookie.
pub const store_options: saved_state.Options = saved_state.Options {
  members: members.Options {
    token_transport: :cookie,
    names: :confirmed_emails,
    // So that an admin who leaves can be removed by another. Any admin can then demote or disable
    // the rest, so say that in your README.
    top_role: Role.admin.rank(),
  },
}

pub State is saved_state.Stored {
  keeps_members = true
  keeps_jobs = true
  staff_role = Role.lead.rank()  // The lowest rank for an export that takes `Staff`.

  // This runs after every change, whichever mutation, job or sign-up made it. If a rule is broken,
  // nothing is saved. To add a rule, copy one of these, and test it in state.tests.
  fn rules(before: State, after: State, edit tx: saved_state.Tx) {
    // A new table won't compile until it's listed here. Give it a rule, or write `name: _`.
    State { names, audits } = after

    only_own_name = names.all_changes(before.names, (member_id, _, _) => member_id == tx.user_id)
    tx.guard_rule(
      "only a lead can set someone else's name",
      only_own_name or tx.role >= Role.lead.rank(),
    )

    only_leads = audits.all_changes(before.audits, (_, old_audit, _) => {
      tx.role >= Role.lead.rank() and old_audit?.admits(tx.user_id, tx.role) != false
    })

    kept_only_leads =
      tx.keeps_rule("only a lead starts an audit, or changes one that they're on", only_leads)
    proved require kept_only_leads
  }
}
