// What the server saves, and the rules that it follows. Rows are held in memory, and each change is
// synced to a log on disk before the reply is sent.
part rules

import server/members
import server/private_rows { Private, Reader }
import server/saved_state
import server/store
import ../share/figures { Tonnes }
import ./roles { Role }

// A form shows the message that follows each `where`.
pub type UserName = Text
  where not it.is_blank() and it.char_count() <= 100, "Enter a name of up to 100 characters."

pub type Title = Text
  where not it.is_blank() and it.char_count() <= 120, "Enter between 1 and 120 characters."

// Whose report is being audited, and for when.
pub data Subject { company: Title, period: Title }

// `team` has the ids of everyone who works on the audit, including its leads.
pub data Audit { subject: Subject, allowance: Tonnes, team: List<Text> }

// Whether this person may see the audit and work on it.
pub fn Audit.admits(self, user_id: Str, rank: Int) -> Bool {
  rank >= Role.admin.rank() or @team.has(user_id)
}

// One change to an audit. It's kept in words, with the name that its maker had then, so that later
// edits can't alter how it reads.
pub data Entry { user_id: Text, name: Text, at: Moment, deed: Text, note: Text }

// Each private row's owner is its audit, whose id also begins its key.
pub type State {
  // By user id. Show these to others, and not email addresses.
  pub names: store.Table<Text, UserName> = store.Table(),
  pub audits: store.Table<Text, Audit> = store.Table(),  // by id
  pub history: store.Table<(Text, Text), Private<Entry>> = store.Table(),
}

pub State is store.Tables

pub const database = saved_state.Database<State>.new()

// Users sign in with an email address that they've shown is theirs. Their session is in a cookie.
pub const store_options: saved_state.Options = saved_state.Options {
  members: members.Options {
    token_transport: :cookie,
    names: :confirmed_emails,
    // So that an admin who leaves can be removed by another. Any admin can then demote or disable
    // the rest, so say that in your README.
    top_role: Role.admin.rank(),
  },
}

pub State is saved_state.Stored {
  keeps_members = true
  keeps_jobs = true
  staff_role = Role.lead.rank()  // The lowest rank for an export that takes `Staff`.

  // This runs after every change, whichever mutation, job or sign-up made it, and nothing is saved
  // if a rule is broken. It's also proved that none of them can break one. rules.stet spells them
  // out.
  fn rules(before: State, after: State, edit tx: saved_state.Tx) {
    // A new table won't compile until it's listed here, so give it a rule then.
    State { names: _, audits: _, history: _ } = after

    kept_names =
      tx.keeps_rule("only a lead can set someone else's name", names_are_own(before, after, tx))
    proved require kept_names

    kept_leads = tx.keeps_rule(
      "only a lead starts an audit, or changes one that they're on",
      leads_change_audits(before, after, tx),
    )
    proved require kept_leads

    kept_record = tx.keeps_rule(
      "every change to an audit goes in its history",
      changes_are_recorded(before, after),
    )
    proved require kept_record

    kept_history = tx.keeps_rule(
      "the history only grows, and only in one's own name",
      history_only_grows(before, after, tx),
    )
    proved require kept_history
  }
}
