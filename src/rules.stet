// What each rule in `State.rules` demands of a change. In `all_changes`, a row is none before it's
// added, and after it's removed.
part of state

fn names_are_own(before: State, after: State, tx: saved_state.Tx) -> Bool {
  tx.role >= Role.lead.rank()
    or after.names.all_changes(before.names, (id, _, _) => id == tx.user_id)
}

fn leads_change_audits(before: State, after: State, tx: saved_state.Tx) -> Bool {
  after.audits.all_changes(before.audits, (_, old_audit, _) => {
    tx.role >= Role.lead.rank() and old_audit?.admits(tx.user_id, tx.role) != false
  })
}

// ## The history

fn changes_are_recorded(before: State, after: State) -> Bool {
  after.audits.all_changes(before.audits, (id, _, _) => has_new_entry(before, after, id))
}

fn has_new_entry(before: State, after: State, audit_id: Str) -> Bool {
  after.history.count_under(audit_id) > before.history.count_under(audit_id)
}

fn history_only_grows(before: State, after: State, tx: saved_state.Tx) -> Bool {
  after.history.all_changes(before.history, (key, old_row, new_row) => {
    old_row is none
      and new_row is some(row)
      and row.owner == key.0
      and inside(row).user_id == tx.user_id
  })
}

// The rules look inside every audit's rows. A claim in main.stet keeps other code from using this.
fn inside<T: Copy + Owned>(stored: Private<T>) -> T {
  stored.read(private_rows.read_as(stored.owner)) else never
}
