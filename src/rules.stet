// What each rule in `State.rules` demands of a change, in the same order and under the same
// headings. A heading's own helpers follow its rules, and the shared ones are at the end. In
// `all_changes`, a row is none before it's added, and after it's removed.
part of state

// ## People's names

fn names_are_own(before: State, after: State, tx: saved_state.Tx) -> Bool {
  after.names.all_changes(before.names, (id, old_name, _) => {
    least = if old_name is none { Role.lead } else { Role.admin }
    id == tx.user_id or tx.role >= least.rank()
  })
}

fn new_names_are_free(before: State, after: State) -> Bool {
  after.names.all_changes(before.names, (id, _, new_name) => {
    name = new_name else return true
    not is_name_taken(after.names, name, id)
  })
}

fn new_names_are_legible(before: State, after: State) -> Bool {
  after.names.all_changes(before.names, (_, _, new_name) => {
    name = new_name else return true
    is_legible(name)
  })
}

// ## Audits and their teams

fn leads_change_audits(before: State, after: State, tx: saved_state.Tx) -> Bool {
  after.audits.all_changes(before.audits, (_, old_audit, new_audit) => {
    (tx.role >= Role.lead.rank() or only_notes_a_claim(old_audit, new_audit))
      and old_audit?.admits(tx.user_id, tx.role) != false
  })
}

fn audits_are_kept(before: State, after: State) -> Bool {
  after.audits.all_changes(before.audits, (_, _, new_audit) => new_audit is not none)
}

// Someone who is off the team can't reach their lines, so that would be a way to take one from
// them.
fn holders_stay_on_team(before: State, after: State, tx: saved_state.Tx) -> Bool {
  after.audits.all_changes(before.audits, (id, old_audit, new_audit) => {
    (some(earlier), some(audit)) = (old_audit, new_audit) else return true
    earlier.team.all(person_id => {
      audit.team.has(person_id)
        or (person_id != tx.user_id and not holds_a_line(after, id, person_id))
    })
  })
}

fn holds_a_line(db: State, audit_id: Str, person_id: Str) -> Bool {
  rows_under(db.lines, audit_id).any(((_, row)) => {
    inside(row).work is :claimed(hold) and hold.user_id == person_id
  })
}

// ## Reported lines

fn team_touches_lines(before: State, after: State, tx: saved_state.Tx) -> Bool {
  after.lines.all_changes(before.lines, (key, _, new_row) => {
    before.audits.get(key.0)?.admits(tx.user_id, tx.role) == true
      and (new_row is none or new_row?.owner == key.0)
  })
}

fn leads_enter_figures(before: State, after: State, tx: saved_state.Tx) -> Bool {
  after.lines.all_changes(before.lines, (_, old_row, new_row) => {
    (old_line, new_line) = (line_in(old_row), line_in(new_row))
    old_line?.details == new_line?.details
      or (tx.role >= Role.lead.rank() and is_edit_or_new_figure(old_line, new_line))
  })
}

fn is_edit_or_new_figure(old_line: Line?, new_line: Line?) -> Bool {
  if old_line is some(earlier) and earlier.work is :checked(_) {
    return new_line is some(line)
      and line.work == earlier.work
      and line.details == LineDetails { ..earlier.details, reported: line.details.reported }
  }

  old_line?.work is none | some(:open) and new_line?.work is none | some(:open)
}

// ## Claiming lines

fn claims_come_from_list(before: State, after: State, tx: saved_state.Tx) -> Bool {
  after.lines.all_changes(before.lines, (key, old_row, new_row) => {
    some(:claimed(hold)) = line_in(new_row)?.work else return true
    if only_loses_spot_check(old_row, new_row) { return true }
    hold.user_id == tx.user_id
      and before.audits.get(key.0) is some(audit)
      and is_listed(figures_of(before, key.0), audit.allowance, key.1)
  })
}

// A change that ends a claim may touch nothing else that the list depends on. So no claim is lost
// to a new allowance, a new line or another line's result.
fn claims_end_on_purpose(before: State, after: State, tx: saved_state.Tx) -> Bool {
  after.lines.all_changes(before.lines, (key, old_row, new_row) => {
    some(:claimed(hold)) = line_in(old_row)?.work else return true
    if only_loses_spot_check(old_row, new_row) { return true }
    is_taken_back = tx.role >= Role.lead.rank() and line_in(new_row)?.work is some(:open)
    (hold.user_id == tx.user_id or is_taken_back)
      and after.lines.all_changes(before.lines, (other, _, _) => other == key)
      and after.audits.all_changes(before.audits, (_, old_audit, new_audit) => {
        only_notes_a_claim(old_audit, new_audit)
      })
  })
}

// ## Results

fn results_are_own(before: State, after: State, tx: saved_state.Tx) -> Bool {
  after.lines.all_changes(before.lines, (_, old_row, new_row) => {
    old_work = line_in(old_row)?.work
    some(:checked(outcome)) = line_in(new_row)?.work else return old_work is not some(:checked(_))
    may_enter = match old_work {
      some(:claimed(hold)) => hold.user_id == tx.user_id
      some(:checked(earlier)) if earlier == outcome => return true
      some(:checked(earlier)) => earlier.user_id == tx.user_id or tx.role >= Role.lead.rank()
      some(:open) | none => false
    }

    may_enter and outcome.user_id == tx.user_id
  })
}

fn first_figures_are_kept(before: State, after: State) -> Bool {
  after.lines.all_changes(before.lines, (_, old_row, new_row) => {
    (some(earlier), some(line)) = (line_in(old_row), line_in(new_row)) else return true
    line.first_checked() is none
      or line.first_checked() == (earlier.first_checked() else earlier.details.reported)
  })
}

// A correction can wipe out an error, so the note that the result already had won't do.
fn corrections_have_reasons(before: State, after: State) -> Bool {
  after.lines.all_changes(before.lines, (key, old_row, new_row) => {
    some(:checked(earlier)) = line_in(old_row)?.work else return true
    some(:checked(outcome)) = line_in(new_row)?.work else return true
    if outcome == earlier { return true }
    reason = outcome.finding.note
    shows_something(reason)
      and person_or_note_key(reason) != person_or_note_key(earlier.finding.note)
      and is_recorded_with(before, after, key.0, note => note == reason)
  })
}

// ## Revised reports
// These look at the new entries once, and not for each line of a report. `changes_are_recorded`
// demands an entry for each audit that changed.

fn checked_figures_need_revisions(before: State, after: State) -> Bool {
  is_revision = all_new_entries(before, after, entry => {
    not entry.differences.is_empty() and shows_something(entry.note)
  })

  after.lines.all_changes(before.lines, (_, old_row, new_row) => {
    earlier = line_in(old_row) else return true
    is_revision or earlier.work is not :checked(_) or line_in(new_row)?.details == earlier.details
  })
}

fn revisions_leave_work_alone(before: State, after: State) -> Bool {
  is_no_revision = all_new_entries(before, after, entry => entry.differences.is_empty())
  after.lines.all_changes(before.lines, (_, old_row, new_row) => {
    old_work = line_in(old_row)?.work else :open
    is_no_revision
      or (old_work is not :claimed(_) and old_work == (line_in(new_row)?.work else :open))
  })
}

// ## Tonnes that are taken out

// A checked line stays checked, so only a claim that ends with no result could undo a beginning.
fn begun_work_stays_begun(before: State, after: State) -> Bool {
  is_never_cleared = after.audits.all_changes(before.audits, (_, old_audit, new_audit) => {
    old_audit?.has_had_claim != true or new_audit?.has_had_claim == true
  })

  is_never_cleared and after.lines.all_changes(before.lines, (key, old_row, new_row) => {
    line_in(old_row)?.work is not some(:claimed(_))
      or line_in(new_row)?.work is some(:claimed(_) | :checked(_))
      or after.audits.get(key.0)?.has_had_claim == true
  })
}

// This rule and the next find the audits that changed by their new entries, which
// `changes_are_recorded` demands. So whether work has begun is worked out once, and not for each
// line of a batch.
fn taking_out_has_reasons(before: State, after: State) -> Bool {
  is_explained = after.history.all_changes(before.history, (key, _, new_row) => {
    not is_under_way(before, key.0) or (new_row is some(row) and shows_something(inside(row).note))
  })

  after.lines.all_changes(
    before.lines,
    (_, old_row, new_row) => not is_removed_or_lowered(old_row, new_row) or is_explained,
  )
}

// This says that the total goes up, and the next rule says by how much.
fn taking_out_is_counted(before: State, after: State) -> Bool {
  is_counted = after.history.all_changes(before.history, (key, _, _) => {
    not is_under_way(before, key.0)
      or total_taken_out(after, key.0) > total_taken_out(before, key.0)
  })

  after.lines.all_changes(before.lines, (_, old_row, new_row) => {
    earlier = old_row else return true
    is_counted or not is_removed_or_lowered(old_row, new_row) or reported_in(earlier) == 0
  })
}

fn total_taken_out_is_exact(before: State, after: State) -> Bool {
  after.audits.all_changes(before.audits, (id, old_audit, new_audit) => {
    (old_audit?.taken_out else 0) == (new_audit?.taken_out else 0)
      or (is_under_way(before, id) and counts_whole_loss(before, after, id))
  })
}

fn is_under_way(db: State, audit_id: Str) -> Bool {
  claim result
    == (db.audits.row(audit_id) is some(audit) and work_has_begun(audit, db.lines, audit_id))

  db.audits.get(audit_id) is some(audit) and audit.has_begun(figures_of(db, audit_id))
}

fn counts_whole_loss(before: State, after: State, audit_id: Str) -> Bool {
  only_loses = after.lines.all_changes(before.lines, (key, old_row, new_row) => {
    key.0 == audit_id and is_removed_or_lowered(old_row, new_row)
  })

  // In the net change, tonnes that were added would hide some of those that left. So a change that
  // has both is counted line by line.
  counted = total_taken_out(after, audit_id) - total_taken_out(before, audit_id)
  (only_loses and counted == -after.lines.total_change(before.lines, reported_in))
    or counted == tonnes_lost(before.lines, after.lines, audit_id)
}

fn tonnes_lost(before: Lines, after: Lines, audit_id: Str) -> Int {
  claim result == total_lost(before, after, audit_id)

  rows_under(before, audit_id).sum(((key, row)) => lost_from(row, after.get(key)))
}

// What claims mean by the tonnes that have left an audit.
pub spec fn total_lost(before: Lines, after: Lines, audit_id: Str) -> Int {
  rows_under(before, audit_id).sum(((key, row)) => lost_from(row, after.row(key)))
}

pub fn lost_from(row: Private<Line>, new_row: Private<Line>?) -> Int {
  max(0, reported_in(row) - (if new_row is some(kept) { reported_in(kept) } else { 0 }))
}

fn is_removed_or_lowered(old_row: Private<Line>?, new_row: Private<Line>?) -> Bool {
  earlier = old_row else return false
  row = new_row else return true
  reported_in(row) < reported_in(earlier)
}

fn total_taken_out(db: State, audit_id: Str) -> Int { db.audits.get(audit_id)?.taken_out else 0 }

// ## Spot checks

fn leads_ask_for_spot_checks(before: State, after: State, tx: saved_state.Tx) -> Bool {
  after.lines.all_changes(before.lines, (key, old_row, new_row) => {
    line = line_in(new_row) else return true
    reason = line.spot_check else return true
    earlier = line_in(old_row) else return false
    if earlier.spot_check is some(standing) { return reason == standing }
    tx.role >= Role.lead.rank()
      and earlier.work is :open
      and line == Line { ..earlier, spot_check: reason }
      and shows_something(reason)
      and is_recorded_with(before, after, key.0, note => note == reason)
  })
}

// A withdrawal may touch no other line. So no spot check is lost to an edit, a removal or a revised
// report, though those can be a lead's and have a reason too.
fn spot_checks_stand(before: State, after: State, tx: saved_state.Tx) -> Bool {
  after.lines.all_changes(before.lines, (key, old_row, new_row) => {
    if line_in(old_row)?.spot_check is none { return true }
    line = line_in(new_row) else return false
    if line.spot_check is not none or line.work is :checked(_) { return true }
    tx.role >= Role.lead.rank()
      and only_loses_spot_check(old_row, new_row)
      and after.lines.all_changes(before.lines, (other, _, _) => other == key)
      and is_recorded_with(before, after, key.0, note => shows_something(note))
  })
}

// The verdict covers this too. This is about the harm, so it looks at the rows themselves.
fn signed_audits_have_no_spot_checks(before: State, after: State) -> Bool {
  after.audits.all_changes(before.audits, (id, _, new_audit) => {
    new_audit?.sign_off is none
      or rows_under(after.lines, id).all(((_, row)) => inside(row).spot_check is none)
  })
}

// ## Signing off

fn only_complete_work_is_signed(before: State, after: State, tx: saved_state.Tx) -> Bool {
  after.audits.all_changes(before.audits, (id, _, new_audit) => {
    audit = new_audit else return true
    signed = audit.sign_off else return true
    lines = figures_of(after, id)
    signed.user_id == tx.user_id
      and tally(lines, audit.allowance).verdict is :complete
      and not lines.any(line => line.progress is :claimed)
  })
}

fn sign_offs_keep_names(before: State, after: State) -> Bool {
  after.audits.all_changes(before.audits, (id, _, new_audit) => {
    signed = new_audit?.sign_off else return true
    keeps_name(signed, after, signed.user_id) and rows_under(after.lines, id).all(((_, row)) => {
      :checked(outcome) = inside(row).work else return true
      keeps_name(signed, after, outcome.user_id)
    })
  })
}

fn signed_audits_are_frozen(before: State, after: State) -> Bool {
  is_at_most_reopened = after.audits.all_changes(before.audits, (_, old_audit, new_audit) => {
    audit = old_audit else return true
    audit.sign_off is none or new_audit == Audit { ..audit, sign_off: none }
  })

  is_at_most_reopened
    and after.lines.all_changes(
      before.lines,
      (key, _, _) => before.audits.get(key.0)?.sign_off is none,
    )
}

fn keeps_name(signed: SignOff, db: State, user_id: Str) -> Bool {
  signed.names.get(user_id) is some(kept) and (db.names.get(user_id) else kept) == kept
}

// ## The history

fn changes_are_recorded(before: State, after: State) -> Bool {
  after.audits.all_changes(before.audits, (id, _, _) => has_new_entry(before, after, id))
    and after.lines.all_changes(before.lines, (key, _, _) => has_new_entry(before, after, key.0))
}

fn new_terms_have_reasons(before: State, after: State) -> Bool {
  after.audits.all_changes(before.audits, (id, old_audit, new_audit) => {
    (some(earlier), some(audit)) = (old_audit, new_audit) else return true
    is_reopened = earlier.sign_off is not none and audit.sign_off is none
    (audit.allowance == earlier.allowance and not is_reopened)
      or is_recorded_with(before, after, id, note => shows_something(note))
  })
}

// Other rules cover each way that's known. This is about the harm, however it comes about.
fn errors_shrink_on_record(before: State, after: State) -> Bool {
  is_explained = all_new_entries(before, after, entry => shows_something(entry.note))
  after.lines.all_changes(
    before.lines,
    (_, old_row, new_row) => is_explained or error_in(new_row) >= error_in(old_row),
  )
}

fn history_only_grows(before: State, after: State, tx: saved_state.Tx) -> Bool {
  after.history.all_changes(before.history, (key, old_row, new_row) => {
    (none, some(row)) = (old_row, new_row) else return false
    entry = inside(row)
    row.owner == key.0
      and entry.user_id == tx.user_id
      and entry.at == tx.now
      and (before.names.get(tx.user_id) else entry.name) == entry.name
  })
}

fn error_in(row: Private<Line>?) -> Int {
  line = line_in(row) else return 0
  :checked(outcome) = line.work else return 0
  (line.details.reported - outcome.finding.supported).abs()
}

// ## Helpers that are shared

// The rules look inside every audit's rows. A claim in main.stet keeps other code from using this.
fn inside<T: Copy + Owned>(stored: Private<T>) -> T {
  stored.read(private_rows.read_as(stored.owner)) else never
}

pub fn line_in(row: Private<Line>?) -> Line? { inside(try row) }

pub fn reported_in(row: Private<Line>) -> Int { inside(row).details.reported }

fn figures_of(db: State, audit_id: Str) -> List<Figure> {
  figures_in(db.lines, private_rows.read_as(audit_id))
}

fn only_notes_a_claim(old_audit: Audit?, new_audit: Audit?) -> Bool {
  old_audit is some(audit) and new_audit == Audit { ..audit, has_had_claim: true }
}

fn only_loses_spot_check(old_row: Private<Line>?, new_row: Private<Line>?) -> Bool {
  line_in(old_row) is some(earlier)
    and earlier.spot_check is not none
    and line_in(new_row) == Line { ..earlier, spot_check: none }
}

fn has_new_entry(before: State, after: State, audit_id: Str) -> Bool {
  after.history.count_under(audit_id) > before.history.count_under(audit_id)
}

// Whether the change adds to this audit's history, and all that it adds has such a note.
fn is_recorded_with(before: State, after: State, audit_id: Str, fits: fn(Str) -> Bool) -> Bool {
  has_new_entry(before, after, audit_id)
    and after.history.all_changes(before.history, (key, _, new_row) => {
      key.0 != audit_id or (new_row is some(row) and fits(inside(row).note))
    })
}

fn all_new_entries(before: State, after: State, fits: fn(Entry) -> Bool) -> Bool {
  after.history.all_changes(
    before.history,
    (_, _, new_row) => new_row is some(row) and fits(inside(row)),
  )
}
