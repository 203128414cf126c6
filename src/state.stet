// What the server saves, and the rules that it follows. Rows are held in memory, and each change is
// synced to a log on disk before the reply is sent.
part rules

import server/members
import server/private_rows { Private, Reader }
import server/saved_state
import server/store
import ../share/figures { Figure, Progress, Tonnes, tally }
import ../share/legibility { is_legible, person_or_note_key, shows_something }
import ../share/line_details { LineDetails, Title }
import ../share/work_list { is_listed }
import ./roles { Role }

// A form shows the message that follows each `where`.
pub type UserName = Text
  where not it.is_blank() and it.char_count() <= 100, "Enter a name of up to 100 characters."

// Work is shown under people's names, so nobody may take one that reads like someone else's.
pub fn is_name_taken(names: store.Table<Text, UserName>, name: Str, user_id: Str) -> Bool {
  claim result == any other_id: Text {
    other_id != user_id
      and names.row(other_id) is some(other)
      and person_or_note_key(other) == person_or_note_key(name)
  }

  (wanted, rows) = (person_or_note_key(name), names.all().to_list())
  prove every (id, other) in rows { identical(names.row(id), some(other)) }
  rows.any(((id, other)) => id != user_id and person_or_note_key(other) == wanted)
}

pub type Note = Text where it.char_count() <= 1_000, "Keep this to 1,000 characters."

pub type Reason = Text
  where shows_something(it) and it.char_count() <= 1_000,
    "Give a reason, in up to 1,000 characters."

// Whose report is being audited, and for when.
pub data Subject { company: Title, period: Title }

pub fn Subject.title(self) -> Text { "{@company}, {@period}" }

// `names` has what the signer, and whoever entered each result, were called then, by user id.
// Earlier releases left it empty.
pub data SignOff { user_id: Text, at: Moment, names: Map<Text, Text> = Map() }

pub data Audit {
  subject: Subject,
  allowance: Tonnes,
  team: List<Text>,  // The ids of everyone who works on it, including its leads.
  last_line_number: Size = 0,
  sign_off: SignOff? = none,
  has_had_claim: Bool = false,  // Earlier releases didn't set this, so ask `has_begun`.
  taken_out: Int = 0,           // The tonnes that have been removed or lowered since work began.
}

// Whether its work has begun, given its lines.
pub fn Audit.has_begun(self, figures: [Figure]) -> Bool {
  @has_had_claim or figures.any(figure => figure.progress is not :open)
}

// Whether this person may see the audit and work on it.
pub fn Audit.admits(self, user_id: Str, rank: Int) -> Bool {
  rank >= Role.admin.rank() or @team.has(user_id)
}

// One person's claim on a line. `id` tells it from any earlier or later claim on the same line.
pub data Hold { id: Text, user_id: Text, since: Moment }

pub data Finding { supported: Tonnes, note: Note = "" }
pub data Outcome { user_id: Text, at: Moment, finding: Finding }

// Whether a line is on the list isn't saved, so a change in the list has nothing to overwrite.
pub type Work = open | claimed(Hold) | checked(Outcome)

pub data Line {
  details: LineDetails,
  work: Work = :open,
  checked_against: Tonnes? = none,  // Earlier releases didn't set this, so ask `first_checked`.
  spot_check: Note? = none,         // While one stands, this is the reason that a lead gave for it.
} where spot_check is none or work is not :checked(_)

// The figure that the company had reported when the line's first result came in.
pub fn Line.first_checked(self) -> Tonnes? {
  if @work is not :checked(_) { return none }
  @checked_against else @details.reported
}

pub fn Line.is_held_by(self, user_id: Str) -> Bool {
  @work is :claimed(hold) and hold.user_id == user_id
}

fn Line.figure(self, number: Int) -> Figure {
  progress: Progress = match @work {
    :open => :open
    :claimed(_) => :claimed
    :checked(outcome) => :checked(outcome.finding.supported)
  }

  Figure {
    number,
    reported: @details.reported,
    progress,
    first_checked: @first_checked(),
    has_spot_check: @spot_check is not none,
  }
}

pub type Lines = store.Table<(Text, Int), Private<Line>>

// What claims mean by one of an audit's lines.
pub spec fn saved_line(lines: Lines, audit_id: Str, number: Int) -> Line? {
  (try lines.row((audit_id, number))).read(private_rows.read_as(audit_id))
}

// All of one audit's rows, once each, and no other's.
pub fn rows_under(lines: Lines, audit_id: Str) -> List<((Text, Int), Private<Line>)> {
  claim every (key, row) in result { key.0 == audit_id and identical(lines.row(key), some(row)) }
  claim every number: Int {
    lines.row((audit_id, number)) is none or any (key, _) in result { key.1 == number }
  }

  claim result.all_distinct(((key, _)) => key.1)

  lines.all().under(audit_id).to_list()
}

// The figures of the audit that `reader` is for.
pub fn figures_in(lines: Lines, reader: Reader) -> List<Figure> {
  // The rules and the mutations both go by these, so only these claims would notice a slip here.
  claim every figure in result {
    saved_line(lines, reader.owner, figure.number) is some(line) and stands_for(figure, line)
  }

  claim every number: Int {
    lines.row((reader.owner, number)) is none or any figure in result { figure.number == number }
  }

  claim result.all_distinct(figure => figure.number)

  rows_under(lines, reader.owner).map(((key, stored)) => {
    line = stored.read(reader) else panic("a line is kept under its own audit")
    line.figure(key.1)
  })
}

// What claims mean by an audit's figures.
pub spec fn saved_figures(db: State, audit_id: Str) -> [Figure] {
  figures_in(db.lines, private_rows.read_as(audit_id))
}

// What claims mean by an audit whose work has begun.
pub spec fn work_has_begun(audit: Audit, lines: Lines, audit_id: Str) -> Bool {
  opaque

  audit.has_had_claim or any number: Int {
    saved_line(lines, audit_id, number)?.work is some(:claimed(_) | :checked(_))
  }
}

spec fn stands_for(figure: Figure, line: Line) -> Bool {
  figure.reported == line.details.reported
    and figure.first_checked == line.first_checked()
    and figure.has_spot_check == (line.spot_check is not none)
    and match figure.progress {
      :open => line.work is :open
      :claimed => line.work is :claimed(_)
      :checked(supported) =>
        line.work is :checked(outcome) and outcome.finding.supported == supported
    }
}

// One change to an audit. It's kept in words, with the name that its maker had then, so that later
// edits can't alter how it reads.
pub data Entry {
  user_id: Text,
  name: Text,
  at: Moment,
  deed: Text,
  detail: Text = "",
  differences: List<Text> = [],  // Only a revised report has these.
  note: Text,
}

// Each private row's owner is its audit, whose id also begins its key.
pub type State {
  // By user id. Show these to others, and not email addresses.
  pub names: store.Table<Text, UserName> = store.Table(),
  pub audits: store.Table<Text, Audit> = store.Table(),  // by id
  pub lines: Lines = store.Table(),
  pub history: store.Table<(Text, Text), Private<Entry>> = store.Table(),
}

pub State is store.Tables

pub fn State.put_line(edit self, audit_id: Str, number: Int, take line: Line) {
  spec given = line
  @lines.put((audit_id, number), Private(audit_id, line))

  // This and the step in `Viewer.line` tell the rules' proofs what a row held, before and after.
  prove identical(line_in(@lines.row((audit_id, number))), some(given))
}

pub const database = saved_state.Database<State>.new()

// Users sign in with an email address that they've shown is theirs. Their session is in a cookie.
pub const store_options: saved_state.Options = saved_state.Options {
  members: members.Options {
    token_transport: :cookie,
    names: :confirmed_emails,
    // So that an admin who leaves can be removed by another. Any admin can then demote or disable
    // the rest, so say that in your README.
    top_role: Role.admin.rank(),
  },
}

pub State is saved_state.Stored {
  keeps_members = true
  keeps_jobs = true
  staff_role = Role.lead.rank()  // The lowest rank for an export that takes `Staff`.

  // This runs after every change, whichever mutation, job or sign-up made it, and nothing is saved
  // if a rule is broken. It's also proved that none of them can break one. Under the same
  // headings, rules.stet spells each one out, and state.tests breaks it on purpose.
  fn rules(before: State, after: State, edit tx: saved_state.Tx) {
    // A new table won't compile until it's listed here, so give it a rule then.
    State { names: _, audits: _, lines: _, history: _ } = after

    // ## People's names

    kept_names_are_own = tx.keeps_rule(
      "only a lead names someone else, and only an admin renames them",
      names_are_own(before, after, tx),
    )
    proved require kept_names_are_own

    kept_new_names_are_free =
      tx.keeps_rule("nobody takes a name that someone else has", new_names_are_free(before, after))
    proved require kept_new_names_are_free

    kept_new_names_are_legible =
      tx.keeps_rule("a new name is legible", new_names_are_legible(before, after))
    proved require kept_new_names_are_legible

    // ## Audits and their teams

    kept_leads_change_audits = tx.keeps_rule(
      "only a lead starts an audit, or changes one that they're on",
      leads_change_audits(before, after, tx),
    )
    proved require kept_leads_change_audits

    kept_audits_are_kept =
      tx.keeps_rule("an audit is never deleted", audits_are_kept(before, after))
    proved require kept_audits_are_kept

    kept_holders_stay_on_team = tx.keeps_rule(
      "nobody is taken off a team while they hold a line, or takes themselves off",
      holders_stay_on_team(before, after, tx),
    )
    proved require kept_holders_stay_on_team

    // ## Reported lines

    kept_team_touches_lines =
      tx.keeps_rule("only an audit's team touches its lines", team_touches_lines(before, after, tx))
    proved require kept_team_touches_lines

    kept_leads_enter_figures = tx.keeps_rule(
      "only a lead changes what was reported, and once it's claimed, only a checked line's tonnes",
      leads_enter_figures(before, after, tx),
    )
    proved require kept_leads_enter_figures

    // ## Claiming lines

    kept_claims_come_from_list = tx.keeps_rule(
      "a line is only claimed from the list, and for oneself",
      claims_come_from_list(before, after, tx),
    )
    proved require kept_claims_come_from_list

    kept_claims_end_on_purpose = tx.keeps_rule(
      "a claim only ends when its holder or a lead ends it on purpose",
      claims_end_on_purpose(before, after, tx),
    )
    proved require kept_claims_end_on_purpose

    // ## Results

    kept_results_are_own = tx.keeps_rule(
      "a result is its author's own, and a checked line stays checked",
      results_are_own(before, after, tx),
    )
    proved require kept_results_are_own

    kept_first_figures_are_kept = tx.keeps_rule(
      "a line keeps the figure that it was first checked against",
      first_figures_are_kept(before, after),
    )
    proved require kept_first_figures_are_kept

    kept_corrections_have_reasons = tx.keeps_rule(
      "a correction has a reason of its own, which goes in the history",
      corrections_have_reasons(before, after),
    )
    proved require kept_corrections_have_reasons

    // ## Revised reports

    kept_checked_figures_need_revisions = tx.keeps_rule(
      "a checked line's tonnes only change by a revised report, with its reason in the history",
      checked_figures_need_revisions(before, after),
    )
    proved require kept_checked_figures_need_revisions

    kept_revisions_leave_work_alone = tx.keeps_rule(
      "a revised report changes no result, and touches no claimed line",
      revisions_leave_work_alone(before, after),
    )
    proved require kept_revisions_leave_work_alone

    // ## Tonnes that are taken out

    kept_begun_work_stays_begun =
      tx.keeps_rule("work that has begun stays begun", begun_work_stays_begun(before, after))
    proved require kept_begun_work_stays_begun

    kept_taking_out_has_reasons = tx.keeps_rule(
      "once work has begun, removing or lowering a line has a reason in the history",
      taking_out_has_reasons(before, after),
    )
    proved require kept_taking_out_has_reasons

    kept_taking_out_is_counted = tx.keeps_rule(
      "once work has begun, tonnes that leave add to the total taken out",
      taking_out_is_counted(before, after),
    )
    proved require kept_taking_out_is_counted

    kept_total_taken_out_is_exact = tx.keeps_rule(
      "the total taken out only changes by exactly the tonnes that leave",
      total_taken_out_is_exact(before, after),
    )
    proved require kept_total_taken_out_is_exact

    // ## Spot checks

    kept_leads_ask_for_spot_checks = tx.keeps_rule(
      "only a lead asks for a spot check, on a free line and with its reason in the history",
      leads_ask_for_spot_checks(before, after, tx),
    )
    proved require kept_leads_ask_for_spot_checks

    kept_spot_checks_stand = tx.keeps_rule(
      "a spot check stands until its result, or a lead withdraws it with a reason in the history",
      spot_checks_stand(before, after, tx),
    )
    proved require kept_spot_checks_stand

    kept_signed_audits_have_no_spot_checks = tx.keeps_rule(
      "no audit is signed off while a spot check stands",
      signed_audits_have_no_spot_checks(before, after),
    )
    proved require kept_signed_audits_have_no_spot_checks

    // ## Signing off

    kept_only_complete_work_is_signed = tx.keeps_rule(
      "an audit is only signed off when it's complete and no line is held",
      only_complete_work_is_signed(before, after, tx),
    )
    proved require kept_only_complete_work_is_signed

    kept_sign_offs_keep_names = tx.keeps_rule(
      "a sign-off keeps the names of its signer, and of whoever entered each result",
      sign_offs_keep_names(before, after),
    )
    proved require kept_sign_offs_keep_names

    kept_signed_audits_are_frozen = tx.keeps_rule(
      "a signed audit doesn't change until it's reopened",
      signed_audits_are_frozen(before, after),
    )
    proved require kept_signed_audits_are_frozen

    // ## The history

    kept_changes_are_recorded = tx.keeps_rule(
      "every change to an audit goes in its history",
      changes_are_recorded(before, after),
    )
    proved require kept_changes_are_recorded

    kept_new_terms_have_reasons = tx.keeps_rule(
      "a new allowance and a reopening each have a reason in the history",
      new_terms_have_reasons(before, after),
    )
    proved require kept_new_terms_have_reasons

    kept_errors_shrink_on_record = tx.keeps_rule(
      "an error only shrinks with a reason in the history",
      errors_shrink_on_record(before, after),
    )
    proved require kept_errors_shrink_on_record

    kept_history_only_grows = tx.keeps_rule(
      "the history only grows, and only in one's own name",
      history_only_grows(before, after, tx),
    )
    proved require kept_history_only_grows
  }
}
