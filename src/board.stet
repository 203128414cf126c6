// An audit's lines as its screens show them, each with its place in the work.
import fields
import server/backend { User }
import ../share/figures { Figure, Tonnes, tally }
import ../share/line_details { LineDetails }
import ../share/work_list { is_needed, work_list }
import ./access { Viewer }
import ./account
import ./state { Audit, Line, Note, State }

pub type Status = to_check | claimed | overstated | understated | agreed | left_out

pub data ShownLine {
  key number: Int,
  details: LineDetails,
  status: Status,
  spot_check: Note? = none,  // The reason for one that stands.

  // Who has claimed or checked it, and when.
  person: Text = "",
  is_mine: Bool = false,
  since: Moment? = none,

  // For a claimed line. If it's spare, handing it back would add nothing to the list.
  hold_id: Text = "",
  is_spare: Bool = false,

  // For a checked line. An error is a size, whichever its direction.
  supported: Tonnes? = none,
  error: Int? = none,
  first_checked: Tonnes? = none,
  note: Note = "",

  // Whether the user may edit it while it's open, release it, or correct its result.
  may_change: Bool,
}

pub ShownLine is fields.Fields

export query lines(user: User, db: State, audit_id: Text) -> List<ShownLine> {
  claim if succeeds {
    db.audits.row(audit_id) is some(audit) and shows_audit(result, db, audit_id, audit, user.id)
  }

  shown_lines(db, access.viewer(db, user, audit_id))
}

// For the page to try out another allowance.
export query bare_figures(user: User, db: State, audit_id: Text) -> List<Figure> {
  claim if succeeds { result == state.saved_figures(db, audit_id) }

  access.viewer(db, user, audit_id).figures(db)
}

// Gives the largest line first.
pub fn shown_lines(db: State, viewer: Viewer) -> List<ShownLine> {
  claim shows_audit(result, db, viewer.audit_id(), viewer.audit, viewer.user_id)

  (figures, allowance) = (viewer.figures(db), viewer.audit.allowance)
  plan = work_list(figures, allowance)
  listed = Set.of(plan.to_check.map(figure => figure.number))
  may_remain = max(0, allowance - tally(figures, allowance).errors())
  to_spare = may_remain - plan.left_out.sum(figure => figure.reported)

  saved = viewer.lines(db)
  prove every figure in figures {
    every other in plan.to_check { other.number != figure.number or other == figure }
  }

  prove every figure in figures {
    listed.has(figure.number) == is_needed(figures, allowance, figure)
  }

  prove every number, line in saved {
    if line.work is :open { figures.has(as_free(number, line)) }
  }

  var shown =
    saved.map((number, line) => shown_line(db, viewer, number, line, listed.has(number), to_spare))
  prove shown.all_distinct(line => line.number)
  prove every number, _ in saved {
    any line in shown { line.number == number }
  }

  prove every line in shown {
    saved.get(line.number) is some(source)
      and shows_line(line, source, listed.has(line.number), viewer.audit, viewer.user_id)
  }

  shown.sort_by(line => (-line.details.reported, line.number))
  shown
}

fn shown_line(
  db: State,
  viewer: Viewer,
  number: Int,
  line: Line,
  is_listed: Bool,
  to_spare: Int,
) -> ShownLine {
  claim result.number == number
    and shows_line(result, line, is_listed, viewer.audit, viewer.user_id)

  status: Status = if is_listed { :to_check } else { :left_out }
  as_open = ShownLine {
    number,
    details: line.details,
    status,
    spot_check: line.spot_check,
    may_change: viewer.may_manage(),
  }

  match line.work {
    :open => as_open
    :claimed(hold) => ShownLine {
      ..credited(db, viewer, as_open, hold.user_id),
      status: :claimed,
      since: hold.since,
      hold_id: hold.id,
      is_spare: line.spot_check is none and line.details.reported <= to_spare,
    }
    :checked(outcome) => ShownLine {
      ..credited(db, viewer, as_open, outcome.user_id),
      status: compare(line.details.reported, outcome.finding.supported),
      since: outcome.at,
      supported: outcome.finding.supported,
      error: (line.details.reported - outcome.finding.supported).abs(),
      first_checked: line.first_checked(),
      note: outcome.finding.note,
    }
  }
}

fn credited(db: State, viewer: Viewer, line: ShownLine, user_id: Str) -> ShownLine {
  ShownLine {
    ..line,
    person: account.name_in(db, viewer.audit, user_id),
    is_mine: viewer.is_user(user_id),
    may_change: viewer.answers_for(user_id),
  }
}

fn compare(reported: Tonnes, supported: Tonnes) -> Status {
  if reported > supported {
    :overstated
  } else if reported < supported {
    :understated
  } else {
    :agreed
  }
}

// ## For the claims

// Whether `shown` has each of the audit's saved lines once, in the list's order, and just as it
// stands.
spec fn shows_audit(
  shown: [ShownLine],
  db: State,
  audit_id: Str,
  audit: Audit,
  user_id: Str,
) -> Bool {
  figures = state.saved_figures(db, audit_id)
  shown.all_distinct(line => line.number)
    and (every number: Int {
      state.saved_line(db.lines, audit_id, number) is none
        or any line in shown { line.number == number }
    })
    and (every i in 1..shown.size {
      (-shown[i - 1].details.reported, shown[i - 1].number)
        <= (-shown[i].details.reported, shown[i].number)
    })
    and (every line in shown {
      state.saved_line(db.lines, audit_id, line.number) is some(saved)
        and shows_line(
          line,
          saved,
          is_needed(figures, audit.allowance, as_free(line.number, saved)),
          audit,
          user_id,
        )
    })
}

// The line's figure, if nobody had claimed or checked it.
spec fn as_free(number: Int, line: Line) -> Figure {
  Figure { number, reported: line.details.reported, has_spot_check: line.spot_check is not none }
}

spec fn shows_line(
  shown: ShownLine,
  saved: Line,
  is_listed: Bool,
  audit: Audit,
  user_id: Str,
) -> Bool {
  reported = saved.details.reported
  shown.details == saved.details and shown.spot_check == saved.spot_check and match saved.work {
    :open => if is_listed { shown.status is :to_check } else { shown.status is :left_out }
    :claimed(hold) => shown.status is :claimed
      and shown.is_mine == (hold.user_id == user_id)
      and shown.hold_id == hold.id
      and (saved.spot_check is none or not shown.is_spare)
    :checked(outcome) => shown.status is :overstated | :understated | :agreed
      and shown.supported == outcome.finding.supported
      and shown.first_checked == (saved.checked_against else reported)
      and shown.error is some(error)
      and error == (reported - outcome.finding.supported).abs()
      and if audit.sign_off?.names.get(outcome.user_id) is some(name) { shown.person == name }
  }
}
