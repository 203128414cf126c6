// An audit's lines as its screens show them, each with its place in the work.
import fields
import server/backend { User }
import ../share/figures { Figure, Tonnes, tally }
import ../share/line_details { LineDetails }
import ../share/work_list { work_list }
import ./access { Viewer }
import ./account
import ./state { Note, State }

pub type Status = to_check | claimed | overstated | understated | agreed | left_out

pub data ShownLine {
  key number: Int,
  details: LineDetails,
  status: Status,

  // Who has claimed or checked it, and when.
  person: Text = "",
  is_mine: Bool = false,
  since: Moment? = none,

  // For a claimed line. If it's spare, handing it back would add nothing to the list.
  hold_id: Text = "",
  is_spare: Bool = false,

  // For a checked line. An error is a size, whichever its direction.
  supported: Tonnes? = none,
  error: Int? = none,
  note: Note = "",

  // Whether the user may edit it while it's open, release it, or correct its result.
  may_change: Bool,
}

pub ShownLine is fields.Fields

export query lines(user: User, db: State, audit_id: Text) -> List<ShownLine> {
  shown_lines(db, access.viewer(db, user, audit_id))
}

// For the page to try out another allowance.
export query bare_figures(user: User, db: State, audit_id: Text) -> List<Figure> {
  access.viewer(db, user, audit_id).figures(db)
}

// Gives the largest line first.
pub fn shown_lines(db: State, viewer: Viewer) -> List<ShownLine> {
  (figures, allowance) = (viewer.figures(db), viewer.audit.allowance)
  plan = work_list(figures, allowance)
  listed = Set.of(plan.to_check.map(figure => figure.number))
  to_spare =
    allowance - tally(figures, allowance).errors() - plan.left_out.sum(figure => figure.reported)

  var shown = viewer.lines(db).map((number, line) => {
    status: Status = if listed.has(number) { :to_check } else { :left_out }
    as_open = ShownLine { number, details: line.details, status, may_change: viewer.may_manage() }
    match line.work {
      :open => as_open
      :claimed(hold) => ShownLine {
        ..credited(db, viewer, as_open, hold.user_id),
        status: :claimed,
        since: hold.since,
        hold_id: hold.id,
        is_spare: line.details.reported <= to_spare,
      }
      :checked(outcome) => ShownLine {
        ..credited(db, viewer, as_open, outcome.user_id),
        status: compare(line.details.reported, outcome.finding.supported),
        since: outcome.at,
        supported: outcome.finding.supported,
        error: (line.details.reported - outcome.finding.supported).abs(),
        note: outcome.finding.note,
      }
    }
  })

  shown.sort_by(line => (-line.details.reported, line.number))
  shown
}

fn credited(db: State, viewer: Viewer, line: ShownLine, user_id: Str) -> ShownLine {
  ShownLine {
    ..line,
    person: account.name_of(db, user_id),
    is_mine: viewer.is_user(user_id),
    may_change: viewer.answers_for(user_id),
  }
}

fn compare(reported: Tonnes, supported: Tonnes) -> Status {
  if reported > supported {
    :overstated
  } else if reported < supported {
    :understated
  } else {
    :agreed
  }
}
