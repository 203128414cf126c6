// An audit's lines as its screens show them, each with its place in the work.
import fields
import server/backend { User }
import ../share/line_details { LineDetails }
import ../share/work_list { work_list }
import ./access { Viewer }
import ./state { State }

pub type Status = to_check | left_out

pub data ShownLine { key number: Int, details: LineDetails, status: Status }

pub ShownLine is fields.Fields

export query lines(user: User, db: State, audit_id: Text) -> List<ShownLine> {
  shown_lines(db, access.viewer(db, user, audit_id))
}

// Gives the largest line first.
pub fn shown_lines(db: State, viewer: Viewer) -> List<ShownLine> {
  plan = work_list(viewer.figures(db), viewer.audit.allowance)
  listed = Set.of(plan.to_check.map(figure => figure.number))
  var shown = viewer.lines(db).map((number, line) => {
    ShownLine {
      number,
      details: line.details,
      status: if listed.has(number) { :to_check } else { :left_out },
    }
  })

  shown.sort_by(line => (-line.details.reported, line.number))
  shown
}
