// An audit as a spreadsheet, for the firm's files.
import csv
import server/backend { User }
import ../share/figures { tally }
import ./access
import ./board { ShownLine }
import ./state { State }

// What people typed is marked as words, so that a spreadsheet won't make a date or a number of it.
const columns: List<(Str, csv.ColumnFormat)> = [
  ("Line", :general),
  ("Source", :words),
  ("Scope", :general),
  ("Reported (t)", :general),
  ("Supported (t)", :general),
  ("Error (t)", :general),
  ("Status", :general),
  ("Who", :words),
  ("Note", :words),
  ("First checked against (t)", :general),
]

export query as_csv(user: User, db: State, audit_id: Text) -> Text {
  viewer = access.viewer(db, user, audit_id)
  var sheet = csv.Writer.for_people(',', columns.map(((_, kind)) => kind))
  sheet.write_row(columns.map(((heading, _)) => Text(heading)))
  for line in board.shown_lines(db, viewer) { sheet.write_row(cells(line)) }

  // The totals go under Source, so `sheet` would mark a long one as words.
  totals = tally(viewer.figures(db), viewer.audit.allowance)
  var foot = csv.Writer.for_people(',')
  foot.write_row(["", ""])
  foot.write_row(["Errors remaining (t)", "{totals.errors()}"])
  foot.write_row(["Unchecked (t)", "{totals.unchecked}"])
  foot.write_row(["In doubt (t)", "{totals.in_doubt()}"])
  foot.write_row(["Allowance (t)", "{totals.allowance}"])
  foot.write_row(["Errors cleared by revisions (t)", "{totals.cleared}"])
  foot.write_row(["Taken out since work began (t)", "{viewer.audit.taken_out}"])

  // Without the byte-order mark, Excel garbles accents.
  "\u{feff}{sheet.take_text()}{foot.take_text()}"
}

fn cells(line: ShownLine) -> List<Text> {
  [
    "{line.number}",
    line.details.name,
    line.details.scope.title,
    "{line.details.reported}",
    if line.supported is some(amount) { "{amount}" } else { "" },
    if line.error is some(size) { "{size}" } else { "" },
    line.status.name.replace("_", " "),
    line.person,
    line.note,
    if line.first_checked is some(amount) { "{amount}" } else { "" },
  ]
}
