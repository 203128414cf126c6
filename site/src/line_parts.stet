// The pieces of a line that several screens show.
import ../../share/legibility { without_direction_marks }
import ../../share/wording { tonnes }
import ../../src/board { ShownLine, Status }

pub table status_title(status: Status) -> Str {
  :to_check    => "To check"
  :claimed     => "Claimed"
  :overstated  => "Overstated"
  :understated => "Understated"
  :agreed      => "Agreed"
  :left_out    => "Not needed"
}

pub view StatusLabel(status: Status) {
  <span class="keyed is-{status.name}">{status_title(status)}</span>
}

// What goes under a line's name.
pub fn caption(line: ShownLine) -> Text { "Line {line.number} · {line.details.scope.title}" }

pub view SpotCheckLabel(line: ShownLine) {
  if line.spot_check is some(reason) {
    <p class="spot-check">
      <span class="badge warning">"Spot check"</span> " "
      <span class="note">{without_direction_marks(reason)}</span>
    </p>
  }
}

// One field of a line, in a table.
pub view LineCell(line: ShownLine, field: Str) {
  match field {
    "details.name" => {
      <strong>{line.details.name}</strong>
      <SpotCheckLabel line={line}/>
    }
    "number" => "{line.number}"
    "details.scope" => "{line.details.scope.title}"
    "details.reported" => <Reported line={line}/>
    "supported" => if line.supported is some(amount) { "{tonnes(amount)}" }
    "error" => if line.error is some(size) { <span class.danger={size > 0}>{tonnes(size)}</span> }
    "status" => <StatusLabel status={line.status}/>
    "person" => "{line.person}"
    else => {}
  }
}

view Reported(line: ShownLine) {
  "{tonnes(line.details.reported)}"
  if line.first_checked is some(first) and first != line.details.reported {
    <small class="first-checked muted">"First checked against {tonnes(first)}"</small>
  }
}
