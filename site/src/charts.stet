// The drawings beside the work list.
import ../../share/figures { Tally }
import ../../share/legibility { without_direction_marks }
import ../../share/wording { tonnes }
import ../../src/board { ShownLine, Status }
import ./line_parts { StatusLabel, status_title }

pub fn percent(part: Int, whole: Int) -> F64 {
  if whole == 0 { 0.0 } else { F64(part) * 100.0 / F64(whole) }
}

// How the allowance will have been spent once the list is done.
pub view AllowanceBar(tally: Tally, lines: List<ShownLine>) {
  live left_out = lines.filter(line => line.status is :left_out).sum(line => line.details.reported)
  live unspent = tally.allowance - tally.errors() - @left_out
  live scale = max(tally.allowance, tally.errors())

  <section class="stack">
    <h2>"Where the allowance goes"</h2>
    <div class="bar" aria-hidden="true">
      <span class="is-error" style.width="{percent(tally.errors(), @scale)}%"></span>
      <span class="is-left_out" style.width="{percent(@left_out, @scale)}%"></span>
      if @unspent < 0 { <i style.left="{percent(tally.allowance, @scale)}%"></i> }
    </div>
    <dl class="spending">
      <dt class="keyed is-error">"Errors remaining"</dt><dd>{tonnes(tally.errors())}</dd>
      <dt class="keyed is-left_out">"Lines that can stay unchecked"</dt><dd>{tonnes(@left_out)}</dd>
      if @unspent < 0 {
        <dt class="danger">"Over the allowance"</dt><dd class="danger">{tonnes(-@unspent)}</dd>
      } else {
        <dt class="keyed is-unspent">"Room for further errors"</dt><dd>{tonnes(@unspent)}</dd>
      }
    </dl>
  </section>
}

const max_columns = 48

// A column for each line, which shows how far down the report the checking has to go.
pub view LineColumns(lines: List<ShownLine>) {
  live largest: Int = lines.first()?.details.reported else 0
  live drawn: List<ShownLine> = lines[..min(lines.size, max_columns)]

  <section class="stack">
    <h2>
      if lines.size > max_columns {
        "The {max_columns} largest lines"
      } else {
        "The report, largest first"
      }
    </h2>
    <div
      class="line-columns"
      role="img"
      aria-label="Each line's size and status. “All lines” has them as a table."
    >
      for line in @drawn { <LineColumn line={line} largest={@largest}/> }
    </div>
    <p class="legend">
      <span class="keyed is-agreed">"Checked"</span>
      <span class="keyed is-error">"Error"</span>
      <StatusLabel status={:claimed}/>
      <StatusLabel status={:to_check}/>
      <StatusLabel status={:left_out}/>
    </p>
  </section>
}

// A checked line is only red for as much of its height as its error.
view LineColumn(line: ShownLine, largest: Int) {
  live name = without_direction_marks(line.details.name)
  live reported = line.details.reported
  live shade: Status = if line.error is none { line.status } else { :agreed }

  <div data-tip="{@name}: {tonnes(@reported)}, {status_title(line.status).lower_ascii()}">
    <span class="is-{@shade.name}" style.height="{percent(@reported, largest)}%">
      if line.error is some(error) and error > 0 {
        <span class="is-error" style.height="{percent(min(error, @reported), @reported)}%"></span>
      }
    </span>
  </div>
}
