// Taking a report's rows, and saying what was made of them, for an import or a revised report.
import calls
import icons { Icon }
import uploads
import ../../share/sheet { Sheet }
import ../../share/wording { tonnes }

const max_file_bytes = 1_000_000
const max_problems_shown = 5

// Where a report's rows are pasted, or loaded from a file.
pub view SheetField(edit text: Text) {
  fn load(files: List<File>) {
    file = files.first() else return
    if Files.size(file) > max_file_bytes { fail calls.invalid("That file is over 1 MB.") }
    bytes = await Files.read_bytes(file) else fail calls.invalid("That file can't be read.")
    @text =
      bytes.utf8() else fail calls.invalid("Save the sheet as “CSV UTF-8”, or paste its cells.")
  }

  <label>
    "Rows"
    <textarea
      aria-label="Rows"
      value={edit @text}
      placeholder="Natural gas, 1, 18420\nGrid electricity, 2, 9310"
      autofocus
    ></textarea>
    <small>
      "Paste three columns: the source, its scope and its whole tonnes. Leave out any totals."
    </small>
  </label>
  <div>
    <uploads.FileButton accept=".csv,.tsv,.txt" multiple={false} on.files={await load(value)}>
      <Icon name={icons.file_up}/>"Choose a CSV file"
    </uploads.FileButton>
  </div>
}

pub view SheetRemarks(pasted: Sheet) {
  live hidden_count = pasted.problems.size - max_problems_shown

  if pasted.header is some(header) {
    <p class="muted">"The first row, “{header}”, is read as headings, and won't be added."</p>
  }
  if not pasted.problems.is_empty() {
    <div class="alert danger" role="status">
      <div>
        for i, problem in pasted.problems if i < max_problems_shown key i { <p>{problem}</p> }
        if @hidden_count > 0 { <p>"And {@hidden_count} more."</p> }
      </div>
    </div>
  } else if not pasted.lines.is_empty() {
    total = pasted.lines.sum(line => line.reported)
    <p class="alert success" role="status">
      "Found {pasted.lines.size.with_noun("line", "lines")}, with {tonnes(total)} in all."
    </p>
  }
}
