// Reads a report's lines from a CSV file, or from cells that were copied out of a spreadsheet.
import csv
import unicode
import ./figures { Tonnes }
import ./line_details { LineDetails, Scope, Title }

// Every row that isn't blank gives the header, a line or a problem, and the page shows all three,
// since a row that was dropped unseen would never be audited.
pub data Sheet { header: Text? = none, lines: List<LineDetails> = [], problems: List<Text> = [] }

// `number` is the one that a spreadsheet shows.
data Row { number: Int, cells: List<Text> }

data BadRow { reason: Text }

pub fn read_sheet(text: Str) -> Sheet {
  separator: csv.Separator = if text.has('\t') { '\t' } else { csv.guess_separator(text) }
  var rows = List<Row>(), unreadable = List<Text>(), reader = csv.reader(text, separator)
  loop {
    has_row = reader.next() catch error {
      unreadable.push("Row {error.line}: {error.kind.message()}.")
      false
    }

    if not has_row { break }
    cells = reader.row.map(cell => Text(unicode.trim(cell)))
    if cells.any(cell => not cell.is_empty()) {
      rows.push(Row { number: reader.row_number, cells })
    }
  }

  // Where semicolons separate the cells, "1,500" usually means one and a half.
  var sheet = read_rows(rows, allows_commas: separator != ';')
  sheet.problems.append(unreadable)
  sheet
}

fn read_rows(rows: [Row], allows_commas: Bool) -> Sheet {
  claim result.lines.size + result.problems.size
    == if result.header is none { rows.size } else { rows.size - 1 }

  var sheet = Sheet {}
  for i, row in rows {
    if i == 0 and is_header(row.cells) {
      sheet.header = row.cells.join(", ")
      continue
    }

    sheet.lines.push(read_row(row.cells, allows_commas) catch bad {
      sheet.problems.push("Row {row.number}: {bad.reason}.")
      continue
    })
  }

  sheet
}

fn is_header(cells: [Text]) -> Bool {
  cells is [_, scope, amount]
    and scope.equals_no_case_ascii("scope")
    and amount.bytes.first()?.is_digit() == false
}

fn read_row(cells: [Text], allows_commas: Bool) -> LineDetails {
  [name, scope, amount] = cells
    else fail BadRow { reason: "it needs just a source, a scope and the tonnes" }
  LineDetails {
    name: Title.of(name) else fail BadRow { reason: "the source needs 1 to 120 characters" },
    scope: read_scope(scope) else fail BadRow { reason: "“{scope}” isn't scope 1, 2 or 3" },
    reported: read_tonnes(amount, allows_commas)
      else fail BadRow { reason: "“{amount}” isn't whole tonnes, from 0 to 10 billion" },
  }
}

fn read_scope(cell: Str) -> Scope? {
  lower = cell.lower_ascii()
  Scope.from_name("scope_{(lower.strip_prefix("scope") else lower).trim()}")
}

fn read_tonnes(cell: Str, allows_commas: Bool) -> Tonnes? {
  amount = try cell.replace(",", "").to_int()
  if cell.has(',') and not (allows_commas and amount.with_commas() == cell) { return none }
  Tonnes.of(amount)
}
