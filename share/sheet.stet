// Reads a report's lines from a CSV file, or from cells that were copied out of a spreadsheet.
import csv
import unicode
import ./figures { Tonnes }
import ./legibility { line_text_key }
import ./line_details { LineDetails, Scope, Title }

// Every row that isn't blank gives the header, a line or a problem, and the page shows all three,
// since a row that was dropped unseen would never be audited.
pub data Sheet { header: Text? = none, lines: List<LineDetails> = [], problems: List<Text> = [] }

// `number` is the one that a spreadsheet shows. `flaw` says why its cells can't be told apart.
data Row { number: Int, cells: List<Text> = [], flaw: Text? = none }

data BadRow { reason: Text }

const separators: List<csv.Separator> = ['\t', ',', ';', '|']

// Goes by the separator that gives the most lines, and on a tie, by the earlier one.
pub fn read_sheet(text: Str) -> Sheet {
  var best = Sheet {}
  for separator in separators {
    if not text.has(separator) { continue }
    sheet = read_with(text, separator)
    if sheet.lines.size > best.lines.size { best = sheet }
  }

  if best.lines.is_empty() { read_with(text, likely_separator(text)) } else { best }
}

fn read_with(text: Str, separator: csv.Separator) -> Sheet {
  rows = split_rows(text, separator)
    .filter(row => row.flaw is not none or row.cells.any(cell => not cell.is_empty()))

  // Where semicolons separate the cells, "1,500" usually means one and a half.
  read_rows(rows, allows_commas: separator != ';')
}

fn split_rows(text: Str, separator: csv.Separator) -> List<Row> {
  leniency = csv.Leniency { quotes: :allow_bare }  // as in 12" pipe
  var rows = List<Row>(), reader = csv.line_reader_with(csv.Options { separator, leniency })
  var number = 0
  for line in text.split_inclusive('\n') {
    if not reader.is_mid_row() { number += 1 }
    match reader.add_line(line) {
      :row if reader.row.any(cell => holds_a_row(cell, separator)) =>
        rows.push(Row { number, flaw: "a quote joins it to the next row" })
      :row => rows.push(Row { number, cells: tidy(reader.row) })
      :invalid(kind) => rows.push(Row { number, flaw: "{kind.message()}" })
      :need_input => {}
    }
  }

  if reader.end() is :invalid(kind) { rows.push(Row { number, flaw: "{kind.message()}" }) }
  rows
}

const padding = ascii_set(",;| ")

// For saying what's wrong with a sheet that gives no line. The guess goes by how many cells each
// row has, so it mustn't see the empty ones at the end.
fn likely_separator(text: Str) -> csv.Separator {
  if text.has('\t') { return '\t' }
  unpadded = text.lines().map(row => row.trim_end_chars(padding)).join("\n")
  csv.guess_separator(if unpadded.is_blank() { text } else { unpadded })
}

// A spreadsheet often saves empty columns after its last one.
fn tidy(row: [Text]) -> List<Text> {
  var cells = row.map(cell => Text(unicode.trim(cell)))
  while cells.size > 3 and cells.last() == "" { _ = cells.pop() }
  cells
}

// All that's between two stray quotes, such as ditto marks, is read as one cell.
fn holds_a_row(cell: Str, separator: csv.Separator) -> Bool {
  last_break = cell.bytes.find_last_where(byte => byte is '\n' | '\r') else return false
  cell.bytes[..last_break].count(byte => byte == separator) >= 2
}

fn read_rows(rows: [Row], allows_commas: Bool) -> Sheet {
  claim result.lines.size + result.problems.size
    == if result.header is none { rows.size } else { rows.size - 1 }

  var sheet = Sheet {}
  for i, row in rows {
    if i == 0 and is_header(row.cells) {
      sheet.header = row.cells.join(", ")
      continue
    }

    sheet.lines.push(read_row(row, allows_commas) catch bad {
      sheet.problems.push("Row {row.number}: {bad.reason}.")
      continue
    })
  }

  sheet
}

fn is_header(cells: [Text]) -> Bool {
  cells is [_, scope, amount]
    and scope.equals_no_case_ascii("scope")
    and amount.bytes.first()?.is_digit() == false
}

fn read_row(row: Row, allows_commas: Bool) -> LineDetails {
  if row.flaw is some(reason) { fail BadRow { reason } }
  [name, scope, amount] = row.cells
    else fail BadRow { reason: "it needs just a source, a scope and the tonnes" }
  LineDetails {
    name: Title.of(name) else fail BadRow { reason: "the source needs 1 to 120 characters" },
    scope: read_scope(scope) else fail BadRow { reason: "“{scope}” isn't scope 1, 2 or 3" },
    reported: read_tonnes(amount, allows_commas)
      else fail BadRow { reason: "“{amount}” isn't whole tonnes, from 0 to 10 billion" },
  }
}

fn read_scope(cell: Str) -> Scope? {
  words = line_text_key(cell)
  Scope.from_name("scope_{(words.strip_prefix("scope") else words).trim()}")
}

fn read_tonnes(cell: Str, allows_commas: Bool) -> Tonnes? {
  amount = try cell.replace(",", "").to_int()
  if cell.has(',') and not (allows_commas and amount.with_commas() == cell) { return none }
  Tonnes.of(amount)
}
