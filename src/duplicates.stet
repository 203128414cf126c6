// When two lines count as one. Refusing a duplicate keeps a sheet that's pasted twice from doubling
// the report, and lets each row of a revised report match just one line.
import calls
import ../share/legibility { line_text_key }
import ../share/line_details { LineDetails, Scope }
import ./state { Line }

// Two lines that have the same key are duplicates.
pub type LineKey = (Scope, Text)

pub fn key_of(line: LineDetails) -> LineKey { (line.scope, line_text_key(line.name)) }

// The first line whose key is taken, or is an earlier line's.
pub fn first_repeat(all_lines: [LineDetails], take taken: Set<LineKey> = Set()) -> LineDetails? {
  claim if result is none { all_lines.all_distinct(key_of) }

  for line in all_lines {
    key = key_of(line)
    if taken.has(key) { return line }
    taken.add(key)
  }

  none
}

// `others` may have duplicates of their own, since earlier releases let some in.
pub fn check_names_are_free(named: [LineDetails], others: [LineDetails]) {
  if first_repeat(named, taken: Set.of(others.map(key_of))) is some(line) {
    fail calls.invalid("{line.scope.title} already has a line called {line.quoted_name()}.")
  }
}

// Earlier releases let in some duplicates, and one row would match them all.
pub fn check_no_duplicates(saved: Map<Int, Line>) {
  var first_numbers = Map<LineKey, Int>(), pairs = List<Text>()
  for number, line in saved {
    first = first_numbers.get_or_insert(key_of(line.details), number)
    if first != number {
      pairs.push("lines {first} and {number} are both {line.details.name_and_scope()}")
    }
  }

  if not pairs.is_empty() {
    fail calls.invalid(
      "A report can't be matched to lines that share a name, and {pairs.join(", and ")}. Rename or remove one first."
    )
  }
}
