test "cells can be separated by tabs, commas or semicolons, under a header or not" {
  (text, header): (Str, Text?) = each(
    ("Gas, ovens\tScope 1\t12,500\n\t\t\nPower\t2\t40\n", none),
    (
      "\u{feff}Source,Scope,tCO2e\r\n\"Gas, ovens\",1,\"12,500\"\r\nPower, scope 2 , 40\r\n",
      "Source, Scope, tCO2e",
    ),
    ("Gas, ovens;1;12500\nPower;2;40", none),
  )
  expect read_sheet(text) == Sheet {
    header,
    lines: [
      LineDetails { name: "Gas, ovens", scope: :scope_1, reported: 12_500 },
      LineDetails { name: "Power", scope: :scope_2, reported: 40 },
    ],
  }
}

test "an amount is never rounded or guessed at" {
  amount = each("12.5", "1.500", "12,5", "0,500", "-3", "", "1e3", "10000000001")
  expect read_sheet("Gas\t1\t{amount}")
    == Sheet { problems: ["Row 1: “{amount}” isn't whole tonnes, from 0 to 10 billion."] }
  expect read_sheet(each("Gas;1;1,500", "Gas,1,1,500")).lines.is_empty()
}

test "each bad row is named, even if it's the first" {
  expect read_sheet("Gas\tScope\t9\n\n\t1\t9\nFleet\t9\n\"Power\t2\t9").problems == [
    "Row 1: “Scope” isn't scope 1, 2 or 3.",
    "Row 3: the source needs 1 to 120 characters.",
    "Row 4: it needs just a source, a scope and the tonnes.",
    "Row 5: a quote isn't closed.",
  ]
}

test "any amount reads back as it's shown" (reported: Tonnes, scope: Scope) {
  expect read_sheet("Gas\t{scope.title}\t{reported.with_commas()}").lines
    == [LineDetails { name: "Gas", scope, reported }]
}

test "only the first row can be the header" {
  expect read_sheet("Oil,1,4\nGas,Scope,n/a\nCoal,1,7").problems
    == ["Row 2: “Scope” isn't scope 1, 2 or 3."]
  expect read_sheet("\nSource,Scope,Tonnes\nSource,Scope,Tonnes\nCoal,1,7").problems
    == ["Row 3: “Scope” isn't scope 1, 2 or 3."]
}

type SampleRow = good(reported: Tonnes) | bad | like_a_header | blank

test "no row of a sheet goes missing" (samples: List<SampleRow>) {
  separator = each("\t", ",", ";")
  texts = samples.map(sample => match sample {
    :good(reported) => "Gas|1|{reported}"
    :bad => "Gas|1|n/a"
    :like_a_header => "Gas|Scope|n/a"
    :blank => "||"
  })

  sheet = read_sheet(texts.join("\n").replace("|", separator))
  has_header = samples.first_where(sample => sample is not :blank) is some(:like_a_header)
  expect (sheet.header is not none) == has_header
  expect sheet.lines.map(line => SampleRow.good(line.reported))
    == samples.filter(sample => sample is :good(_))
  expect sheet.problems.size + (if has_header { 1 } else { 0 })
    == samples.count(sample => sample is :bad | :like_a_header)
}

test "two ditto marks don't make one line out of two rows" {
  sheet = read_sheet("Gas\t1\t100\n\"\t2\t50000\n\"\t3\t30")
  expect sheet.lines == [LineDetails { name: "Gas", reported: 100 }]
  expect sheet.problems == ["Row 2: a quote joins it to the next row."]
}

type Quotes = plain | opening | closing | around | ditto

table Quotes.source(self) -> Str {
  :plain   => "Gas"
  :opening => `"Gas`
  :closing => `Pipe 12"`
  :around  => `"Gas"`
  :ditto   => `"`
}

test "a sheet with no problem has every row's tonnes, wherever its quotes are" (
  samples: [(Quotes, Tonnes); 3],
) {
  separator = each("\t", ",", ";", "|")
  texts = samples.map(((quotes, reported)) => "{quotes.source()}{separator}1{separator}{reported}")
  line_end = each("\n", "\r\n", "\r")
  sheet = read_sheet(texts.join(line_end))
  if line_end != "\r" and samples.all(((quotes, _)) => quotes is :plain | :around | :closing) {
    expect sheet.problems == []
  }

  if sheet.problems.is_empty() {
    expect sheet.lines.map(line => line.reported) == samples.map(((_, reported)) => reported)
  }
}

test "a source that's wrapped over two lines is still one row" {
  expect read_sheet("\"Gas, ovens\nand kilns\",1,5")
    == Sheet { lines: [LineDetails { name: "Gas, ovens\nand kilns", reported: 5 }] }
}

test "empty cells after the third are ignored, in the headings too" {
  expect read_sheet("Source,Scope,Tonnes,,\nGas,1,100,,\nFleet,1,50") == Sheet {
    header: "Source, Scope, Tonnes",
    lines: [
      LineDetails { name: "Gas", reported: 100 },
      LineDetails { name: "Fleet", reported: 50 },
    ],
  }

  expect read_sheet("Gas,1,100,,x")
    == Sheet { problems: ["Row 1: it needs just a source, a scope and the tonnes."] }
  expect read_sheet("Gas,1,,")
    == Sheet { problems: ["Row 1: “” isn't whole tonnes, from 0 to 10 billion."] }
}

type Padding = Int where 0 <= it <= 3

test "a sheet reads the same, however many empty cells end each row" (paddings: [Padding; 3]) {
  separator = each("\t", ",", ";", "|")
  plain = [
    each("Source|Scope|Tonnes", "Oil, heavy|1|7"),
    "Gas, ovens|1|100",
    each("Power, grid|2|40", "Power, grid|2|", "Power, grid|2|40||x"),
  ].map(row => if separator == "," { row.replace(", ", " ") } else { Text(row) })
  blank = each("|", "| ")
  padded = List.filled_by(3, i => plain[i] + blank.repeat(paddings[i]))
  expect read_sheet(padded.join("\n").replace("|", separator))
    == read_sheet(plain.join("\n").replace("|", separator))
}

test "a quote inside a source is an ordinary character, but ditto marks are refused" {
  expect read_sheet("12\" pipe\t1\t100\n6\" pipe\t1\t50") == Sheet {
    lines: [
      LineDetails { name: `12" pipe`, reported: 100 },
      LineDetails { name: `6" pipe`, reported: 50 },
    ],
  }

  expect read_sheet("\"\t1\t100\n\"\t1\t50")
    == Sheet { problems: ["Row 1: a quote joins it to the next row."] }
}

type Piece = word | quote | space

table Piece.text(self) -> Str {
  :word  => "pipe"
  :quote => `"`
  :space => " "
}

test "a source that doesn't begin with a quote is read as it's written" (
  samples: [([Piece; 4], Tonnes); 3],
) {
  separator = each("\t", ",", ";", "|")
  lines = samples.map(((pieces, reported)) => LineDetails {
    name: Title("12{pieces.map(piece => piece.text()).join("")}".trim()),
    reported,
  })

  texts = lines.map(line => "{line.name}{separator}1{separator}{line.reported}")
  expect read_sheet(texts.join(each("\n", "\r\n"))) == Sheet { lines }
}

test "the rows after one that can't be split are still read, and no heading hides a row" {
  expect read_sheet("\"Chef\" knife,1,5\n\"Gas\novens\",1,7\n \"Oil\",1,9") == Sheet {
    lines: [LineDetails { name: "Gas\novens", reported: 7 }],
    problems: [
      "Row 1: there's text after a cell's closing quote.",
      "Row 3: an unquoted cell contains a quote.",
    ],
  }

  expect read_sheet("\"\t1\t100\n\"\tScope\tTonnes")
    == Sheet { problems: ["Row 1: a quote joins it to the next row."] }
}

test "two ditto marks don't hide a row that ends in a lone CR" {
  expect read_sheet("\"\t2\t50000\r\"\t3\t30")
    == Sheet { problems: ["Row 1: a quote joins it to the next row."] }
}

test "a scope may have a no-break space" {
  expect read_sheet("Gas\tScope\u{a0}1\t900")
    == Sheet { lines: [LineDetails { name: "Gas", scope: :scope_1, reported: 900 }] }
}

test "a good sheet is accepted, though its cells have another separator in them" {
  (text, names, total): (Str, List<Text>, Int) = each(
    (
      "Source,Scope,Tonnes\r\n\"3.1\tPurchased goods\",3,120\r\nOil,1,50\r\n",
      ["3.1\tPurchased goods", "Oil"],
      170,
    ),
    ("Gas; Leeds,1,900\nPower; Leeds,2,500\n", ["Gas; Leeds", "Power; Leeds"], 1_400),
    (
      "Travel, air, rail, taxi;3;120\nGas, ovens;1;900\n",
      ["Travel, air, rail, taxi", "Gas, ovens"],
      1_020,
    ),
    (
      "Travel | Air | Long haul,3,120\nFuel | Gas | Ovens,1,900\n",
      ["Travel | Air | Long haul", "Fuel | Gas | Ovens"],
      1_020,
    ),
    ("Gas,\"Scope\t2\",900\n\t\n", ["Gas"], 900),
  )

  sheet = read_sheet(text)
  expect sheet.problems == [] and sheet.lines.map(line => Text(line.name)) == names
  expect sheet.lines.sum(line => line.reported) == total
}

test "a tab after an amount doesn't hide a sheet's real problem" {
  expect read_sheet("Gas,1,900\t\nOil,4,50\n").problems == ["Row 2: “4” isn't scope 1, 2 or 3."]
}

test "a sheet that gives no line is told what's wrong with its likeliest cells" {
  expect read_sheet("Gas;1;1,500\nOil;1;2,500").problems == [
    "Row 1: “1,500” isn't whole tonnes, from 0 to 10 billion.",
    "Row 2: “2,500” isn't whole tonnes, from 0 to 10 billion.",
  ]
}

// What a name may have between its words.
type Joint = space | tab | comma | semicolon | bar

table Joint.text(self) -> Str {
  :space     => " "
  :tab       => "\t"
  :comma     => ", "
  :semicolon => "; "
  :bar       => " | "
}

data SheetRow { joints: [Joint; 3], scope: Scope, reported: Tonnes, is_quoted: Bool, has_tab: Bool }

test "any well-formed sheet reads back as it was written, whatever its names have in them" (
  first: SheetRow,
  rest: List<SheetRow>,
  has_header: Bool,
) {
  separator = each("\t", ",", ";", "|")
  var texts = List<Text>(), lines = List<LineDetails>()
  if has_header { texts.push(["Source", "Scope", "Tonnes"].join(separator)) }
  for SheetRow { joints, scope, reported, is_quoted, has_tab } in [first] + rest {
    name = Title("Gas{joints.map(joint => "{joint.text()}Leeds").join("")}")
    cell: Text = if is_quoted or name.contains(separator) { "\"{name}\"" } else { name }
    texts.push([cell, scope.title, "{reported}{if has_tab { "\t" } else { "" }}"].join(separator))
    lines.push(LineDetails { name, scope, reported })
  }

  sheet = read_sheet(texts.join(each("\n", "\r\n")))
  expect sheet.problems == [] and sheet.lines == lines and (sheet.header is not none) == has_header
}

test "the separator is the one that gives the most lines, and on a tie, the earlier" {
  (earlier, later) = each(("\t", ","), (",", ";"), (";", "|"))
  (oil, gas) = (["Oil", "1", "5"].join(later), ["Gas", "1", "9"].join(earlier))
  expect read_sheet("{oil}\n{gas}") == Sheet {
    lines: [LineDetails { name: "Gas", reported: 9 }],
    problems: ["Row 1: it needs just a source, a scope and the tonnes."],
  }

  expect read_sheet("{gas}\n{oil}\n{oil}").lines.map(line => Text(line.name)) == ["Oil", "Oil"]
}
