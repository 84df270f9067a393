// "No other answer" is only true if no suspect is missing. So these tests work out the suspects a
// second time, from NOTES.md and the formulas' text, and try every permitted edit on each.
import ./formula { address, max_rows }
import ./puzzle { CaseNumber, generate }
import ./sheet { Sheet }
import ./suspects { Suspect }
import ./workbook { Workbook, cells_in, row_of }

data Typo { fault: Text, formula: Text }

// Every way to mistype this cell's formula that the rules describe, whether or not it looks right.
fn typos(sheet: Sheet, book: Workbook, name: Str) -> List<Typo> {
  formula = book.cells[name]
  var found: List<Typo> = [Typo { fault: "pasted constant", formula: "={book.value(name)}" }]
  if formula.starts_with("=SUM(") { return found + range_typos(book, cells_in(formula)) }

  for at, sign in formula.bytes {
    if sign is not '+' | '-' { continue }
    flipped = "{formula[..at]}{if sign == '+' { "-" } else { "+" }}{formula[at + 1..]}"
    found.push(Typo { fault: "wrong sign", formula: flipped })
  }

  var done = 0
  for cell in cells_in(formula) {
    start = done + (formula[done..].find_bytes(cell) else panic("{formula} has no {cell}"))
    done = start + cell.size
    (before, after) = (formula[..start], formula[done..])
    if is_rate_or_guests(sheet, cell) {
      found.push(Typo { fault: "pasted constant", formula: "{before}{book.cells[cell]}{after}" })
    }

    for row in 1..=max_rows {
      twin = on_other_row(book, cell, row) else continue
      if book.hundredths(twin) == book.hundredths(cell) {
        found.push(Typo { fault: "wrong row", formula: "{before}{twin}{after}" })
      }
    }
  }

  found
}

fn range_typos(book: Workbook, cells: [Text]) -> List<Typo> {
  var found: List<Typo> = [
    Typo { fault: "short range", formula: sum_of(cells[1..]) },
    Typo { fault: "short range", formula: sum_of(cells[..cells.size - 1]) },
  ]

  if cells.any(cell => row_of(cell) != row_of(cells[0])) { return found }
  for row in 1..=max_rows {
    moved = cells.filter_map(cell => on_other_row(book, cell, row))
    if moved.size == cells.size {
      found.push(Typo { fault: "wrong row", formula: sum_of(moved) })
    }
  }

  found
}

fn sum_of(cells: [Text]) -> Text { "=SUM({cells[0]}:{cells[cells.size - 1]})" }

fn is_rate_or_guests(sheet: Sheet, cell: Str) -> Bool {
  sheet.input_at(address(cell)) is some(input)
    and (input.unit is :percent or input.name == "Guests")
}

// The cell in the same column of this row, if it's another one that has a number.
fn on_other_row(book: Workbook, cell: Str, row: Int) -> Text? {
  other = "{cell[..1]}{row}"
  if other != cell and book.cells.has(other) { other } else { none }
}

// Whether any single permitted edit makes the two formulas give different numbers.
fn can_be_exposed(sheet: Sheet, take book: Workbook, right: Str, wrong: Str) -> Bool {
  inputs = sheet.inputs.filter(input => {
    book.reads(right, "{input.at}") or book.reads(wrong, "{input.at}")
  })

  for number in 0..=(inputs.map(input => input.unit.most).max() else 0) {
    for input in inputs {
      if number > input.unit.most { continue }
      name = "{input.at}"
      opening = replace(edit book.cells[name], "{number}")
      if book.hundredths(right) != book.hundredths(wrong) { return true }
      book.cells[name] = opening
    }
  }

  false
}

fn expected_suspects(sheet: Sheet) -> List<Text> {
  book = Workbook.new(sheet)
  var expected = List<Text>()
  for name, content in book.cells {
    if not content.starts_with("=") { continue }
    for typo in typos(sheet, book, name) {
      is_circular = book.reads(typo.formula, name)
      if is_circular or book.hundredths(typo.formula) != book.hundredths(name) { continue }
      if can_be_exposed(sheet, book, content, typo.formula) {
        expected.push("{name} {typo.fault} {typo.formula}")
      }
    }
  }

  expected.sorted()
}

fn listed(suspects: [Suspect]) -> List<Text> {
  names = suspects.map(suspect => {
    "{suspect.mistake.at} {suspect.fault.title} {suspect.mistake.formula.written()}"
  })

  names.sorted()
}

test "a case lists every suspect, once, under the right fault" (number: CaseNumber) {
  puzzle = generate(number)
  expect listed(puzzle.suspects) == expected_suspects(puzzle.sheet)
}

test "a wrong row may read a total that's further down the sheet" {
  (number, suspect) = each((4, "G2 wrong row =F2-E4"), (235, "G2 wrong row =F2-E5"))
  puzzle = generate(CaseNumber(number))
  expect listed(puzzle.suspects).has(suspect)
  expect listed(puzzle.suspects) == expected_suspects(puzzle.sheet)
}

// The tax is 5% of $68, and rounding hides a discount of 25% from it.
test "a slip that only a large edit exposes is a suspect" {
  puzzle = generate(780)
  expect listed(puzzle.suspects).has("D10 wrong row =ROUND(D7*C10)")
  expect listed(puzzle.suspects) == expected_suspects(puzzle.sheet)
}

test "a fee may be taken for the number of guests, and the reverse" {
  puzzle = generate(20)
  expect listed(puzzle.suspects).has(each("D2 wrong row =B2+C2*B4", "D4 wrong row =B7+C4*B7"))
  expect listed(puzzle.suspects) == expected_suspects(puzzle.sheet)
}
