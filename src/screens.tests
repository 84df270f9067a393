// Generated cases are played by their keys, and each screen is compared with what the plain
// spreadsheet in workbook.tests says it should be.
import ./formula { Address }
import ./player { Move, Player, keys_for }
import ./puzzle { CaseNumber, Puzzle, generate }
import ./sheet { Edit, Mistake, Sheet }
import ./workbook { Workbook, workbook_after }

fn money(number: Int) -> Text {
  if number < 0 { "-${(-number).with_commas()}" } else { "${number.with_commas()}" }
}

fn written(sheet: Sheet, at: Address, number: Int) -> Text {
  match sheet.input_at(at)?.unit else :dollars {
    :count => "{number}"
    :dollars => money(number)
    :percent => "{number}%"
  }
}

// The sheet's rows, where `fill` gives each cell that has a number.
fn rows(sheet: Sheet, fill: fn(Address) -> Text) -> List<Text> {
  var lines = List<Text>()
  for row in 1..=sheet.corner().row {
    var words: List<Text> = ["{row}"]
    for column in 0..=sheet.corner().column {
      at = Address { column, row }
      if sheet.labels.first_where(label => label.at == at) is some(label) { words.push(label.text) }
      if sheet.unit_at(at) is not none { words.push(fill(at)) }
    }

    lines.push(words.join(" "))
  }

  lines
}

// The faulty sheet at the opening, and after each edit.
fn books(puzzle: Puzzle, edits: [Edit]) -> List<Workbook> {
  List.filled_by(edits.size + 1, made => {
    workbook_after(puzzle.sheet, puzzle.culprit.mistake, edits[..made])
  })
}

fn described(sheet: Sheet, before: Workbook, change: Edit) -> Text {
  was = written(sheet, change.at, before.value("{change.at}"))
  "{change.at} {was} → {written(sheet, change.at, change.number)}"
}

// Whether the game should accept this edit, after those that it has.
fn is_accepted(puzzle: Puzzle, edits: [Edit], change: Edit) -> Bool {
  book = workbook_after(puzzle.sheet, none, edits)
  edits.size < puzzle.solution.size and book.value("{change.at}") != change.number
}

fn notebook_entry(sheet: Sheet, before: Workbook, after: Workbook, change: Edit) -> Text {
  movements = sheet.totals.filter_map(total => {
    distance = after.value("{total.at}") - before.value("{total.at}")
    sign = if distance > 0 { "+" } else { "" }
    if distance == 0 { none } else { "{total.at} {sign}{distance.with_commas()}" }
  })

  moved = if movements.is_empty() { "no total moved" } else { movements.join(" ") }
  "{described(sheet, before, change)} {moved}"
}

test "the sheet and the notebook show what the faulty formulas give" (
  number: CaseNumber,
  moves: [Move; 10],
) {
  puzzle = generate(number)
  sheet = puzzle.sheet
  var player = Player.new(puzzle), edits = List<Edit>()
  right = Workbook.new(sheet)
  opening = rows(sheet, at => written(sheet, at, right.value("{at}")))
  expect player.press("")[3..][..opening.size] == opening

  for move in moves {
    change = move.edit_in(puzzle)
    if is_accepted(puzzle, edits, change) { edits.push(change) }
    lines = player.press(keys_for(change))
    left = puzzle.solution.size - edits.size
    expect lines[3 + opening.size].starts_with(
      "Notebook {"○".repeat(edits.size)}{"●".repeat(left)} {left} edit"
    )

    latest = edits.last() else continue
    [.., before, after] = books(puzzle, edits) else panic("there's no edit")
    expect lines[3..][..opening.size] == rows(sheet, at => {
      (was, now) = (before.value("{at}"), after.value("{at}"))
      written(sheet, at, now) + if now > was { "▲" } else if now < was { "▼" } else { "" }
    })

    notebook = lines[4 + opening.size..23].join(" ")
    expect notebook.trim().ends_with("{edits.size} {notebook_entry(sheet, before, after, latest)}")
  }
}
