// Generated cases are played by their keys, and each screen is compared with what the plain
// spreadsheet in workbook.tests says it should be.
import system { FakeDisk }
import ./facts
import ./formula { Address }
import ./player { Move, Player, keys_for, keys_to_accuse }
import ./puzzle { CaseNumber, Puzzle, generate }
import ./record_file
import ./review { way_to_test }
import ./sheet { Edit, Sheet }
import ./suspects { Answer, Fault, Suspect }
import ./workbook { Workbook, totals, workbook_after }

fn money(number: Int) -> Text {
  if number < 0 { "-${(-number).with_commas()}" } else { "${number.with_commas()}" }
}

fn written(sheet: Sheet, at: Address, number: Int) -> Text {
  match sheet.input_at(at)?.unit else :dollars {
    :count => "{number}"
    :dollars => money(number)
    :percent => "{number}%"
  }
}

// The sheet's rows, where `fill` gives each cell that has a number.
fn rows(sheet: Sheet, fill: fn(Address) -> Text) -> List<Text> {
  var lines = List<Text>()
  for row in 1..=sheet.corner().row {
    var words: List<Text> = ["{row}"]
    for column in 0..=sheet.corner().column {
      at = Address { column, row }
      if sheet.labels.first_where(label => label.at == at) is some(label) { words.push(label.text) }
      if sheet.unit_at(at) is not none { words.push(fill(at)) }
    }

    lines.push(words.join(" "))
  }

  lines
}

// The faulty sheet at the opening, and after each edit.
fn books(puzzle: Puzzle, edits: [Edit]) -> List<Workbook> {
  List.filled_by(edits.size + 1, made => {
    workbook_after(puzzle.sheet, puzzle.culprit.mistake, edits[..made])
  })
}

fn described(sheet: Sheet, before: Workbook, change: Edit) -> Text {
  was = written(sheet, change.at, before.value("{change.at}"))
  "{change.at} {was} → {written(sheet, change.at, change.number)}"
}

// Whether the game should accept this edit, after those that it has.
fn is_accepted(puzzle: Puzzle, edits: [Edit], change: Edit) -> Bool {
  book = workbook_after(puzzle.sheet, none, edits)
  edits.size < puzzle.solution.size and book.value("{change.at}") != change.number
}

fn notebook_entry(sheet: Sheet, before: Workbook, after: Workbook, change: Edit) -> Text {
  movements = sheet.totals.filter_map(total => {
    distance = after.value("{total.at}") - before.value("{total.at}")
    sign = if distance > 0 { "+" } else { "" }
    if distance == 0 { none } else { "{total.at} {sign}{distance.with_commas()}" }
  })

  moved = if movements.is_empty() { "no total moved" } else { movements.join(" ") }
  "{described(sheet, before, change)} {moved}"
}

test "the sheet and the notebook show what the faulty formulas give" (
  number: CaseNumber,
  moves: [Move; 10],
) {
  puzzle = generate(number)
  sheet = puzzle.sheet
  var player = Player.new(puzzle), edits = List<Edit>()
  right = Workbook.new(sheet)
  opening = rows(sheet, at => written(sheet, at, right.value("{at}")))
  expect player.press("")[3..][..opening.size] == opening

  for move in moves {
    change = move.edit_in(puzzle)
    if is_accepted(puzzle, edits, change) { edits.push(change) }
    lines = player.press(keys_for(change))
    left = puzzle.solution.size - edits.size
    expect lines[3 + opening.size].starts_with(
      "Notebook {"○".repeat(edits.size)}{"●".repeat(left)} {left} edit"
    )

    latest = edits.last() else continue
    [.., before, after] = books(puzzle, edits) else panic("there's no edit")
    expect lines[3..][..opening.size] == rows(sheet, at => {
      (was, now) = (before.value("{at}"), after.value("{at}"))
      written(sheet, at, now) + if now > was { "▲" } else if now < was { "▼" } else { "" }
    })

    notebook = lines[4 + opening.size..23].join(" ")
    expect notebook.trim().ends_with("{edits.size} {notebook_entry(sheet, before, after, latest)}")
  }
}

// The first edit after which the suspect would have shown another total, and how the review puts
// it.
fn alibi(puzzle: Puzzle, edits: [Edit], suspect: Suspect) -> (Int, Text)? {
  for i, seen in books(puzzle, edits) {
    supposed = workbook_after(puzzle.sheet, suspect.mistake, edits[..i])
    for total in puzzle.sheet.totals {
      (would_be, was) = (supposed.value("{total.at}"), seen.value("{total.at}"))
      if would_be != was {
        return (i, "{total.at} would be {money(would_be)}, not {money(was)}")
      }
    }
  }

  none
}

// model.tests checks the edit itself.
fn why_standing(puzzle: Puzzle, suspect: Suspect) -> Text {
  if suspect == puzzle.culprit { return "the planted fault" }
  change = way_to_test(puzzle, suspect) else return "no one edit rules it out"
  "to test: open with {change.at} → {written(puzzle.sheet, change.at, change.number)}"
}

fn suspect_line(puzzle: Puzzle, suspect: Suspect, reason: Text?, accusation: Answer?) -> Text {
  remark = reason else why_standing(puzzle, suspect)
  mark = if accusation == Answer { at: suspect.mistake.at, fault: suspect.fault } {
    " ← accused"
  } else {
    ""
  }

  "{suspect.mistake.at} {suspect.fault.title} {suspect.mistake.formula.written()} {remark}{mark}"
}

// The first edit after which some total differed from what the right formulas give.
fn exposing_edit(puzzle: Puzzle, edits: [Edit]) -> Int? {
  for made in 1..=edits.size {
    seen = totals(puzzle.sheet, puzzle.culprit.mistake, edits[..made])
    if seen != totals(puzzle.sheet, none, edits[..made]) { return made }
  }

  none
}

// The first edit after which all the suspects still standing had the same cell and fault.
fn sure_edit(puzzle: Puzzle, edits: [Edit]) -> Int? {
  var standing = copy puzzle.suspects
  for made in 1..=edits.size {
    seen = totals(puzzle.sheet, puzzle.culprit.mistake, edits[..made])
    standing.retain(suspect => totals(puzzle.sheet, suspect.mistake, edits[..made]) == seen)
    if standing.all(suspect => suspect.answer() == standing[0].answer()) { return made }
  }

  none
}

fn expected_summary(puzzle: Puzzle, edits: [Edit]) -> Text {
  exposed = exposing_edit(puzzle, edits).map(made => "Edit {made}") else "No edit"
  sure = sure_edit(puzzle, edits).map(made => "Edit {made}") else "No edit"
  "{exposed} exposed the fault. {sure} made it sure."
}

fn exposure_line(puzzle: Puzzle, edits: [Edit]) -> Text {
  name = "{puzzle.culprit.mistake.at}"
  seen = money(workbook_after(puzzle.sheet, puzzle.culprit.mistake, edits).value(name))
  right = money(workbook_after(puzzle.sheet, none, edits).value(name))
  expect seen != right
  "This exposed the fault: {name} showed {seen} and should have shown {right}."
}

// The page that lists what each of these edits ruled out, as one line. With an accusation, they're
// the player's own edits, so the two measures are marked.
fn expected_page(puzzle: Puzzle, edits: [Edit], accusation: Answer?) -> Text {
  seen = books(puzzle, edits)
  var standing = puzzle.suspects.map(suspect => (suspect, alibi(puzzle, edits, suspect)))
  var lines = List<Text>()
  exposed = if accusation is none { none } else { exposing_edit(puzzle, edits) }
  sure = if accusation is none { none } else { sure_edit(puzzle, edits) }
  for i, change in edits {
    cleared = standing.filter(((_, found)) => found is some((made, _)) and made == i + 1)
    count = "{cleared.size} of {standing.size.with_noun("suspect", "suspects")}"
    lines.push("Edit {i + 1}: {described(puzzle.sheet, seen[i], change)} ruled out {count}")
    if exposed == i + 1 { lines.push(exposure_line(puzzle, edits[..=i])) }
    if sure == i + 1 { lines.push("This made it sure: one answer was left.") }
    for (suspect, found) in cleared {
      lines.push(suspect_line(puzzle, suspect, found?.1, accusation))
    }

    standing.retain(entry => not cleared.has(entry))
  }

  lines.push("Still standing: {standing.size.with_noun("suspect", "suspects")}")
  for (suspect, _) in standing { lines.push(suspect_line(puzzle, suspect, none, accusation)) }
  lines.join(" ")
}

// Scrolls the open page to its end, and returns all that was in view from row `top` down. A long
// line wraps, so the lines are joined.
fn read_page(edit player: Player, top: Size) -> Text {
  var in_view = copy player.press("")[top..23]
  var page = copy in_view
  loop {
    next = copy player.press("j")[top..23]
    if next == in_view { return page.join(" ").trim() }
    page.push(next[next.size - 1])
    in_view = next
  }
}

fn expected_headline(puzzle: Puzzle, edits: [Edit], accusation: Answer) -> Text {
  accused = "You accused {accusation.at} of a {accusation.fault.title}."
  if accusation.at != puzzle.culprit.mistake.at { return "The culprit got away. {accused}" }
  if accusation.fault != puzzle.culprit.fault { return "Right cell, wrong fault. {accused}" }
  others = puzzle.suspects.filter(suspect => suspect.answer() != accusation)
  if others.any(suspect => alibi(puzzle, edits, suspect) is none) {
    "Right, with some luck! Other suspects also fit what you saw."
  } else {
    "Case closed! Your experiments left no other answer."
  }
}

type Guess = right | right_cell(Fault) | any_total(u8, Fault)

fn Guess.answer_in(self, puzzle: Puzzle) -> Answer {
  cells = puzzle.sheet.totals
  match self {
    :right => puzzle.culprit.answer()
    :right_cell(fault) => Answer { at: puzzle.culprit.mistake.at, fault }
    :any_total(choice, fault) => Answer { at: cells[Int(choice) % cells.size].at, fault }
  }
}

// Plays the round, and reads every page of its review.
fn check_review(edit player: Player, puzzle: Puzzle, attempts: [Edit], accusation: Answer) {
  var edits = List<Edit>()
  for change in attempts {
    if is_accepted(puzzle, edits, change) { edits.push(change) }
    _ = player.press(keys_for(change))
  }

  _ = player.press(keys_to_accuse(accusation))
  read_review(edit player, puzzle, edits, accusation)
}

fn read_review(edit player: Player, puzzle: Puzzle, edits: [Edit], accusation: Answer) {
  lines = player.press("")
  expect lines[1] == expected_headline(puzzle, edits, accusation)

  (sheet, culprit) = (puzzle.sheet, puzzle.culprit)
  (right, wrong) = (Workbook.new(sheet), workbook_after(sheet, culprit.mistake, []))
  name = "{culprit.mistake.at}"
  expect lines[2]
    == "{name} had a {culprit.fault.title}: {wrong.cells[name]} should have been {right.cells[name]}"

  formulas = rows(sheet, at => {
    content = wrong.cells["{at}"]
    if content.to_int() is some(number) { written(sheet, at, number) } else { content }
  })

  expect lines[7..][..formulas.size] == formulas

  expect player.press("l")[6] == expected_summary(puzzle, edits)
  expect read_page(edit player, 7) == expected_page(puzzle, edits, accusation)
  _ = player.press("l")
  expect read_page(edit player, 7) == expected_page(puzzle, puzzle.solution, none)
}

test "the review's pages say just what the player's numbers show" (
  number: CaseNumber,
  moves: List<Move>,
  guess: Guess,
) {
  puzzle = generate(number)
  var player = Player.new(puzzle)
  attempts = moves.first_items(12).map(move => move.edit_in(puzzle))
  check_review(edit player, puzzle, attempts, guess.answer_in(puzzle))
}

test "the longest numbers can be read in the review" {
  puzzle = generate(CaseNumber(each(0..12)))
  var player = Player.new(puzzle)
  attempts = List.filled_by(puzzle.solution.size, i => Move.highest(u8(i)).edit_in(puzzle))
  check_review(edit player, puzzle, attempts, puzzle.suspects[puzzle.suspects.size - 1].answer())
}

test "nothing of one round or its review is left in the next" {
  var player = Player.new(generate(1))
  for number in 1..=4 {
    puzzle = generate(CaseNumber(number))
    check_review(edit player, puzzle, puzzle.solution, puzzle.culprit.answer())
    expect player.press("n")[0].ends_with("Solved {number} of {number}")
  }
}

// The round's line in the report. It's unfinished if there's no accusation.
fn expected_line(number: CaseNumber, puzzle: Puzzle, edits: [Edit], accusation: Answer?) -> Text {
  sheet = puzzle.sheet.title.cut(':').0.lower_ascii()
  used = "{edits.size},{puzzle.solution.size}"
  some(answer) = accusation else return "{number},{sheet},unfinished,{used},,,"
  verdict = match expected_headline(puzzle, edits, answer).first_bytes(6) {
    "Case c" => "closed"
    "Right," => "lucky"
    "Right " => "wrong fault"
    else => "wrong cell"
  }

  exposed = exposing_edit(puzzle, edits).map(made => "{made}") else ""
  sure = sure_edit(puzzle, edits).map(made => "{made}") else ""
  "{number},{sheet},{verdict},{used},{exposed},{sure},{puzzle.culprit.fault.title}"
}

fn restart(number: CaseNumber) -> Player { Player.with_record(record_file.open("ada").0, number) }

fn reported_rounds() -> List<Text> {
  facts.csv(record_file.read("ada")).lines()[1..].map(line => "{line}")
}

test "a round that's restarted at each edit has the right line, and the right review in the logbook" (
  number: CaseNumber,
  moves: List<Move>,
  guess: Guess,
) with Fs, Disk, FileInfo, FileControl = FakeDisk.new() {
  set_time_limit(120s)
  puzzle = generate(number)
  var player = restart(number), edits = List<Edit>()
  for move in moves.first_items(12) {
    change = move.edit_in(puzzle)
    if is_accepted(puzzle, edits, change) { edits.push(change) }

    // Below the formula bar, a resumed round looks just as it did.
    before = player.press(keys_for(change))
    player = restart(number)
    expect player.press("")[2..] == before[2..]
    expect reported_rounds()
      == if edits.is_empty() { [] } else { [expected_line(number, puzzle, edits, none)] }
  }

  accusation = guess.answer_in(puzzle)
  _ = player.press(keys_to_accuse(accusation))

  // Practice changes neither the line nor the review.
  player = restart(number)
  _ = player.press(
    "{keys_for(puzzle.culprit.giveaway)}{keys_to_accuse(puzzle.culprit.answer())}r\r"
  )
  read_review(edit player, puzzle, edits, accusation)
  expect reported_rounds() == [expected_line(number, puzzle, edits, accusation)]
}
