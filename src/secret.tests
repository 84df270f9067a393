// Until the review, the screen mustn't give away which formula is wrong, or whether a total is
// right. So two games that differ in that are given the same keys, and have to look the same, down
// to their colors, for as long as their numbers do.
import ./player { Move, Player, keys_for, keys_to }
import ./puzzle { CaseNumber, Puzzle, generate, plant }
import ./sheet { Edit, Sheet }
import ./suspects { Suspect }
import ./workbook { totals }

// How many of these edits leave the suspect showing the same totals as the puzzle does.
fn edits_alike(puzzle: Puzzle, sheet: Sheet, suspect: Suspect, edits: [Edit]) -> Size {
  for i in 0..edits.size {
    seen = totals(puzzle.sheet, puzzle.culprit.mistake, edits[..=i])
    if totals(sheet, suspect.mistake, edits[..=i]) != seen { return i }
  }

  edits.size
}

// Plants the other fault in `sheet` that looks like the puzzle for the most edits.
fn double_of(puzzle: Puzzle, sheet: Sheet, edits: [Edit]) -> Puzzle? {
  plant(sheet, suspects => {
    best = suspects.find_max_by(suspect => {
      (suspect.answer() != puzzle.culprit.answer(), edits_alike(puzzle, sheet, suspect, edits))
    })

    best else panic("there are no suspects")
  })
}

// The sheet of an author who meant to write the faulty formula, so that its totals are right.
fn excused(puzzle: Puzzle) -> Sheet {
  var sheet = copy puzzle.sheet
  for edit total in sheet.totals {
    if total.at == puzzle.culprit.mistake.at { total.formula = puzzle.culprit.mistake.formula }
  }

  sheet
}

fn press_in_both(edit one: Player, edit other: Player, keys: Str) {
  expect one.frame_after(keys).runs() == other.frame_after(keys).runs()
}

// Makes each edit that leaves their numbers alike, and tries all but an accusation on each total.
fn compare(puzzle: Puzzle, double: Puzzle, edits: [Edit]) {
  var one = Player.new(puzzle), other = Player.new(double)
  press_in_both(edit one, edit other, "")
  for change in edits[..edits_alike(puzzle, double.sheet, double.culprit, edits)] {
    press_in_both(edit one, edit other, keys_for(change))
  }

  for total in puzzle.sheet.totals {
    for keys in [keys_to(total.at), "5", "a", "2", "3", "4", "\x1b"] {
      press_in_both(edit one, edit other, keys)
    }
  }

  for keys in ["\x1b[5~", "?"] { press_in_both(edit one, edit other, keys) }
}

test "the screen doesn't say which of the suspects that fit was planted" (
  number: CaseNumber,
  moves: List<Move>,
) {
  puzzle = generate(number)
  edits = moves.first_items(puzzle.edit_limit()).map(move => move.edit_in(puzzle))
  double = double_of(puzzle, puzzle.sheet, edits) else panic("the sheet has no solution")
  expect double.culprit.answer() != puzzle.culprit.answer()
  compare(puzzle, double, edits)
}

test "the screen doesn't say that a total is wrong, even once it is" {
  set_time_limit(120s)
  var compared = 0
  for number in 0..24 {
    puzzle = generate(CaseNumber(number))
    edits = [puzzle.culprit.giveaway] + puzzle.solution[1..]
    double = double_of(puzzle, excused(puzzle), edits) else continue

    // Another sheet may allow another number of edits, which the player is told.
    if double.edit_limit() != puzzle.edit_limit() { continue }

    // After the first edit, the same totals are wrong in one game and right in the other.
    seen = totals(puzzle.sheet, puzzle.culprit.mistake, edits[..1])
    expect seen != totals(puzzle.sheet, none, edits[..1])
    expect seen == totals(double.sheet, double.culprit.mistake, edits[..1])
    compare(puzzle, double, edits)
    compare(puzzle, double, edits[..1])
    compared += 1
  }

  expect compared >= 12
}
