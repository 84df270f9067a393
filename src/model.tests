// Whole rounds are checked against the plain spreadsheet in workbook.tests.
import ./player { Move }
import ./puzzle { CaseNumber, Puzzle, generate }
import ./review { accuse, findings_of, way_to_test }
import ./round { Round }
import ./sheet { Edit, Mistake, Sheet, edited }
import ./suspects { Answer, Fault }
import ./workbook { totals }

fn play(number: CaseNumber, moves: [Move]) -> Round {
  var round = Round.new(generate(number))
  for move in moves {
    round.make_edit(move.edit_in(round.puzzle)) catch reason {
      expect reason is :unchanged | :no_edits_left
    }
  }

  round
}

test "the player sees what the revealed formulas give" (number: CaseNumber, moves: List<Move>) {
  round = play(number, moves)
  sheet = round.puzzle.sheet
  edits = round.experiments.map(experiment => experiment.change)
  expect totals(sheet, round.puzzle.culprit.mistake, []) == totals(sheet, none, [])
  for made in 0..=edits.size {
    seen = sheet.totals.map(total => round.seen_after(made).number(total.at))
    expect seen == totals(sheet, round.puzzle.culprit.mistake, edits[..made])
  }
}

test "the review clears a suspect just when its numbers would have differed" (
  number: CaseNumber,
  moves: List<Move>,
  fault: Fault,
) {
  round = play(number, moves)
  puzzle = round.puzzle
  edits = round.experiments.map(experiment => experiment.change)
  seen = history(puzzle.sheet, puzzle.culprit.mistake, edits)
  review = accuse(round, Answer { at: puzzle.culprit.mistake.at, fault })
  expect review.verdict().is_win() == (fault == puzzle.culprit.fault)
  expect review.findings.map(finding => finding.suspect) == puzzle.suspects
  for finding in review.findings {
    differs = List.filled_by(edits.size, i => {
      totals(puzzle.sheet, finding.suspect.mistake, edits[..=i]) != seen[i]
    })

    expect finding.alibi?.experiment == differs.find(true)
  }
}

// Random edits seldom come close, so this plays all but one edit of the solution.
test "a right answer is called lucky just when another would have shown the same" (
  number: CaseNumber,
  skipped: u8,
) {
  var round = Round.new(generate(number))
  puzzle = copy round.puzzle
  var edits = copy puzzle.solution
  _ = edits.remove(Int(skipped) % edits.size)
  for change in edits { round.make_edit(change) }

  has_rival = puzzle.suspects.any(suspect => {
    suspect.answer() != puzzle.culprit.answer()
      and history(puzzle.sheet, suspect.mistake, edits)
        == history(puzzle.sheet, puzzle.culprit.mistake, edits)
  })

  verdict = accuse(round, puzzle.culprit.answer()).verdict()
  if has_rival { expect verdict is :lucky } else { expect verdict is :proved }
}

// The totals after each edit in turn.
fn history(sheet: Sheet, mistake: Mistake, edits: [Edit]) -> List<List<Int>> {
  List.filled_by(edits.size, i => totals(sheet, mistake, edits[..=i]))
}

test "each suspect is exposed by its giveaway, and named by the solution" (number: CaseNumber) {
  puzzle = generate(number)
  sheet = puzzle.sheet
  var answers = Map<List<List<Int>>, Answer>()
  for suspect in puzzle.suspects {
    first_edit = [suspect.giveaway]
    expect totals(sheet, suspect.mistake, first_edit) != totals(sheet, none, first_edit)

    // Whoever sees these numbers can give only one answer.
    seen = history(sheet, suspect.mistake, puzzle.solution)
    expect answers.get_or_insert(seen, suspect.answer()) == suspect.answer()
  }
}

// Plays each edit that the review suggests. Where it has none, this tries every permitted edit.
fn check_suggestions(puzzle: Puzzle) {
  sheet = puzzle.sheet
  for i, suspect in puzzle.suspects {
    if suspect == puzzle.culprit { continue }
    if way_to_test(puzzle, suspect) is some(change) {
      var round = Round.new(puzzle)
      round.make_edit(change)
      expect findings_of(round)[i].alibi is not none
      continue
    }

    for input in sheet.inputs {
      for number in 0..=input.unit.most {
        inputs = edited(sheet.opening, Edit { at: input.at, number })
        expect sheet.calculate(inputs, suspect.mistake) == puzzle.shows(inputs)
      }
    }
  }
}

test "the review suggests an edit that rules a suspect out, if there is one" (number: CaseNumber) {
  check_suggestions(generate(number))
}
