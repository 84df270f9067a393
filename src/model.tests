// Whole rounds are checked against a plain spreadsheet, which knows only the formulas' text as the
// review reveals it. It shares no arithmetic with the game.
import ./puzzle { CaseNumber, generate }
import ./review { accuse }
import ./round { Round }
import ./sheet { Edit, Mistake, Sheet }
import ./suspects { Answer, Fault }

// What's typed in each cell, such as "4" or "=B2*C2", by the cell's name.
type Workbook { cells: Map<Text, Text> }

fn Workbook.value(self, name: Str) -> Int {
  content = @cells.get(name) else panic("{name} is blank")
  @evaluate(content.trim_prefix("="))
}

fn Workbook.evaluate(self, text: Str) -> Int {
  if text.to_int() is some(number) { return number }
  if text.strip_prefix("SUM(") is some(range) {
    (first, some(last)) = range.trim_suffix(")").cut(':') else panic("{text} has no range")
    var sum = 0
    for name, _ in @cells {
      if first[0] <= name[0] <= last[0] and row_of(first) <= row_of(name) <= row_of(last) {
        sum += @value(name)
      }
    }

    return sum
  }

  if text.strip_prefix("ROUND(") is some(product) {
    exact = F64(@evaluate(product.trim_suffix("%)"))) / 100.0
    return exact.round().to_int() else panic("{text} is too large")
  }

  // The last + or - is worked out last. Straight after another sign, a minus is part of a number.
  for at in reverse 1..text.size {
    if text[at] == '+' { return @evaluate(text[..at]) + @evaluate(text[at + 1..]) }
    if text[at] == '-' and text[at - 1].is_digit() {
      return @evaluate(text[..at]) - @evaluate(text[at + 1..])
    }
  }

  if text.cut('*') is (left, some(right)) {
    @evaluate(left) * @evaluate(right)
  } else {
    @value(text)
  }
}

fn row_of(name: Str) -> Int { name[1..].to_int() else panic("{name} isn't a cell") }

// The sheet's totals after these edits, with this formula typed over the right one.
fn totals(sheet: Sheet, mistake: read Mistake?, edits: [Edit]) -> List<Int> {
  var book = Workbook { cells: Map() }
  for input in sheet.inputs {
    book.cells["{input.at}"] = "{sheet.opening.number(input.at)}"
  }

  for total in sheet.totals { book.cells["{total.at}"] = total.formula.written() }
  if mistake is some(wrong) { book.cells["{wrong.at}"] = wrong.formula.written() }
  for change in edits { book.cells["{change.at}"] = "{change.number}" }
  sheet.totals.map(total => book.value("{total.at}"))
}

// Small numbers make new zeros and twins, which is when two formulas are hardest to tell apart.
type Choice = small(Small) | any_number(u16) | highest
type Small = Int where 0 <= it <= 2

fn play(number: CaseNumber, moves: [(u8, Choice)]) -> Round {
  var round = Round.new(generate(number))
  inputs = copy round.puzzle.sheet.inputs
  for (position, choice) in moves {
    input = inputs[Int(position) % inputs.size]
    new_number = match choice {
      :small(small) => small
      :any_number(drawn) => Int(drawn) % (input.unit.most + 1)
      :highest => input.unit.most
    }

    round.make_edit(Edit { at: input.at, number: new_number }) catch reason {
      expect reason is :unchanged | :no_edits_left
    }
  }

  round
}

test "the player sees what the revealed formulas give" (
  number: CaseNumber,
  moves: List<(u8, Choice)>,
) {
  round = play(number, moves)
  sheet = round.puzzle.sheet
  edits = round.experiments.map(experiment => experiment.change)
  expect totals(sheet, round.puzzle.culprit.mistake, []) == totals(sheet, none, [])
  for made in 0..=edits.size {
    seen = sheet.totals.map(total => round.seen_after(made).number(total.at))
    expect seen == totals(sheet, round.puzzle.culprit.mistake, edits[..made])
  }
}

test "the review clears a suspect just when its numbers would have differed" (
  number: CaseNumber,
  moves: List<(u8, Choice)>,
  fault: Fault,
) {
  round = play(number, moves)
  puzzle = round.puzzle
  edits = round.experiments.map(experiment => experiment.change)
  seen = List.filled_by(edits.size, i => totals(puzzle.sheet, puzzle.culprit.mistake, edits[..=i]))
  review = accuse(round, Answer { at: puzzle.culprit.mistake.at, fault })
  expect review.verdict().is_win() == (fault == puzzle.culprit.fault)
  expect review.findings.map(finding => finding.suspect) == puzzle.suspects
  for finding in review.findings {
    differs = List.filled_by(edits.size, i => {
      totals(puzzle.sheet, finding.suspect.mistake, edits[..=i]) != seen[i]
    })

    expect finding.alibi?.experiment == differs.find(true)
  }
}

test "each suspect is exposed by its giveaway, and named by the solution" (number: CaseNumber) {
  puzzle = generate(number)
  sheet = puzzle.sheet
  var answers = Map<List<List<Int>>, Answer>()
  for suspect in puzzle.suspects {
    first_edit = [suspect.giveaway]
    expect totals(sheet, suspect.mistake, first_edit) != totals(sheet, none, first_edit)

    // Whoever sees these numbers can give only one answer.
    seen = List.filled_by(
      puzzle.edit_limit(),
      i => totals(sheet, suspect.mistake, puzzle.solution[..=i]),
    )
    expect answers.get_or_insert(seen, suspect.answer()) == suspect.answer()
  }
}
