import ./formula { address }
import ./helpers { set, small_puzzle }
import ./sheet { edited }
import ./suspects { Fault }

test "a puzzle shows the numbers of its faulty formula" {
  puzzle = small_puzzle("D5 =SUM(D2:D3)")
  shown = puzzle.shows(edited(puzzle.sheet.opening, set("B4", 5)))
  expect shown.number(address("D4")) == 15 and shown.number(address("D5")) == 100
}

test "a sheet with no totals makes no puzzle" { expect plant(Sheet.new("Empty"), _ => 0) is none }

test "a case is the same each time" (number: CaseNumber) {
  expect generate(number) == generate(number)
}

test "every suspect looks right at first, and one permitted edit exposes it" (number: CaseNumber) {
  puzzle = generate(number)
  sheet = puzzle.sheet
  expect puzzle.suspects.has(puzzle.culprit)
  for suspect in puzzle.suspects {
    expect sheet.calculate(sheet.opening, suspect.mistake) == sheet.calculate(sheet.opening, none)

    inputs = edited(sheet.opening, suspect.giveaway)
    expect sheet.permits(suspect.giveaway)
    expect sheet.calculate(inputs, suspect.mistake) != sheet.calculate(inputs, none)
  }
}

test "there are always fewer edits than inputs, so the player has to choose" (number: CaseNumber) {
  puzzle = generate(number)
  expect 1 <= puzzle.edit_limit() < puzzle.sheet.inputs.size
}

test "each kind of fault is planted often, and none is a safe guess" {
  planted = List.filled_by(200, number => generate(CaseNumber(number)).culprit.fault)
  for fault in Fault.all { expect 15 <= planted.count(other => other == fault) <= 90 }
}
