// What several modules' tests share.
import ./formula { Address, Formula, address }
import ./puzzle { CaseNumber, Puzzle, generate, plant }
import ./record { Outcome, Record, Step }
import ./review { accuse }
import ./round { Round }
import ./sheet { Edit, Sheet }
import ./suspects { Suspect }

pub fn cell(name: Str) -> Formula { :cell(address(name)) }

pub fn set(name: Str, number: Int) -> Edit { Edit { at: address(name), number } }

// A sheet that's small enough to check by hand.
//
//     A         B    C     D
// 1   Item      Qty  Price Amount
// 2   Pens      4    $10   $40
// 3   Ink       4    $15   $60
// 4   Tape      0    $3    $0
// 5   Subtotal             $100
// 6   Discount       0%    $0
// 7   Total                $100
pub fn small_order() -> Sheet {
  var sheet = Sheet.new("Small order")
  for column, heading in ["Item", "Qty", "Price", "Amount"] {
    sheet.add_label(Address { column, row: 1 }, heading)
  }

  for i, label in ["Pens", "Ink", "Tape", "Subtotal", "Discount", "Total"] {
    sheet.add_label(address("A{i + 2}"), label)
  }

  for (row, item, quantity, price) in [(2, "Pens", 4, 10), (3, "Ink", 4, 15), (4, "Tape", 0, 3)] {
    sheet.add_input(address("B{row}"), "{item}, qty", :count, quantity)
    sheet.add_input(address("C{row}"), "{item}, price", :dollars, price)
    amount = Formula.times(cell("B{row}"), cell("C{row}"))
    sheet.add_total(address("D{row}"), "{item}, amount", "qty × price", amount)
  }

  sheet.add_total(address("D5"), "Subtotal", "the sum", :sum(address("D2"), address("D4")))
  sheet.add_input(address("C6"), "Discount rate", :percent, 0, is_setting: true)
  sheet.add_total(address("D6"), "Discount", "rate × subtotal", :percent(cell("D5"), cell("C6")))
  sheet.add_total(address("D7"), "Total", "subtotal − discount", :minus(cell("D5"), cell("D6")))
  sheet
}

// The small order, with the suspect planted that reads like "D5 =SUM(D2:D3)". It allows four edits.
pub fn small_puzzle(culprit: Str) -> Puzzle {
  puzzle = plant(small_order(), suspects => {
    suspects.find_where(suspect => short_name(suspect) == culprit) else panic("no {culprit}")
  })

  puzzle else panic("the small order has no solution")
}

pub fn short_name(suspect: Suspect) -> Text {
  "{suspect.mistake.at} {suspect.mistake.formula.written()}"
}

pub fn editing(case_number: CaseNumber, name: Str, number: Int) -> Step {
  allowed = generate(case_number).edit_limit()
  Step { case_number, allowed, action: :edited(set(name, number)) }
}

// A lucky win, with no edits.
pub fn accusing(case_number: CaseNumber) -> Step {
  puzzle = generate(case_number)
  outcome = Outcome.of(accuse(Round.new(puzzle), puzzle.culprit.answer()))
  Step { case_number, allowed: puzzle.edit_limit(), action: :accused(outcome) }
}

pub fn record_of(steps: [Step]) -> Record {
  var record = Record.new()
  for step in steps { record.add(step) }
  record
}
