// A sheet with one fault planted in it.
import random
import ./forms { Form }
import ./formula { Numbers }
import ./sheet { Edit, Sheet }
import ./solver
import ./suspects { Suspect, exposes, lineup, looks_right }

// The same number always gives the same puzzle.
pub type CaseNumber = u32

pub type Puzzle {
  pub readonly sheet: Sheet,
  pub readonly suspects: List<Suspect>,
  pub readonly culprit: Suspect,
  pub readonly solution: List<Edit>,  // These edits would find any of the suspects.
}
  claim @suspects.has(@culprit)

  // Rule 1: the sheet looks right when the round opens.
  claim every suspect in @suspects { looks_right(@sheet, suspect.mistake) }

  // Rule 2: a permitted edit exposes the fault.
  claim every suspect in @suspects { exposes(@sheet, suspect.giveaway, suspect.mistake) }

  // Rule 3: there are enough edits to find the fault without luck.
  claim solver.solves(@sheet, @suspects, @solution)

  // Rule 8: the suspects and the number of edits come from the sheet, whatever was planted in it.
  claim @suspects == lineup(@sheet)
  claim solver.find_solution(@sheet, @suspects) == @solution

// Returns none if the sheet has nowhere to hide a fault, or no sure way to find one was found.
pub fn plant(take sheet: Sheet, choose: fn([Suspect]) -> Size) -> Puzzle? {
  suspects = lineup(sheet)
  if suspects.is_empty() { return none }
  solution = try solver.find_solution(sheet, suspects)
  culprit = suspects[choose(suspects)]
  Puzzle { sheet, suspects, culprit, solution }
}

// Consecutive cases take turns at the kinds of sheet.
pub fn form_of(number: CaseNumber) -> Form { Form.all[Int(number) % Form.all.size] }

pub fn generate(number: CaseNumber) -> Puzzle {
  form = form_of(number)
  var rng = random.new(number)
  loop {
    sheet = form.generate(edit rng)
    if plant(sheet, suspects => choose_culprit(edit rng, suspects)) is some(puzzle) {
      return puzzle
    }
  }
}

// Any total could be pasted, so without these weights most cases would be pasted constants.
fn choose_culprit(edit rng: random.Rng, suspects: [Suspect]) -> Size {
  weights = suspects.map(suspect => match suspect.fault {
    :pasted_constant => 1.0
    :wrong_row => 2.5
    :wrong_sign => 4.0
    :short_range => 6.0
  })

  rng.weighted(weights) else panic("there are no suspects")
}

pub fn Puzzle.edit_limit(self) -> Size { @solution.size }

// What the faulty sheet shows for these inputs.
pub fn Puzzle.shows(self, inputs: Numbers) -> Numbers { @sheet.calculate(inputs, @culprit.mistake) }
