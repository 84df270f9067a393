// A sheet with one fault planted in it.
import random
import ./forms { Form }
import ./formula { Numbers }
import ./sheet { Edit, Sheet }
import ./solver
import ./suspects { Suspect, lineup }

// The same number always gives the same puzzle.
pub type CaseNumber = u32

pub type Puzzle {
  pub readonly sheet: Sheet,
  pub readonly suspects: List<Suspect>,
  pub readonly culprit: Suspect,
  pub readonly solution: List<Edit>,  // These edits would find any of the suspects.
}

// Returns none if the sheet has nowhere to hide a fault, or no sure way to find one was found.
pub fn plant(take sheet: Sheet, choose: fn([Suspect]) -> Size) -> Puzzle? {
  suspects = lineup(sheet)
  if suspects.is_empty() { return none }
  solution = try solver.find_solution(sheet, suspects)
  culprit = suspects[choose(suspects)]
  Puzzle { sheet, suspects, culprit, solution }
}

// Consecutive cases take turns at the kinds of sheet.
pub fn generate(number: CaseNumber) -> Puzzle {
  form = Form.all[Int(number) % Form.all.size]
  var rng = random.new(number)
  loop {
    sheet = form.generate(edit rng)
    if plant(sheet, suspects => choose_culprit(edit rng, suspects)) is some(puzzle) {
      return puzzle
    }
  }
}

// Any total could be pasted, so without these weights most cases would be pasted constants.
fn choose_culprit(edit rng: random.Rng, suspects: [Suspect]) -> Size {
  weights = suspects.map(suspect => match suspect.fault {
    :pasted_constant => 1.0
    :wrong_row => 2.5
    :wrong_sign => 4.0
    :short_range => 6.0
  })

  rng.weighted(weights) else panic("there are no suspects")
}

pub fn Puzzle.edit_limit(self) -> Size { @solution.size }

// What the faulty sheet shows for these inputs.
pub fn Puzzle.shows(self, inputs: Numbers) -> Numbers { @sheet.calculate(inputs, @culprit.mistake) }
