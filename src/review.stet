// The end of a round: whether the accusation was right, and what ruled out each suspect.
import ./formula { Address, Numbers }
import ./puzzle { Puzzle }
import ./round { Round, played_by_the_book }
import ./sheet { Edit, edited }
import ./solver { inputs_after_each, tells_apart }
import ./suspects { Answer, Suspect, first_edits }

// Why a suspect can't be the fault: after one experiment, a total would have been different.
pub data Alibi {
  experiment: Size,  // Its position in the round, from 0.
  at: Address,
  predicted: Int,
  seen: Int,
}

pub data Finding { suspect: Suspect, alibi: Alibi? }

pub type Verdict =
  | proved       // Right, and no other answer fits what the player saw.
  | lucky        // Right, though another answer fits too.
  | wrong_fault  // The right cell, with the wrong fault.
  | wrong_cell

pub fn Verdict.is_win(self) -> Bool { self is :proved | :lucky }

pub type Review {
  pub readonly round: Round,
  pub readonly accusation: Answer,
  pub readonly findings: List<Finding>,
}
  claim @findings == findings_of(@round)

  // Each suspect has a finding, which leaves it standing just when it fits all that was seen.
  claim @findings.map(finding => finding.suspect) == @round.puzzle.suspects
  claim every finding in @findings {
    (finding.alibi is none) == fits(@round, finding.suspect, @round.experiments.size)
  }

// Ends the round. A review has no way to edit the sheet or to accuse again.
pub fn accuse(take round: Round, accusation: Answer) -> Review {
  claim result.round == round and result.accusation == accusation

  findings = findings_of(round)
  Review { round, accusation, findings }
}

// What the sheet would have shown after this many edits, if this suspect had been planted.
spec fn would_show(round: Round, suspect: Suspect, edits: Int) -> Numbers {
  round.puzzle.sheet.calculate(round.inputs_after(edits), suspect.mistake)
}

spec fn is_true(alibi: Alibi, round: Round, suspect: Suspect) -> Bool {
  if alibi.experiment >= round.experiments.size { return false }
  edits = alibi.experiment + 1
  round.puzzle.sheet.totals.any(total => total.at == alibi.at)
    and would_show(round, suspect, edits).get(alibi.at) == alibi.predicted
    and round.seen_after(edits).get(alibi.at) == alibi.seen
    and alibi.predicted != alibi.seen
}

// Whether the suspect explains every total on the screen, from the opening through this many edits.
spec fn fits(round: Round, suspect: Suspect, through: Int) -> Bool {
  every edits in 0..=min(through, round.experiments.size) {
    every total in round.puzzle.sheet.totals {
      would_show(round, suspect, edits).get(total.at) == round.seen_after(edits).get(total.at)
    }
  }
}

pub fn findings_of(round: Round) -> List<Finding> {
  claim result.map(finding => finding.suspect) == round.puzzle.suspects

  // Rule 6: a suspect is ruled out only if it would have shown a number that the player didn't see.
  claim every finding in result {
    if finding.alibi is some(alibi) { is_true(alibi, round, finding.suspect) }
  }

  // The real fault is never ruled out.
  claim every finding in result {
    if finding.suspect == round.puzzle.culprit { finding.alibi is none }
  }

  // A suspect is left standing only if it fits every total that the player saw.
  claim every finding in result {
    if finding.alibi is none { fits(round, finding.suspect, round.experiments.size) }
  }

  // An edit gets the credit only if the suspect still fitted until then.
  claim every finding in result {
    if finding.alibi is some(alibi) { fits(round, finding.suspect, alibi.experiment) }
  }

  round.puzzle.suspects.map(suspect => Finding { suspect, alibi: find_alibi(round, suspect) })
}

// The first experiment that contradicts the suspect gets the credit.
fn find_alibi(round: Round, suspect: Suspect) -> Alibi? {
  proved require round.puzzle.suspects.has(suspect)
  claim if result is some(alibi) { is_true(alibi, round, suspect) }
  claim fits(round, suspect, result?.experiment else round.experiments.size)

  sheet = round.puzzle.sheet
  for i, experiment in round.experiments {
    // The suspect has fitted so far. Without this and the step below, the search is a long one.
    invariant fits(round, suspect, i)

    predicted = sheet.calculate(experiment.inputs, suspect.mistake)

    // These are the numbers that the claims speak of.
    prove predicted == would_show(round, suspect, i + 1)
      and experiment.seen == round.seen_after(i + 1)
    at = sheet.differences(predicted, experiment.seen).first() else continue
    seen = experiment.seen.number(at)
    return Alibi { experiment: i, at, predicted: predicted.number(at), seen }
  }

  none
}

// A first edit that would have ruled the suspect out, if any does.
pub fn way_to_test(puzzle: Puzzle, suspect: Suspect) -> Edit? {
  // Rule 9: the player may make the edit, and would see a total that the suspect can't explain.
  claim if result is some(change) {
    inputs = edited(puzzle.sheet.opening, change)
    seen = puzzle.sheet.calculate(inputs, puzzle.culprit.mistake)
    predicted = puzzle.sheet.calculate(inputs, suspect.mistake)
    puzzle.sheet.permits(change)
      and puzzle.sheet.totals.any(total => predicted.get(total.at) != seen.get(total.at))
  }

  // The suspect's own giveaway is the most natural, but the planted fault may answer it alike.
  sheet = puzzle.sheet
  candidates = [suspect.giveaway] + first_edits(sheet)
  candidates.first_where(change => {
    steps = [edited(sheet.opening, change)]
    sheet.permits(change) and tells_apart(sheet, steps, suspect.mistake, puzzle.culprit.mistake)
  })
}

pub fn Review.verdict(self) -> Verdict {
  // Rule 7: the player wins just when they name both the cell and the fault.
  claim (result is :proved | :lucky)
    == (@accusation.at == @round.puzzle.culprit.mistake.at
      and @accusation.fault == @round.puzzle.culprit.fault)
  claim (result is :wrong_cell) == (@accusation.at != @round.puzzle.culprit.mistake.at)

  // "No other answer" is said just when every suspect that fits is the one that was named.
  claim (result is :proved) == every suspect in @round.puzzle.suspects {
    if fits(@round, suspect, @round.experiments.size) {
      suspect.mistake.at == @accusation.at and suspect.fault == @accusation.fault
    }
  }

  truth = @round.puzzle.culprit.answer()
  if @accusation.at != truth.at { return :wrong_cell }
  if @accusation.fault != truth.fault { return :wrong_fault }
  has_rival = @findings.any(finding => finding.alibi is none and finding.suspect.answer() != truth)
  if has_rival { :lucky } else { :proved }
}

// Whether some total on the screen wasn't what the right formulas give, after this many edits.
spec fn shows_a_wrong_total(round: Round, edits: Size) -> Bool {
  right = round.puzzle.sheet.calculate(round.inputs_after(edits), none)
  round.puzzle.sheet.totals.any(
    total => round.seen_after(edits).get(total.at) != right.get(total.at)
  )
}

// The edit that exposed the fault, counted from 1.
pub fn Review.exposed_at(self) -> Size? {
  claim if result is some(edits) {
    1 <= edits <= @round.experiments.size and shows_a_wrong_total(@round, edits)
  }

  claim every edits in 1..(result else @round.experiments.size + 1) {
    not shows_a_wrong_total(@round, edits)
  }

  sheet = @round.puzzle.sheet
  for i, experiment in @round.experiments {
    right = sheet.calculate(experiment.inputs, none)
    if not sheet.differences(experiment.seen, right).is_empty() { return i + 1 }
  }

  none
}

// Whether all the suspects that fit this many edits have the planted fault's cell and kind.
spec fn leaves_one_answer(round: Round, edits: Int) -> Bool {
  every suspect in round.puzzle.suspects {
    if fits(round, suspect, edits) { suspect.answer() == round.puzzle.culprit.answer() }
  }
}

// The edit after which the player could be sure, counted from 1. The planted fault is never ruled
// out, so that's when the last suspect with another answer was.
pub fn Review.sure_at(self) -> Size? {
  claim if result is some(edits) {
    1 <= edits <= @round.experiments.size and leaves_one_answer(@round, edits)
  }

  claim every edits in 1..(result else @round.experiments.size + 1) {
    not leaves_one_answer(@round, edits)
  }

  truth = @round.puzzle.culprit.answer()
  for i in 0..@round.experiments.size {
    is_sure = @findings.all(finding => {
      finding.suspect.answer() == truth or (finding.alibi is some(alibi) and alibi.experiment <= i)
    })

    if is_sure { return i + 1 }
  }

  none
}

// Rule 3: in every puzzle, there's a round that ends in a win with no luck in it.
pub fn needs_no_luck(take puzzle: Puzzle) -> Bool {
  claim result

  truth = puzzle.culprit.answer()
  round = played_by_the_book(puzzle)
  spec sheet = round.puzzle.sheet
  spec steps = inputs_after_each(sheet.opening, round.puzzle.solution)
  prove every i, inputs in steps {
    round.seen_after(i + 1) == sheet.calculate(inputs, round.puzzle.culprit.mistake)
  }

  prove every suspect in round.puzzle.suspects {
    if suspect.answer() != truth {
      tells_apart(sheet, steps, suspect.mistake, round.puzzle.culprit.mistake)
    }
  }

  prove every suspect in round.puzzle.suspects {
    if suspect.answer() != truth { not fits(round, suspect, round.experiments.size) }
  }

  accuse(round, truth).verdict() is :proved
}
