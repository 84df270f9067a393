// The end of a round: whether the accusation was right, and what ruled out each suspect.
import ./formula { Address }
import ./round { Round }
import ./suspects { Answer, Suspect }

// Why a suspect can't be the fault: after one experiment, a total would have been different.
pub data Alibi {
  experiment: Size,  // Its position in the round, from 0.
  at: Address,
  predicted: Int,
  seen: Int,
}

pub data Finding { suspect: Suspect, alibi: Alibi? }

pub type Verdict =
  | proved       // Right, and no other answer fits what the player saw.
  | lucky        // Right, though another answer fits too.
  | wrong_fault  // The right cell, with the wrong fault.
  | wrong_cell

pub fn Verdict.is_win(self) -> Bool { self is :proved | :lucky }

pub type Review {
  pub readonly round: Round,
  pub readonly accusation: Answer,
  pub readonly findings: List<Finding>,
}

// Ends the round. A review has no way to edit the sheet or to accuse again.
pub fn accuse(take round: Round, accusation: Answer) -> Review {
  findings = findings_of(round)
  Review { round, accusation, findings }
}

pub fn findings_of(round: Round) -> List<Finding> {
  round.puzzle.suspects.map(suspect => Finding { suspect, alibi: find_alibi(round, suspect) })
}

// The first experiment that contradicts the suspect gets the credit.
fn find_alibi(round: Round, suspect: Suspect) -> Alibi? {
  sheet = round.puzzle.sheet
  for i, experiment in round.experiments {
    predicted = sheet.calculate(experiment.inputs, suspect.mistake)
    at = sheet.differences(predicted, experiment.seen).first() else continue
    seen = experiment.seen.number(at)
    return Alibi { experiment: i, at, predicted: predicted.number(at), seen }
  }

  none
}

pub fn Review.verdict(self) -> Verdict {
  truth = @round.puzzle.culprit.answer()
  if @accusation.at != truth.at { return :wrong_cell }
  if @accusation.fault != truth.fault { return :wrong_fault }
  has_rival = @findings.any(finding => finding.alibi is none and finding.suspect.answer() != truth)
  if has_rival { :lucky } else { :proved }
}
