// The state of the whole game.
import ./desk { Desk }
import ./puzzle { CaseNumber, generate }
import ./review { Review, accuse }
import ./round { Round }
import ./suspects { Answer }

pub table Page | title: Str {
  formulas     | "Formulas"
  experiments  | "Your experiments"
  solution     | "A sure way"
}

pub type Phase = playing(Desk) | reviewing(Review, Page)

pub data App {
  case_number: CaseNumber,
  phase: Phase,
  is_briefing: Bool = true,
  played: Size = 0,
  solved: Size = 0,
}

fn open_case(number: CaseNumber) -> Phase { :playing(Desk.new(Round.new(generate(number)))) }

pub fn App.new(case_number: CaseNumber) -> App {
  App { case_number, phase: open_case(case_number) }
}

pub fn App.round(self) -> read Round {
  match @phase {
    :playing(desk) => desk.round
    :reviewing(review, _) => review.round
  }
}

pub fn App.accuse(edit self, accusation: Answer) {
  // The review is of the round that was played, and of the accusation that was made.
  claim @phase is :reviewing(review, _)
    and review.round == old @round()
    and review.accusation == accusation

  // Rule 7: the score counts every round, and a win only for the right cell and the right fault.
  spec culprit = (old @round()).puzzle.culprit
  spec is_right = accusation.at == culprit.mistake.at and accusation.fault == culprit.fault
  claim @played == old @played + 1
  claim @solved == old @solved + if is_right { 1 } else { 0 }

  :playing(desk) = @phase else panic("the round is already over")
  review = accuse(desk.round, accusation)
  @played += 1
  if review.verdict().is_win() { @solved += 1 }
  @phase = :reviewing(review, :formulas)
}

// After the highest number, the cases start again from 0.
pub fn App.next_case(edit self) {
  // Rules 5 and 7: a new case starts with all of its edits, and the score is kept.
  claim @phase is :playing(desk) and desk.round.experiments.is_empty()
  claim @played == old @played and @solved == old @solved

  @case_number = @case_number +% 1
  @phase = open_case(@case_number)
}
