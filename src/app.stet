// The state of the whole game.
import io
import ./desk { Desk }
import ./puzzle { CaseNumber, generate }
import ./record { Action, Outcome, Step, replay }
import ./record_file { RecordFile }
import ./review { Review, accuse }
import ./round { Round }
import ./suspects { Answer }

pub table Page | title: Str {
  formulas     | "Formulas"
  experiments  | "Your experiments"
  solution     | "A sure way"
}

pub type Phase = playing(Desk) | reviewing(Review, Page)

// A finished round's review, shown again.
pub data Revisit { case_number: CaseNumber, review: Review, page: Page = :formulas }

pub data Logbook {
  selected: Size = 0,
  revisit: Revisit? = none,
  complaint: Text? = none,  // Why the selected round wasn't opened.
}

pub data App {
  case_number: CaseNumber,
  phase: Phase,
  is_briefing: Bool = true,
  played: Size = 0,
  solved: Size = 0,
  file: RecordFile? = none,
  is_practice: Bool = false,  // This case was finished before it was opened.
  logbook: Logbook? = none,   // While it's open, the fields above keep the player's place.
}

pub fn App.new(case_number: CaseNumber) -> App {
  App { case_number, phase: :playing(Desk.new(Round.new(generate(case_number)))) }
}

pub fn App.with_record(take file: RecordFile, case_number: CaseNumber) -> App {
  claim result.is_saved()
  claim result.is_practice == file.record.is_finished(case_number)

  outcomes = file.record.entries.filter_map(entry => entry.outcome)
  App {
    case_number,
    phase: :playing(Desk.new(file.record.open(case_number))),
    played: outcomes.size,
    solved: outcomes.count(outcome => outcome.verdict.is_win()),
    is_practice: file.record.is_finished(case_number),
    file,
  }
}

pub fn App.round(self) -> read Round {
  match @phase {
    :playing(desk) => desk.round
    :reviewing(review, _) => review.round
  }
}

pub fn App.revisit(self) -> read Revisit? { @logbook?.revisit }

pub fn App.case_in_view(self) -> CaseNumber { @revisit()?.case_number else @case_number }

fn App.is_recording(self) -> Bool { @file is not none and not @is_practice }

// Rules 10 and 11: whether the record has just the edits that are on the screen, and the outcome
// that's in the review. Rule 8: practice is only of a case that the record has finished.
pub spec fn App.is_saved(self) -> Bool {
  some(file) = @file else return true
  if @is_practice { return file.record.is_finished(@case_number) }
  entry = file.record.entry(@case_number)
  (entry?.edits else []) == @round().experiments.map(experiment => experiment.change)
    and match @phase {
      :playing(_) => entry?.outcome is none
      :reviewing(review, _) => entry?.outcome is some(outcome) and outcome.is_of(review)
    }
}

// Rule 12: whether the score and the record are as they were before.
spec fn App.has_standing_of(self, before: App) -> Bool {
  @played == before.played and @solved == before.solved and identical(@file, before.file)
}

// The desk as it will be once its number is entered.
fn entered(take desk: Desk) -> Desk {
  desk.enter_number()
  desk
}

// Enters the number that's typed at the desk.
pub fn App.enter_number(edit self) {
  claim if (old self).is_saved() { @is_saved() }
  claim if not (old self).is_recording() { RecordFile.add never called }
  claim if old @is_practice { @is_practice and @has_standing_of(old self) }

  // Rule 5: the edit is the desk's own, and is only turned down if it can't be saved.
  claim if RecordFile.add failed _ {
    @round() == old @round()
  } else {
    (old @phase) is :playing(before) and @phase is :playing(now) and now == entered(before)
  }

  :playing(desk) = @phase else panic("the round is already over")
  after = entered(desk)
  if after.round.experiments.get(desk.round.experiments.size) is some(made) {
    @save(:edited(made.change)) catch e { return @turn_down("edit", e) }
  }

  @phase = :playing(after)
}

pub fn App.accuse(edit self, accusation: Answer) {
  claim if (old self).is_saved() { @is_saved() }
  claim if not (old self).is_recording() { RecordFile.add never called }
  claim if old @is_practice { @is_practice and @has_standing_of(old self) }

  // The review is of the round that was played, and of the accusation that was made.
  claim @round() == old @round()
  claim if RecordFile.add failed _ {
    @phase is :playing(_)
  } else {
    @phase is :reviewing(review, _) and review.accusation == accusation
  }

  // Rule 7: the score counts every round but practice, and a win only for the right cell and the
  // right fault.
  spec culprit = (old @round()).puzzle.culprit
  spec is_right = accusation.at == culprit.mistake.at and accusation.fault == culprit.fault
  claim if @phase is :reviewing(_, _) and not old @is_practice {
    @played == old @played + 1 and @solved == old @solved + if is_right { 1 } else { 0 }
  } else {
    @played == old @played and @solved == old @solved
  }

  :playing(desk) = @phase else panic("the round is already over")
  review = accuse(desk.round, accusation)
  @save(:accused(Outcome.of(review))) catch e { return @turn_down("accusation", e) }
  if not @is_practice {
    @played += 1
    if review.verdict().is_win() { @solved += 1 }
  }

  @phase = :reviewing(review, :formulas)
}

fn App.save(edit self, action: Action) {
  step = Step { case_number: @case_number, allowed: @round().puzzle.edit_limit(), action }

  // allow(slow-guard): a search of the rounds costs far less than the save that follows it.
  if not @is_practice and edit @file is some(file) { file.add(step) }
}

fn App.turn_down(edit self, what: Str, failure: io.Error) {
  if edit @phase is :playing(desk) {
    desk.turn_down("Couldn't save the {what}: {failure.reason}.")
  }
}

// After the highest number, the cases start again from 0.
pub fn App.next_case(edit self) {
  // Rules 5 and 7: a case starts with all the edits that the record doesn't have, and the score is
  // kept.
  claim @phase is :playing(desk) and (@file is not none or desk.round.experiments.is_empty())
  claim @is_saved() and not @is_practice
  claim @played == old @played and @solved == old @solved

  @open(
    if @file is some(file) { file.record.case_after(@case_in_view()) } else { @case_number +% 1 }
  )
}

// Shows the review of the logbook's round at this position, or resumes it if it's unfinished.
pub fn App.choose_round(edit self, position: Size) {
  claim if (old self).is_saved() { @is_saved() }
  claim @played == old @played and @solved == old @solved

  // Rule 8: only a finished round has a review. Rule 11: it's of the edits and the accusation that
  // were saved.
  claim if @revisit() is some(revisit) {
    @file?.record.entries.get(position) is some(chosen)
      and chosen.outcome?.accusation == revisit.review.accusation
      and revisit.review.round == replay(chosen.case_number, chosen.edits)
  }

  some(file) = @file else panic("there's no logbook without a record")
  entry = file.record.entries[position]
  outcome = entry.outcome else return @open(entry.case_number)
  review = accuse(replay(entry.case_number, entry.edits), outcome.accusation)
  @logbook = Logbook {
    selected: position,
    revisit: Revisit { case_number: entry.case_number, review },
  }
}

// Opens a case afresh, as practice, unless the record has yet to finish it.
pub fn App.practice(edit self, number: CaseNumber) {
  claim if (old self).is_saved() { @is_saved() }
  claim @has_standing_of(old self)
  claim never uses files

  // Rule 13: it's the case's own puzzle, with all of its edits left.
  claim if @file is none or @file?.record.entry(number)?.outcome is not none {
    @is_practice
      and @case_number == number
      and @logbook is none
      and @phase is :playing(desk)
      and desk.round.puzzle == generate(number)
      and desk.round.experiments.is_empty()
  } else {
    // Rules 5 and 8: practice would give free edits on that sheet, and then reveal its fault.
    identical(self, App { ..old self, logbook: @logbook }) and @revisit() == (old self).revisit()
  }

  if @file is some(file) and not file.record.is_finished(number) {
    if edit @logbook is some(logbook) {
      logbook.complaint = "Finish case {number} before you practice it. Enter resumes it."
    }

    return
  }

  @open(number, is_practice: true)
}

// Leaves the round for this case, which is resumed if the record has it unfinished.
fn App.open(edit self, number: CaseNumber, is_practice: Bool = false) {
  round = if @file is some(file) { file.record.open(number) } else { Round.new(generate(number)) }
  (@case_number, @phase, @is_practice) = (number, :playing(Desk.new(round)), is_practice)
  @logbook = none
}
