// The state of the whole game.
import io
import ./desk { Desk }
import ./logbook_view { Selection }
import ./puzzle { CaseNumber, generate }
import ./record { Action, Outcome, Record, Step, replay }
import ./record_file { RecordFile }
import ./review { Review, accuse }
import ./review_view { Page }
import ./round { Round }
import ./suspects { Answer }

pub type Phase = playing(Desk) | reviewing(Review, Page)

// A case that's open, for a round or for its review.
pub data Visit {
  case_number: CaseNumber,
  phase: Phase,
  is_practice: Bool = false,  // The round counts for neither the score nor the record.
}

pub fn Visit.new(case_number: CaseNumber, take round: Round, is_practice: Bool = false) -> Visit {
  Visit { case_number, phase: :playing(Desk.new(round)), is_practice }
}

pub fn Visit.round(self) -> read Round {
  match @phase {
    :playing(desk) => desk.round
    :reviewing(review, _) => review.round
  }
}

pub type Logbook =
  | closed
  | listing
  | revisiting(Visit)  // A finished round's review, shown again.

// What only a player with a record has.
pub data Trainee {
  file: RecordFile,
  logbook: Logbook = :closed,
  selection: Selection = Selection {},
}

pub data App {
  visit: Visit,  // While the logbook is open, this keeps the player's place.
  trainee: Trainee? = none,
  is_briefing: Bool = true,
  played: Size = 0,
  solved: Size = 0,
}

pub fn App.new(case_number: CaseNumber) -> App {
  App { visit: Visit.new(case_number, Round.new(generate(case_number))) }
}

pub fn App.with_record(take file: RecordFile, case_number: CaseNumber) -> App {
  claim result.is_saved()
  claim result.visit.is_practice == file.record.is_finished(case_number)

  outcomes = file.record.entries.filter_map(entry => entry.outcome)
  is_practice = file.record.is_finished(case_number)
  App {
    visit: Visit.new(case_number, file.record.open(case_number), is_practice),
    played: outcomes.size,
    solved: outcomes.count(outcome => outcome.verdict.is_win()),
    trainee: Trainee { file },
  }
}

// The round that the player is in, or has just finished.
pub fn App.round(self) -> read Round { @visit.round() }

// The case that's on the screen, unless the logbook's list covers it.
pub fn App.in_view(self) -> edit Visit {
  if edit @trainee is some(trainee) and edit trainee.logbook is :revisiting(visit) {
    visit
  } else {
    @visit
  }
}

fn App.record(self) -> read Record? { @trainee?.file.record }

spec fn App.is_recording(self) -> Bool { @trainee is not none and not @visit.is_practice }

// Rules 10 and 11: whether the record has just the edits that are on the screen, and the outcome
// that's in the review. Rule 8: practice is only of a case that the record has finished.
pub spec fn App.is_saved(self) -> Bool {
  some(record) = @record() else return true
  if @visit.is_practice { return record.is_finished(@visit.case_number) }
  entry = record.entry(@visit.case_number)
  (entry?.edits else []) == @round().experiments.map(experiment => experiment.change)
    and match @visit.phase {
      :playing(_) => entry?.outcome is none
      :reviewing(review, _) => entry?.outcome is some(outcome) and outcome.is_of(review)
    }
}

// Rule 12: whether the score and the record are as they were before.
spec fn App.has_standing_of(self, before: App) -> Bool {
  @played == before.played
    and @solved == before.solved
    and identical(@trainee?.file, before.trainee?.file)
}

// The desk as it will be once its number is entered.
fn entered(take desk: Desk) -> Desk {
  desk.enter_number()
  desk
}

// Enters the number that's typed at the desk.
pub fn App.enter_number(edit self) {
  claim if (old self).is_saved() { @is_saved() }
  claim if not (old self).is_recording() { RecordFile.add never called }
  claim if old @visit.is_practice { @visit.is_practice and @has_standing_of(old self) }

  // Rule 5: the edit is the desk's own, and is only turned down if it can't be saved.
  claim if RecordFile.add failed _ {
    @round() == old @round()
  } else {
    (old @visit.phase) is :playing(before)
      and @visit.phase is :playing(now)
      and now == entered(before)
  }

  :playing(desk) = @visit.phase else panic("the round is already over")
  after = entered(desk)
  if after.round.experiments.get(desk.round.experiments.size) is some(made) {
    @save(:edited(made.change)) catch e { return @turn_down("edit", e) }
  }

  @visit.phase = :playing(after)
}

pub fn App.accuse(edit self, accusation: Answer) {
  claim if (old self).is_saved() { @is_saved() }
  claim if not (old self).is_recording() { RecordFile.add never called }
  claim if old @visit.is_practice { @visit.is_practice and @has_standing_of(old self) }

  // The review is of the round that was played, and of the accusation that was made.
  claim @round() == old @round()
  claim if RecordFile.add failed _ {
    @visit.phase is :playing(_)
  } else {
    @visit.phase is :reviewing(review, _) and review.accusation == accusation
  }

  // Rule 7: the score counts every round but practice, and a win only for the right cell and the
  // right fault.
  spec culprit = (old @round()).puzzle.culprit
  spec is_right = accusation.at == culprit.mistake.at and accusation.fault == culprit.fault
  claim if @visit.phase is :reviewing(_, _) and not old @visit.is_practice {
    @played == old @played + 1 and @solved == old @solved + if is_right { 1 } else { 0 }
  } else {
    @played == old @played and @solved == old @solved
  }

  :playing(desk) = @visit.phase else panic("the round is already over")
  review = accuse(desk.round, accusation)
  @save(:accused(Outcome.of(review))) catch e { return @turn_down("accusation", e) }
  if not @visit.is_practice {
    @played += 1
    if review.verdict().is_win() { @solved += 1 }
  }

  @visit.phase = :reviewing(review, :formulas)
}

fn App.save(edit self, action: Action) {
  step = Step { case_number: @visit.case_number, allowed: @round().puzzle.edit_limit(), action }

  // allow(slow-guard): a search of the rounds costs far less than the save that follows it.
  if not @visit.is_practice and edit @trainee is some(trainee) { trainee.file.add(step) }
}

fn App.turn_down(edit self, what: Str, failure: io.Error) {
  if edit @visit.phase is :playing(desk) {
    desk.turn_down("Couldn't save the {what}: {failure.reason}.")
  }
}

// Opens the first case after this one that the record hasn't finished. After the highest number,
// the cases start again from 0.
pub fn App.next_case(edit self, number: CaseNumber) {
  // Rules 5 and 7: a case starts with all the edits that the record doesn't have, and the score is
  // kept.
  claim @visit.phase is :playing(desk)
    and (@trainee is not none or desk.round.experiments.is_empty())
  claim @is_saved() and not @visit.is_practice
  claim @played == old @played and @solved == old @solved

  @open(@record()?.case_after(number) else (number +% 1))
}

// Shows the review of this case's round if the record has finished it, and otherwise resumes it.
pub fn App.choose_round(edit self, number: CaseNumber) {
  claim if (old self).is_saved() { @is_saved() }
  claim @played == old @played and @solved == old @solved

  // Rule 8: only a finished round has a review. Rule 11: it's of the edits and the accusation that
  // were saved.
  claim if @trainee?.logbook is some(:revisiting(revisit)) {
    revisit.case_number == number
      and not revisit.is_practice
      and revisit.phase is :reviewing(review, _)
      and @record()?.entry(number) is some(chosen)
      and chosen.outcome?.accusation == review.accusation
      and review.round == replay(number, chosen.edits)
  }

  if edit @trainee is some(trainee)
      and trainee.file.record.entry(number) is some(entry)
      and entry.outcome is some(outcome) {
    review = accuse(replay(number, entry.edits), outcome.accusation)
    trainee.logbook =
      :revisiting(Visit { case_number: number, phase: :reviewing(review, :formulas) })
  } else {
    @open(number)
  }
}

// Opens a case afresh, as practice, unless the record has yet to finish it.
pub fn App.practice(edit self, number: CaseNumber) {
  claim if (old self).is_saved() { @is_saved() }
  claim @has_standing_of(old self)
  claim never uses files

  // Rule 13: it's the case's own puzzle, with all of its edits left.
  claim if @trainee is none or @record()?.entry(number)?.outcome is not none {
    @visit.is_practice
      and @visit.case_number == number
      and @trainee?.logbook is none | some(:closed)
      and @visit.phase is :playing(desk)
      and desk.round.puzzle == generate(number)
      and desk.round.experiments.is_empty()
  } else {
    // Rules 5 and 8: practice would give free edits on that sheet, and then reveal its fault.
    identical(self, old self)
  }

  if @record() is some(record) and not record.is_finished(number) { return }
  @open(number, is_practice: true)
}

// Leaves the round for this case, which is resumed if the record has it unfinished.
fn App.open(edit self, number: CaseNumber, is_practice: Bool = false) {
  round = @record()?.open(number) else Round.new(generate(number))
  @visit = Visit.new(number, round, is_practice)
  @close_logbook()
}

// Shows the logbook's list, if there's a record.
pub fn App.open_logbook(edit self) {
  if edit @trainee is some(trainee) { trainee.logbook = :listing }
}

// The logbook will open at its first round again.
pub fn App.close_logbook(edit self) {
  if edit @trainee is some(trainee) {
    (trainee.logbook, trainee.selection) = (:closed, Selection {})
  }
}
