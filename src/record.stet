// One trainee's rounds. Making a case takes milliseconds, so an entry holds all that the report and
// the logbook say of it, and only a round that's opened is played again.
import json { Json }
import ./puzzle { CaseNumber, generate }
import ./review { Review, Verdict }
import ./round { Round }
import ./sheet { Edit }
import ./suspects { Answer, Fault }

// How a round ended. Rule 8: nothing else in a record depends on the planted fault.
pub data Outcome { accusation: Answer, verdict: Verdict, exposed: Size?, sure: Size?, fault: Fault }

// Rule 11: whether the outcome says just what the review does.
pub spec fn Outcome.is_of(self, review: Review) -> Bool {
  @accusation == review.accusation
    and @verdict == review.verdict()
    and @exposed == review.exposed_at()
    and @sure == review.sure_at()
    and @fault == review.round.puzzle.culprit.fault
}

pub fn Outcome.of(review: Review) -> Outcome {
  claim result.is_of(review)

  Outcome {
    accusation: review.accusation,
    verdict: review.verdict(),
    exposed: review.exposed_at(),
    sure: review.sure_at(),
    fault: review.round.puzzle.culprit.fault,
  }
}

pub type Action = edited(Edit) | accused(Outcome)

// One thing that the trainee did, in a case that allows this many edits.
pub data Step { case_number: CaseNumber, allowed: Size, action: Action }

pub Step is Json { is_saved = true }

pub data Entry {
  case_number: CaseNumber,
  allowed: Size,
  edits: List<Edit> = [],
  outcome: Outcome? = none,
  last_step: Size = 0,  // How many steps the record had, once it had this round's latest.
}

pub type Record {
  pub readonly entries: List<Entry> = [],  // In the order that they entered the record.
  steps: Size = 0,
}
  // Rule 10: no case has a second round, and no round has an extra edit.
  claim every i, entry in @entries {
    entry.edits.size <= entry.allowed
      and every j in 0..i { @entries[j].case_number != entry.case_number }
  }

  // Rules 10 and 11: a round keeps its place and its edits, and never changes once it's finished.
  claim every method {
    @entries.size >= old @entries.size and every i, was in old @entries {
      now = @entries[i]
      now.case_number == was.case_number
        and was.edits.is_prefix_of(now.edits)
        and (was.outcome is none or now == was)
    }
  }

pub fn Record.new() -> Record { Record {} }

// The search starts at the end, where a round that's being played usually is.
fn Record.position(self, number: CaseNumber) -> Size? {
  @entries.find_last_where(entry => entry.case_number == number)
}

pub fn Record.entry(self, number: CaseNumber) -> read Entry? { @entries[try @position(number)] }

pub fn Record.is_finished(self, number: CaseNumber) -> Bool { @entry(number)?.outcome is not none }

// Whether the step can come next.
pub fn Record.allows(self, step: Step) -> Bool {
  entry = @entry(step.case_number) else return step.action is :accused(_) or step.allowed > 0
  entry.outcome is none
    and entry.allowed == step.allowed
    and (step.action is :accused(_) or entry.edits.size < entry.allowed)
}

pub fn Record.add(edit self, step: Step) {
  require @allows(step)

  // Rule 10: the step goes in its own case's round, and nowhere else.
  spec earlier = (old self).entry(step.case_number)?.edits else []
  claim @entry(step.case_number) is some(entry) and match step.action {
    :edited(change) => entry.edits == earlier + [change] and entry.outcome is none
    :accused(outcome) => entry.edits == earlier and entry.outcome == outcome
  }

  claim every i, entry in @entries {
    entry.case_number == step.case_number or (old @entries).get(i) == entry
  }

  position = @position(step.case_number) else @entries.size
  if position == @entries.size {
    @entries.push(Entry { case_number: step.case_number, allowed: step.allowed })
  }

  @steps += 1
  edit entry = @entries[position]
  entry.last_step = @steps
  match step.action {
    :edited(change) => entry.edits.push(change)
    :accused(outcome) => entry.outcome = outcome
  }
}

pub data Tally { finished: Size, won: Size, without_luck: Size }

// Counts the finished rounds in which this fault was planted.
pub fn Record.tally(self, fault: Fault) -> Tally {
  outcomes = @entries.filter_map(entry => entry.outcome).filter(outcome => outcome.fault == fault)
  Tally {
    finished: outcomes.size,
    won: outcomes.count(outcome => outcome.verdict.is_win()),
    without_luck: outcomes.count(outcome => outcome.verdict is :proved),
  }
}

// The first case after this one that isn't finished. After the highest, they start again from 0.
pub fn Record.case_after(self, number: CaseNumber) -> CaseNumber {
  claim not @is_finished(result)

  var next = number +% 1
  while @is_finished(next) { next = next +% 1 }
  next
}

// Where the trainee left off, or none if the record is empty.
pub fn Record.case_to_open(self) -> CaseNumber? {
  claim (result is none) == @entries.is_empty()
  claim if result is some(number) { not @is_finished(number) }

  latest = try @entries.max_by(entry => (entry.outcome is none, entry.last_step))
  if latest.outcome is none { latest.case_number } else { @case_after(latest.case_number) }
}

// Resumes the case's round if it's unfinished, and otherwise starts a fresh one.
pub fn Record.open(self, number: CaseNumber) -> Round {
  if @entry(number) is some(entry) and entry.outcome is none {
    replay(number, entry.edits)
  } else {
    replay(number, [])
  }
}

// The case's round after these edits, which it has accepted before.
pub fn replay(number: CaseNumber, edits: [Edit]) -> Round {
  // Rule 10: a round comes back with just the edits that it had.
  claim result.puzzle == generate(number)
  claim result.experiments.map(experiment => experiment.change) == edits

  var round = Round.new(generate(number))
  for change in edits {
    round.make_edit(change) catch reason { panic("case {number} refused a saved edit: {reason}") }
  }

  round
}
