// A round in progress: the player's edits, and what the sheet showed after each.
import ./formula { Numbers }
import ./puzzle { Puzzle }
import ./sheet { Edit, edited }
import ./solver { inputs_after_each }

pub data Experiment {
  change: Edit,
  inputs: Numbers,  // All of the inputs, since each edit stays in place.
  seen: Numbers,
}

pub type Round { pub readonly puzzle: Puzzle, pub readonly experiments: List<Experiment> }
  // Rule 4: the formulas stay fixed, and they explain all that the player has seen.
  claim every method { identical(@puzzle, old @puzzle) }
  claim every experiment in @experiments {
    experiment.seen == @puzzle.sheet.calculate(experiment.inputs, @puzzle.culprit.mistake)
  }

  // The inputs are the opening ones, changed by the player's permitted edits and nothing else.
  claim every i, experiment in @experiments {
    @puzzle.sheet.permits(experiment.change)
      and experiment.inputs == edited(
        if i == 0 { @puzzle.sheet.opening } else { @experiments[i - 1].inputs },
        experiment.change,
      )
  }

  // Rule 5: there's no way to get an extra edit.
  claim @experiments.size <= @puzzle.solution.size

pub type Refusal = no_edits_left | not_permitted | unchanged

pub fn Round.new(take puzzle: Puzzle) -> Round {
  claim result.puzzle == puzzle and result.experiments.is_empty()

  Round { puzzle, experiments: [] }
}

pub fn Round.edits_left(self) -> Int {
  // Rule 5: this is what the notebook promises, and `make_edit` claims to allow just as many.
  claim result == @puzzle.solution.size - @experiments.size

  @puzzle.edit_limit() - @experiments.size
}

// The inputs as they stood after this many edits.
pub spec fn Round.inputs_after(self, edits: Int) -> Numbers {
  @experiments.get(edits - 1)?.inputs else @puzzle.sheet.opening
}

pub fn Round.inputs(self) -> Numbers {
  claim result == @inputs_after(@experiments.size)

  @experiments.last()?.inputs else @puzzle.sheet.opening
}

// The numbers that were on the screen after this many edits.
pub fn Round.seen_after(self, edits: Size) -> Numbers {
  // Rule 4: they're what the faulty sheet gives for the inputs of the time.
  claim result == @puzzle.sheet.calculate(@inputs_after(edits), @puzzle.culprit.mistake)

  // Rule 1: they start out as the right ones.
  claim if edits == 0 {
    result == @puzzle.sheet.calculate(@puzzle.sheet.opening, none)
  }

  // Rule 6: after that, they're the ones that the review goes by.
  claim if edits > 0 { result == @experiments[edits - 1].seen }

  if edits == 0 { @puzzle.shows(@puzzle.sheet.opening) } else { @experiments[edits - 1].seen }
}

// The numbers that are on the screen now.
pub fn Round.shown(self) -> Numbers {
  claim if @experiments.last() is some(latest) { result == latest.seen }
  claim result == @puzzle.sheet.calculate(@inputs(), @puzzle.culprit.mistake)

  @seen_after(@experiments.size)
}

// Whether two rounds are the same in all that the player may know. They may differ in their
// formulas, their suspects, their fault and their solution, and so in which totals are right.
pub spec fn Round.looks_like(self, other: Round) -> Bool {
  @puzzle.sheet.looks_like(other.puzzle.sheet)
    and @puzzle.solution.size == other.puzzle.solution.size
    and @seen_after(0) == other.seen_after(0)
    and @experiments == other.experiments
}

fn Round.refusal(self, change: Edit) -> Refusal? {
  if @edits_left() == 0 { return :no_edits_left }
  if not @puzzle.sheet.permits(change) { return :not_permitted }
  if @inputs().get(change.at) == change.number { return :unchanged }
  none
}

pub fn Round.make_edit(edit self, change: Edit) {
  // Rule 5: each promised edit can be made, and one that's refused costs nothing.
  claim succeeds
    == (old @experiments.size < @puzzle.solution.size
      and @puzzle.sheet.permits(change)
      and (old self).inputs().get(change.at) != change.number)
  claim if fails { identical(self, old self) }

  // An edit changes one input, and leaves the earlier experiments alone.
  claim if succeeds {
    @experiments.size == old @experiments.size + 1
      and @experiments[..@experiments.size - 1] == old @experiments
      and @experiments[@experiments.size - 1].change == change
      and @inputs() == edited((old self).inputs(), change)
  }

  // What the player saw earlier is never rewritten.
  claim every edits in 0..=old @experiments.size {
    @seen_after(edits) == (old self).seen_after(edits)
  }

  if @refusal(change) is some(reason) { fail reason }
  inputs = edited(@inputs(), change)
  @experiments.push(Experiment { change, inputs, seen: @puzzle.shows(inputs) })
}

// The round as it would have gone with the puzzle's own solution.
pub fn played_by_the_book(take puzzle: Puzzle) -> Round {
  claim result.puzzle == old puzzle
  claim result.experiments.map(experiment => experiment.change) == result.puzzle.solution
  claim result.experiments.map(experiment => experiment.inputs)
    == inputs_after_each(result.puzzle.sheet.opening, result.puzzle.solution)

  spec given = puzzle
  spec steps = inputs_after_each(puzzle.sheet.opening, puzzle.solution)
  var round = Round.new(puzzle)
  for i, change in copy round.puzzle.solution {
    invariant round.puzzle == given and round.experiments.size == i
    invariant every j, done in round.experiments {
      done.change == given.solution[j] and done.inputs == steps[j]
    }

    // Rule 3: the solution can really be played.
    prove round.refusal(change) is none
    round.make_edit(change) catch reason { panic("the solution's edit was refused: {reason}") }
  }

  round
}

// Rule 2: in every puzzle, there's a first edit that's accepted and puts a wrong total on the
// screen.
pub fn can_be_exposed(take puzzle: Puzzle) -> Bool {
  claim result

  var round = Round.new(puzzle)
  giveaway = round.puzzle.culprit.giveaway
  round.make_edit(giveaway) catch _ { return false }
  right = round.puzzle.sheet.calculate(round.inputs(), none)
  round.puzzle.sheet.totals.any(total => round.shown().get(total.at) != right.get(total.at))
}
