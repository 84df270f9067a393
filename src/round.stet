// A round in progress: the player's edits, and what the sheet showed after each.
import ./formula { Numbers }
import ./puzzle { Puzzle }
import ./sheet { Edit, edited }

pub data Experiment {
  change: Edit,
  inputs: Numbers,  // All of the inputs, since each edit stays in place.
  seen: Numbers,
}

pub type Round { pub readonly puzzle: Puzzle, pub readonly experiments: List<Experiment> }
  // Rule 4: the formulas stay fixed, and they explain all that the player has seen.
  claim every method { identical(@puzzle, old @puzzle) }
  claim every experiment in @experiments {
    experiment.seen == @puzzle.sheet.calculate(experiment.inputs, @puzzle.culprit.mistake)
  }

  // Rule 5: there's no way to get an extra edit.
  claim @experiments.size <= @puzzle.solution.size

pub type Refusal = no_edits_left | not_permitted | unchanged

pub fn Round.new(take puzzle: Puzzle) -> Round { Round { puzzle, experiments: [] } }

pub fn Round.edits_left(self) -> Int { @puzzle.edit_limit() - @experiments.size }

pub fn Round.inputs(self) -> Numbers { @experiments.last()?.inputs else @puzzle.sheet.opening }

// The numbers that were on the screen after this many edits.
pub fn Round.seen_after(self, edits: Size) -> Numbers {
  if edits == 0 { @puzzle.shows(@puzzle.sheet.opening) } else { @experiments[edits - 1].seen }
}

pub fn Round.shown(self) -> Numbers { @seen_after(@experiments.size) }

fn Round.refusal(self, change: Edit) -> Refusal? {
  if @edits_left() == 0 { return :no_edits_left }
  if not @puzzle.sheet.permits(change) { return :not_permitted }
  if @inputs().get(change.at) == change.number { return :unchanged }
  none
}

pub fn Round.make_edit(edit self, change: Edit) {
  // Rule 5: each promised edit can be made, and one that's refused costs nothing.
  claim succeeds
    == (old @experiments.size < @puzzle.solution.size
      and @puzzle.sheet.permits(change)
      and (old self).inputs().get(change.at) != change.number)
  claim if fails { identical(self, old self) }

  // An edit changes one input, and leaves the record of earlier ones alone.
  claim if succeeds {
    @experiments.size == old @experiments.size + 1
      and @experiments[..@experiments.size - 1] == old @experiments
      and @inputs() == edited((old self).inputs(), change)
  }

  if @refusal(change) is some(reason) { fail reason }
  inputs = edited(@inputs(), change)
  @experiments.push(Experiment { change, inputs, seen: @puzzle.shows(inputs) })
}

// The round as it would have gone with the puzzle's own solution.
pub fn played_by_the_book(take puzzle: Puzzle) -> Round {
  var round = Round.new(puzzle)
  for change in copy round.puzzle.solution {
    round.make_edit(change) catch reason { panic("the solution's edit was refused: {reason}") }
  }

  round
}
