// Looks for a short series of edits that would find the fault, whichever suspect it is. The
// series doesn't depend on what was planted, so its length gives nothing away.
import ./formula { Numbers }
import ./sheet { Edit, Mistake, Sheet, edited }
import ./suspects { Answer, Suspect, trial_edits }

// The inputs as they stand after each edit in turn.
pub fn inputs_after_each(opening: Numbers, edits: [Edit]) -> List<Numbers> {
  claim result.size == edits.size
  claim every i, change in edits {
    result[i] == edited(if i == 0 { opening } else { result[i - 1] }, change)
  }

  var inputs = opening, steps = List<Numbers>()
  for change in edits {
    inputs = edited(inputs, change)
    steps.push(inputs)
  }

  steps
}

// Whether the player could make these edits, and they'd expose every suspect, and tell apart any
// two suspects that have different answers.
pub fn solves(sheet: Sheet, suspects: [Suspect], edits: [Edit]) -> Bool {
  steps = inputs_after_each(sheet.opening, edits)
  can_be_played(sheet, edits, steps) and suspects.all(one => {
    tells_apart(sheet, steps, one.mistake, none) and suspects.all(other => {
      one.answer() == other.answer() or tells_apart(sheet, steps, one.mistake, other.mistake)
    })
  })
}

// A round refuses an edit that's out of range, or that changes nothing.
fn can_be_played(sheet: Sheet, edits: [Edit], steps: [Numbers]) -> Bool {
  every i, change in edits {
    before = if i == 0 { sheet.opening } else { steps[i - 1] }
    sheet.permits(change) and before.get(change.at) != change.number
  }
}

pub fn tells_apart(
  sheet: Sheet,
  steps: [Numbers],
  one: read Mistake?,
  other: read Mistake?,
) -> Bool {
  steps.any(inputs => {
    (first, second) = (sheet.calculate(inputs, one), sheet.calculate(inputs, other))
    sheet.totals.any(total => first.get(total.at) != second.get(total.at))
  })
}

// Returns none if the search gets stuck, as it must when two suspects always behave alike.
pub fn find_solution(sheet: Sheet, suspects: [Suspect]) -> List<Edit>? {
  claim if result is some(found) { solves(sheet, suspects, found) }

  var edits = try search(sheet, suspects)

  // A later edit may have made an earlier one unnecessary.
  for i in reverse 0..edits.size {
    var shorter = copy edits
    _ = shorter.remove(i)
    if solves(sheet, suspects, shorter) { edits = shorter }
  }

  if not solves(sheet, suspects, edits) { panic("the search left two suspects tied") }
  edits
}

// Something that the player might believe: one of the suspects, or that the sheet is right.
data Theory { mistake: Mistake?, answer: Answer? }

// The positions of two theories that no edit has told apart yet.
data Tie { one: Size, other: Size }

// Each step makes the edit that leaves the fewest ties. No input is edited twice.
fn search(sheet: Sheet, suspects: [Suspect]) -> List<Edit>? {
  theories = suspects.map(suspect => Theory { mistake: suspect.mistake, answer: suspect.answer() })
    + [Theory { mistake: none, answer: none }]

  var ties = List<Tie>()
  for one, theory in theories {
    for other in 0..one {
      if theories[other].answer != theory.answer { ties.push(Tie { one, other }) }
    }
  }

  var inputs = sheet.opening, trials = trial_edits(sheet), edits = List<Edit>()
  while not ties.is_empty() {
    best = try trials.min_by(trial => ties_left(sheet, edited(inputs, trial), theories, ties).size)
    inputs = edited(inputs, best)
    ties = ties_left(sheet, inputs, theories, ties)
    trials.retain(trial => trial.at != best.at)
    edits.push(best)
  }

  edits
}

fn ties_left(sheet: Sheet, inputs: Numbers, theories: [Theory], ties: [Tie]) -> List<Tie> {
  shown = theories.map(theory => sheet.calculate(inputs, theory.mistake))
  ties.filter(tie => shown[tie.one] == shown[tie.other])
}
