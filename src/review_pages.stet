// Writes the review's pages of edits: the suspects that each ruled out, and those that were left.
import extra/tui { Run }
import ./look { run }
import ./notebook { describe_edit }
import ./puzzle { Puzzle }
import ./review { Finding, Review, findings_of, way_to_test }
import ./round { Round, played_by_the_book }
import ./sheet { Unit }
import ./suspects { Answer, Suspect }

// Says which edit exposed the fault, and which made it sure.
pub fn summary(review: Review) -> Text {
  " {name_edit(review.exposed_at())} exposed the fault. {name_edit(review.sure_at())} made it sure."
}

fn name_edit(number: Size?) -> Text {
  if number is some(edits) { "Edit {edits}" } else { "No edit" }
}

// What's pointed out among the player's own edits: their accusation wherever it comes up, and the
// edits with these numbers.
data Marks { accusation: Answer, exposed: Size?, sure: Size? }

pub fn experiments(review: Review) -> List<List<Run>> {
  marks = Marks {
    accusation: review.accusation,
    exposed: review.exposed_at(),
    sure: review.sure_at(),
  }

  list_edits(review.round, review.findings, marks)
}

pub fn solution(puzzle: Puzzle) -> List<List<Run>> {
  round = played_by_the_book(puzzle)
  list_edits(round, findings_of(round), none)
}

fn list_edits(round: Round, findings: [Finding], marks: Marks?) -> List<List<Run>> {
  var lines = List<List<Run>>(), standing = findings.size
  for i in 0..round.experiments.size {
    cleared = findings.filter(finding => finding.alibi?.experiment == i)
    lines.push([
      run(" Edit {i + 1}: ", look.strong),
      run(describe_edit(round, i), look.editable),
      run("  ruled out {cleared.size} of {standing.with_noun("suspect", "suspects")}", look.strong),
    ])

    if marks?.exposed == i + 1 { lines.push([run(exposure(round, i), look.moved)]) }
    if marks?.sure == i + 1 {
      lines.push([run("   This made it sure: one answer was left.", look.good)])
    }

    lines.append(cleared.map(finding => describe(round, finding, marks?.accusation)))
    standing -= cleared.size
  }

  remaining = findings.filter(finding => finding.alibi is none)
  lines.push([
    run(" Still standing: {remaining.size.with_noun("suspect", "suspects")}", look.strong),
  ])
  lines.append(remaining.map(finding => describe(round, finding, marks?.accusation)))
  lines
}

fn exposure(round: Round, i: Size) -> Text {
  at = round.puzzle.culprit.mistake.at
  experiment = round.experiments[i]
  seen = dollars(experiment.seen.number(at))
  right = dollars(round.puzzle.sheet.calculate(experiment.inputs, none).number(at))
  "   This exposed the fault: {at} showed {seen} and should have shown {right}."
}

fn describe(round: Round, finding: Finding, accusation: Answer?) -> List<Run> {
  suspect = finding.suspect
  is_culprit = suspect == round.puzzle.culprit
  var runs: List<Run> = [run(identify(suspect), if is_culprit { look.bad } else { look.plain })]
  runs.push(
    if is_culprit {
      run("the planted fault", look.bad)
    } else {
      run(evidence(round, finding), look.muted)
    }
  )
  if suspect.answer() == accusation { runs.push(run(" ← accused", look.moved)) }
  runs
}

fn identify(suspect: Suspect) -> Text {
  at = "{suspect.mistake.at}".pad_end(4)
  "   {at}{suspect.fault.title.pad_end(16)}{suspect.mistake.formula.written().pad_end(15)} "
}

fn evidence(round: Round, finding: Finding) -> Text {
  sheet = round.puzzle.sheet
  if finding.alibi is some(alibi) {
    (predicted, seen) = (dollars(alibi.predicted), dollars(alibi.seen))
    return "{alibi.at} would be {predicted}, not {seen}"
  }

  change = way_to_test(round.puzzle, finding.suspect) else return "no one edit rules it out"
  unit = sheet.unit_at(change.at) else panic("an edit changed a blank cell")
  "to test: open with {change.at} → {unit.format(change.number)}"
}

fn dollars(number: Int) -> Text { Unit.dollars.format(number) }
