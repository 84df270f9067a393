// The screen that follows an accusation.
import extra/term_ui as ui
import extra/tui { Run, Style }
import ./formula { Address }
import ./grid { Cell }
import ./look { run }
import ./puzzle { Puzzle }
import ./review { Review }

// Returns true when the player asks for the next case.
pub fn show(review: Review) -> Bool {
  look.line(headline(review))
  look.line(the_truth(review.round.puzzle))
  ui.label("")
  show_formulas(review.round.puzzle)
  ui.spacer()
  look.key_hints([("n", "next case"), ("q", "quit")])
  if ui.is_pressed(:char('q')) { ui.quit() }
  ui.is_pressed(:char('n'))
}

fn headline(review: Review) -> List<Run> {
  accused = "You accused {review.accusation.at} of a {review.accusation.fault.title}."
  (verdict, detail) = match review.verdict() {
    :proved => ("Case closed!", "Your experiments left no other answer.")
    :lucky => ("Right, with some luck!", "Other suspects also fit what you saw.")
    :wrong_fault => ("Right cell, wrong fault.", accused)
    :wrong_cell => ("The culprit got away.", accused)
  }

  [run(" {verdict} ", if review.verdict().is_win() { look.good } else { look.bad }), run(detail)]
}

fn the_truth(puzzle: Puzzle) -> List<Run> {
  mistake = puzzle.culprit.mistake
  total = puzzle.sheet.total_at(mistake.at) else panic("the fault isn't in a total")
  [
    run(" {mistake.at} had a {puzzle.culprit.fault.title}: "),
    run(mistake.formula.written(), look.bad),
    run(" should have been "),
    run(total.formula.written(), look.good),
  ]
}

// The opening sheet, with the formulas that it really had in place of its totals.
fn show_formulas(puzzle: Puzzle) {
  // Sums are wide, and the widest sheet only fits if its other columns give way.
  narrowest = if puzzle.sheet.corner().column > 3 { 6 } else { 12 }
  grid.show(puzzle.sheet, narrowest, at => Cell { run: formula_at(puzzle, at) })
}

fn formula_at(puzzle: Puzzle, at: Address) -> Run {
  sheet = puzzle.sheet
  mistake = puzzle.culprit.mistake
  if at == mistake.at {
    return run(mistake.formula.written(), Style { ..look.bad, reverse: true })
  }

  if sheet.total_at(at) is some(total) { return run(total.formula.written()) }
  input = sheet.input_at(at) else return run("")
  run(input.unit.format(sheet.opening.number(at)), look.editable)
}
