// The screen that follows an accusation.
import extra/term_ui as ui
import extra/tui { Run, Style }
import ./arrows { Direction }
import ./formula { Address }
import ./grid { Cell }
import ./look { run }
import ./puzzle { Puzzle }
import ./review { Review }
import ./review_pages

pub table Page | title: Str {
  formulas     | "Formulas"
  experiments  | "Your experiments"
  solution     | "A sure way"
}

// Where the player asks to go from here.
pub type Request = next_case | practice | logbook

// A revisit was opened from the logbook, so Esc goes back there too.
pub fn show(review: Review, edit page: Page, has_logbook: Bool, is_revisit: Bool) -> Request? {
  look.line(headline(review))
  look.line(the_truth(review.round.puzzle))
  ui.label("")
  look.line(Page.all.map(each => tab(each, is_open: each == page)))
  ui.label("")
  match page {
    :formulas => show_formulas(review.round.puzzle)
    :experiments => show_experiments(review)
    :solution => show_solution(review.round.puzzle)
  }

  logbook_key = if is_revisit { "Esc" } else { "r" }
  logbook_hint: List<(Str, Str)> = if has_logbook { [(logbook_key, "logbook")] } else { [] }
  look.key_hints(
    [("←→", "turn the page"), ("↑↓", "scroll"), ("n", "next case"), ("p", "practice")]
      + logbook_hint
      + [("q", "quit")]
  )
  for direction in [Direction.left, Direction.right] {
    if arrows.is_pressed(direction) {
      page = Page.all[(Int(page) + direction.columns).floor_mod(Page.all.size)]
    }
  }

  if ui.is_pressed(:char('q')) { ui.quit() }
  if has_logbook and ui.is_pressed(:char('r')) { return :logbook }
  if is_revisit and ui.is_pressed(:escape) { return :logbook }
  if ui.is_pressed(:char('n')) { return :next_case }
  if ui.is_pressed(:char('p')) { :practice } else { none }
}

fn tab(page: Page, is_open: Bool) -> Run {
  if is_open {
    run(" [{page.title}]", Style { ..look.editable, bold: true })
  } else {
    run("  {page.title} ", look.muted)
  }
}

fn scroll(page: Page, lines: [List<Run>]) {
  ui.scroll_list(page.name, lines.size, takes_focus: false, i => ui.styled_text(lines[i]))
  for direction in [Direction.up, Direction.down] {
    if arrows.is_pressed(direction) { ui.scroll_by(page.name, direction.rows) }
  }
}

fn show_experiments(review: Review) {
  ui.label(review_pages.summary(review))
  scroll(:experiments, review_pages.experiments(review))
}

fn show_solution(puzzle: Puzzle) {
  ui.label(" These edits find the fault, whichever suspect it is.", style: look.muted)
  scroll(:solution, review_pages.solution(puzzle))
}

fn headline(review: Review) -> List<Run> {
  accused = "You accused {review.accusation.at} of a {review.accusation.fault.title}."
  (verdict, detail) = match review.verdict() {
    :proved => ("Case closed!", "Your experiments left no other answer.")
    :lucky => ("Right, with some luck!", "Other suspects also fit what you saw.")
    :wrong_fault => ("Right cell, wrong fault.", accused)
    :wrong_cell => ("The culprit got away.", accused)
  }

  [run(" {verdict} ", if review.verdict().is_win() { look.good } else { look.bad }), run(detail)]
}

fn the_truth(puzzle: Puzzle) -> List<Run> {
  mistake = puzzle.culprit.mistake
  total = puzzle.sheet.total_at(mistake.at) else panic("the fault isn't in a total")
  [
    run(" {mistake.at} had a {puzzle.culprit.fault.title}: "),
    run(mistake.formula.written(), look.bad),
    run(" should have been "),
    run(total.formula.written(), look.good),
  ]
}

// The opening sheet, with the formulas that it really had in place of its totals.
fn show_formulas(puzzle: Puzzle) {
  // Sums are wide, and the widest sheet only fits if its other columns give way.
  narrowest = if puzzle.sheet.corner().column > 3 { 6 } else { 12 }
  grid.show(puzzle.sheet, narrowest, at => Cell { run: formula_at(puzzle, at) })
  ui.spacer()
}

fn formula_at(puzzle: Puzzle, at: Address) -> Run {
  sheet = puzzle.sheet
  mistake = puzzle.culprit.mistake
  if at == mistake.at {
    return run(mistake.formula.written(), Style { ..look.bad, reverse: true })
  }

  if sheet.total_at(at) is some(total) { return run(total.formula.written()) }
  input = sheet.input_at(at) else return run("")
  run(input.unit.format(sheet.opening.number(at)), look.editable)
}
