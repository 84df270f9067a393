// The screen on which a round is played.
import extra/term_ui as ui
import extra/tui { Key, Run, Style }
import ./desk { Desk, Direction }
import ./formula { Address }
import ./grid { Cell }
import ./look { run }

pub fn show(edit desk: Desk) {
  look.line(formula_bar(desk))
  grid.show(desk.round.puzzle.sheet, at => draw_cell(desk, at))
  ui.spacer()
  browse(edit desk)
}

table keys_for(direction: Direction) -> [Key; 2] {
  :left  => [:left, :char('h')]
  :right => [:right, :char('l')]
  :up    => [:up, :char('k')]
  :down  => [:down, :char('j')]
}

fn browse(edit desk: Desk) {
  look.key_hints([("arrows", "move"), ("q", "quit")])
  for direction in Direction.all {
    for key in keys_for(direction) {
      if ui.is_pressed(key) { desk.move(direction) }
    }
  }

  if ui.is_pressed(:char('q')) { ui.quit() }
}

// Describes the cell under the cursor. For a total, that's what it should do, and never its
// formula.
fn formula_bar(desk: Desk) -> List<Run> {
  sheet = desk.round.puzzle.sheet
  var runs: List<Run> = [run(" {desk.cursor}".pad_end(5), look.strong)]
  if sheet.input_at(desk.cursor) is some(input) {
    range = "{input.unit.format(0)} to {input.unit.format(input.unit.most)}"
    runs.append([run(input.name, look.editable), run("  an input, from {range}", look.muted)])
  } else if sheet.total_at(desk.cursor) is some(total) {
    runs.append([run(total.name), run("  should be ", look.muted), run(total.meaning)])
  }

  runs
}

fn draw_cell(desk: Desk, at: Address) -> Cell {
  sheet = desk.round.puzzle.sheet
  text = sheet.unit_at(at).map(unit => unit.format(desk.round.shown().number(at))) else ""
  style = if sheet.input_at(at) is none { look.plain } else { look.editable }
  Cell { run: run(text, Style { ..style, reverse: at == desk.cursor }) }
}
