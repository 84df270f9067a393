// The screen on which a round is played.
import extra/term_ui as ui
import extra/tui { Event, Run, Style }
import ./arrows { Direction }
import ./cell_text
import ./desk { Desk }
import ./formula { Address }
import ./grid { Cell }
import ./look { run }
import ./notebook
import ./suspects { Answer, Fault }

// With room to spare, a column doesn't change its width at every edit.
const narrowest_column = 9

// What the player asks for that the desk can't do by itself, since it involves the record.
pub type Request = enter_number | accuse(Answer) | logbook

pub fn show(edit desk: Desk, has_logbook: Bool) -> Request? {
  look.line(formula_bar(desk))
  grid.show(desk.round.puzzle.sheet, narrowest_column, at => draw_cell(desk, at))
  notebook.show(desk.round)
  match desk.task {
    :browsing => browse(edit desk, has_logbook)
    :typing(_) => if cell_text.type_in(edit desk) { :enter_number } else { none }
    :accusing(fault) => name_the_fault(edit desk, fault)
  }
}

// The sheet's own keys, which never begin a cell's text.
type Command = move(Direction) | open_cell | accuse | logbook | quit

fn command_for(event: Event, has_logbook: Bool) -> Command? {
  :key(key, :plain) = event else return none
  match key {
    :enter => :open_cell
    :char('a') => :accuse
    :char('r') if has_logbook => :logbook
    :char('q') => :quit
    else => :move(try arrows.direction_of(key))
  }
}

fn browse(edit desk: Desk, has_logbook: Bool) -> Request? {
  // The hints have to fit in 80 columns.
  actions: List<(Str, Str)> = if has_logbook {
    [("0-9", "edit"), ("a", "accuse a total"), ("r", "logbook")]
  } else {
    [("0-9", "edit an input"), ("a", "accuse a total")]
  }

  look.key_hints([("arrows", "move")] + actions + [("?", "help"), ("q", "quit")])

  var request: Request? = none
  ui.on_event(event => {
    command = command_for(event, has_logbook) else return cell_text.begin(edit desk, event)
    match command {
      :move(direction) => desk.move(direction)
      :open_cell => desk.start_typing()
      :accuse => desk.start_accusing()
      :logbook => request = :logbook
      :quit => ui.quit()
    }

    true
  })

  request
}

// The choices go below the notebook, so that the evidence stays in view.
fn name_the_fault(edit desk: Desk, chosen: Fault) -> Request? {
  look.line([run(" What's wrong with {desk.cursor}?", look.moved)])
  for i, fault in Fault.all {
    pointer = if fault == chosen { ">" } else { " " }
    title = run(" {pointer} {i + 1} {fault.title}".pad_end(21), Style { reverse: fault == chosen })
    look.line([title, run(" {fault.explanation}", look.muted)])
    if ui.is_pressed(:char(Char(u8(Int('1') + i)))) { desk.choose_fault(fault) }
  }

  look.key_hints([("↑↓", "choose"), ("Enter", "accuse, and end the round"), ("Esc", "go back")])
  for direction in [Direction.up, Direction.down] {
    if arrows.is_pressed(direction) {
      desk.choose_fault(Fault.all[(Int(chosen) + direction.rows).floor_mod(Fault.all.size)])
    }
  }

  if ui.is_pressed(:escape) { desk.cancel() }
  if ui.is_pressed(:enter) { :accuse(Answer { at: desk.cursor, fault: chosen }) } else { none }
}

// Describes the cell under the cursor. For a total, that's what it should do, and never its
// formula.
fn formula_bar(desk: Desk) -> List<Run> {
  sheet = desk.round.puzzle.sheet
  var runs: List<Run> = [run(" {desk.cursor}".pad_end(5), look.strong)]
  if desk.complaint is some(complaint) {
    runs.push(run(complaint, look.bad))
  } else if sheet.input_at(desk.cursor) is some(input) {
    runs.push(run(input.name, look.editable))
    runs.push(run("  an input, from {input.unit.range()}", look.muted))
  } else if sheet.total_at(desk.cursor) is some(total) {
    runs.append([run(total.name), run("  should be ", look.muted), run(total.meaning)])
  }

  runs
}

fn draw_cell(desk: Desk, at: Address) -> Cell {
  is_selected = at == desk.cursor
  if is_selected and desk.task is :typing(typed) { return cell_text.draw(typed) }

  round = desk.round
  sheet = round.puzzle.sheet
  unit = sheet.unit_at(at) else return Cell { run: run("", Style { reverse: is_selected }) }
  number = round.shown().number(at)
  before = round.seen_after(max(round.experiments.size - 1, 0)).number(at)
  style = if sheet.input_at(at) is not none {
    look.editable
  } else if number != before {
    look.moved
  } else {
    look.plain
  }

  Cell {
    run: run(unit.format(number), Style { ..style, reverse: is_selected }),
    mark: if number > before { "▲" } else if number < before { "▼" } else { " " },
  }
}

// Rule 8: the formula bar and the cells are drawn from what the player may know, and nothing else.
pub proof fn keeps_the_secret(one: Desk, other: Desk, at: Address) {
  require one.looks_like(other)

  claim formula_bar(one) == formula_bar(other)
  claim if draw_cell(one, at) returns first {
    if draw_cell(other, at) returns second { first == second }
  }

  prove one.round.puzzle.sheet.unit_at(at) == other.round.puzzle.sheet.unit_at(at)
}
