// The screen on which a round is played.
import extra/term_ui as ui
import extra/tui { Run, Style }
import ./arrows { Direction }
import ./desk { Desk }
import ./formula { Address }
import ./grid { Cell }
import ./look { run }
import ./notebook
import ./suspects { Answer, Fault }

// With room to spare, a column doesn't change its width at every edit.
const narrowest_column = 9

// A cell shows only the end of what's typed, if it's longer than this.
const typing_width = 6

// A cell that's copied from a spreadsheet ends with one of these, or both.
const line_breaks = ascii_set("\r\n")

// What the player asks for that the desk can't do by itself, since it involves the record.
pub type Request = enter_number | accuse(Answer) | logbook

pub fn show(edit desk: Desk, has_logbook: Bool) -> Request? {
  look.line(formula_bar(desk))
  grid.show(desk.round.puzzle.sheet, narrowest_column, at => draw_cell(desk, at))
  notebook.show(desk.round)
  match desk.task {
    :browsing => browse(edit desk, has_logbook)
    :typing(_) => type_number(edit desk)
    :accusing(fault) => name_the_fault(edit desk, fault)
  }
}

fn browse(edit desk: Desk, has_logbook: Bool) -> Request? {
  // The hints have to fit in 80 columns.
  actions: List<(Str, Str)> = if has_logbook {
    [("0-9", "edit"), ("a", "accuse a total"), ("r", "logbook")]
  } else {
    [("0-9", "edit an input"), ("a", "accuse a total")]
  }

  look.key_hints([("arrows", "move")] + actions + [("?", "help"), ("q", "quit")])
  for direction in Direction.all {
    if arrows.is_pressed(direction) { desk.move(direction) }
  }

  if ui.is_pressed(:enter) { desk.start_typing() }
  if ui.is_pressed(:char('a')) { desk.start_accusing() }
  if ui.is_pressed(:char('q')) { ui.quit() }
  if has_logbook and ui.is_pressed(:char('r')) { return :logbook }

  // Rule 15: on an input, any key that the sheet hasn't taken above begins the text. Elsewhere,
  // only what looks like a number gets a refusal.
  is_on_input = desk.round.puzzle.sheet.input_at(desk.cursor) is not none
  read_typing(edit desk, key => is_on_input or key is '0'..='9' | '-' | '.' | ',')
  none
}

fn type_number(edit desk: Desk) -> Request? {
  look.key_hints([("0-9", "type a number"), ("Enter", "spend an edit"), ("Esc", "cancel")])
  read_typing(edit desk, _ => true)

  // Some terminals send Ctrl-H for Backspace.
  if ui.is_pressed(:backspace) or ui.is_pressed(:char('h'), mods: :ctrl) { desk.erase_char() }
  if ui.is_pressed(:escape) { desk.cancel() }
  if ui.is_pressed(:enter) { :enter_number } else { none }
}

// The choices go below the notebook, so that the evidence stays in view.
fn name_the_fault(edit desk: Desk, chosen: Fault) -> Request? {
  look.line([run(" What's wrong with {desk.cursor}?", look.moved)])
  for i, fault in Fault.all {
    pointer = if fault == chosen { ">" } else { " " }
    title = run(" {pointer} {i + 1} {fault.title}".pad_end(21), Style { reverse: fault == chosen })
    look.line([title, run(" {fault.explanation}", look.muted)])
    if ui.is_pressed(:char(Char(u8(Int('1') + i)))) { desk.choose_fault(fault) }
  }

  look.key_hints([("↑↓", "choose"), ("Enter", "accuse, and end the round"), ("Esc", "go back")])
  for direction in [Direction.up, Direction.down] {
    if arrows.is_pressed(direction) {
      desk.choose_fault(Fault.all[(Int(chosen) + direction.rows).floor_mod(Fault.all.size)])
    }
  }

  if ui.is_pressed(:escape) { desk.cancel() }
  if ui.is_pressed(:enter) { :accuse(Answer { at: desk.cursor, fault: chosen }) } else { none }
}

fn read_typing(edit desk: Desk, is_wanted: fn(Char) -> Bool) {
  ui.on_event(event => {
    match event {
      :key(:char(key), :plain) if is_wanted(key) => desk.add_text("{key}")
      :paste(text) => desk.add_text(text.trim_end_chars(line_breaks))
      else => return false
    }

    true
  })
}

// Describes the cell under the cursor. For a total, that's what it should do, and never its
// formula.
fn formula_bar(desk: Desk) -> List<Run> {
  sheet = desk.round.puzzle.sheet
  var runs: List<Run> = [run(" {desk.cursor}".pad_end(5), look.strong)]
  if desk.complaint is some(complaint) {
    runs.push(run(complaint, look.bad))
  } else if sheet.input_at(desk.cursor) is some(input) {
    runs.push(run(input.name, look.editable))
    runs.push(run("  an input, from {input.unit.range()}", look.muted))
  } else if sheet.total_at(desk.cursor) is some(total) {
    runs.append([run(total.name), run("  should be ", look.muted), run(total.meaning)])
  }

  runs
}

fn draw_cell(desk: Desk, at: Address) -> Cell {
  is_selected = at == desk.cursor
  if is_selected and desk.task is :typing(typed) {
    in_view = if typed.size > typing_width {
      "…{typed.last_bytes(typing_width - 1)}"
    } else {
      typed
    }

    return Cell { run: run("{one_column_each(in_view)}_", Style { ..look.moved, reverse: true }) }
  }

  round = desk.round
  sheet = round.puzzle.sheet
  unit = sheet.unit_at(at) else return Cell { run: run("", Style { reverse: is_selected }) }
  number = round.shown().number(at)
  before = round.seen_after(max(round.experiments.size - 1, 0)).number(at)
  style = if sheet.input_at(at) is not none {
    look.editable
  } else if number != before {
    look.moved
  } else {
    look.plain
  }

  Cell {
    run: run(unit.format(number), Style { ..style, reverse: is_selected }),
    mark: if number > before { "▲" } else if number < before { "▼" } else { " " },
  }
}

// The grid gives a character one column, so one that would take more or less gets a stand-in.
fn one_column_each(text: Str) -> Text {
  var shown = ""
  for char in text.chars {
    // It's measured between two others, since it may join either.
    fits = not char.is_unsafe_to_print() and tui.display_width("x{char}x") == 3
    shown.push_char(if fits { char } else if char is '\t' | '\n' | '\r' { ' ' } else { '?' })
  }

  shown
}

// Rule 8: the formula bar and the cells are drawn from what the player may know, and nothing else.
pub proof fn keeps_the_secret(one: Desk, other: Desk, at: Address) {
  require one.looks_like(other)

  claim formula_bar(one) == formula_bar(other)
  claim if draw_cell(one, at) returns first {
    if draw_cell(other, at) returns second { first == second }
  }

  prove one.round.puzzle.sheet.unit_at(at) == other.round.puzzle.sheet.unit_at(at)
}
