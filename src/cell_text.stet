// A cell's text: which keys and pastes go in it, and how it's drawn.
import extra/term_ui as ui
import extra/tui { Event, Style }
import ./briefing
import ./desk { Desk }
import ./grid { Cell }
import ./look { run }

// Offers the cell under the cursor an event that the sheet has no use for. Returns whether it was
// taken.
pub fn begin(edit desk: Desk, event: Event) -> Bool {
  // Rule 15: on an input, any key begins the text. Elsewhere, only a paste or what looks like a
  // number gets a refusal.
  is_on_input = desk.round.puzzle.sheet.input_at(desk.cursor) is not none
  may_be_number = event is :paste(_) | :key(:char('0'..='9' | '-' | '.' | ','), _)
  (is_on_input or may_be_number) and add(edit desk, event)
}

// Handles the keys while a cell is open. Returns true when the player enters its text.
pub fn type_in(edit desk: Desk) -> Bool {
  look.key_hints([("0-9", "type a number"), ("Enter", "spend an edit"), ("Esc", "cancel")])
  ui.on_event(event => add(edit desk, event))

  // Some terminals send Ctrl-H for Backspace.
  if ui.is_pressed(:backspace) or ui.is_pressed(:char('h'), mods: :ctrl) { desk.erase_char() }
  if ui.is_pressed(:escape) { desk.cancel() }
  ui.is_pressed(:enter)
}

// A cell that's copied from a spreadsheet ends with one of these, or both.
const line_breaks = ascii_set("\r\n")

// Returns false if the event isn't text. The briefing's key never is, even in the middle of typing.
fn add(edit desk: Desk, event: Event) -> Bool {
  match event {
    :key(:char(key), :plain) if key != briefing.key => desk.add_text("{key}")
    :paste(text) => desk.add_text(text.trim_end_chars(line_breaks))
    else => return false
  }

  true
}

// A cell shows only the end of a text that has more bytes than this.
const max_bytes_shown = 6

pub fn draw(text: Str) -> Cell {
  in_view = if text.size > max_bytes_shown {
    "…{text.last_bytes(max_bytes_shown - 1)}"
  } else {
    text
  }

  Cell { run: run("{one_column_each(in_view)}_", Style { ..look.moved, reverse: true }) }
}

// The grid gives a character one column, so one that would take more or less gets a stand-in.
fn one_column_each(text: Str) -> Text {
  var shown = ""
  for char in text.chars {
    // It's measured between two others, since it may join either.
    fits = not char.is_unsafe_to_print() and tui.display_width("x{char}x") == 3
    shown.push_char(if fits { char } else if char is '\t' | '\n' | '\r' { ' ' } else { '?' })
  }

  shown
}
