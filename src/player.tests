// Plays the game as a person does, with only the keys and a screen, which is usually 80 by 24.
import extra/term_ui as ui
import extra/tui { Frame }
import ./app { App, Visit }
import ./formula { Address }
import ./puzzle { CaseNumber, Puzzle }
import ./record_file { RecordFile }
import ./round { Round }
import ./sheet { Edit }
import ./suspects { Answer }
import ./view

pub type Player { pub readonly app: App, pub session: ui.Session }

// A game as it starts, with its briefing in view.
pub fn Player.at_briefing(case_number: CaseNumber, size: (Int, Int) = (80, 24)) -> Player {
  Player { app: App.new(case_number), session: ui.Session.new(size) }
}

pub fn Player.new(take puzzle: Puzzle, size: (Int, Int) = (80, 24)) -> Player {
  app = App { visit: Visit.new(1, Round.new(puzzle)), is_briefing: false }
  Player { app, session: ui.Session.new(size) }
}

pub fn Player.with_record(take file: RecordFile, case_number: CaseNumber) -> Player {
  app = App { ..App.with_record(file, case_number), is_briefing: false }
  Player { app, session: ui.Session.new((80, 24)) }
}

pub fn Player.frame_after(edit self, keys: Str) -> Frame {
  @session.send_keys(keys, uses_alt: false)
  @session.render((edit provider) => with ui.View = edit provider { view.show(edit @app) })
}

// The screen's lines after these keys.
pub fn Player.press(edit self, keys: Str) -> List<Text> { lines_of(@frame_after(keys)) }

// A screen's lines, with single spaces between their words.
pub fn lines_of(frame: Frame, has_scroll_bar: Bool = false) -> List<Text> {
  var text = frame.text().replace("\u{a0}", " ")
  if not has_scroll_bar { text = text.replace("┃", "").replace("│", "") }
  text.lines().map(line => line.words().list().join(" "))
}

// Moves the cursor from anywhere to this cell.
pub fn keys_to(at: Address) -> Text {
  "hhhhhhkkkkkkkkkk" + "l".repeat(at.column - 1) + "j".repeat(at.row - 2)
}

// What a terminal that marks pastes sends for this text.
pub fn paste(text: Str) -> Text { "\x1b[200~{text}\x1b[201~" }

// The Esc drops the number if it was refused.
pub fn keys_for(change: Edit) -> Text { "{keys_to(change.at)}{change.number}\r\x1b" }

pub fn keys_to_accuse(accusation: Answer) -> Text {
  "{keys_to(accusation.at)}a{Int(accusation.fault) + 1}\r"
}

// Random edits seldom narrow a case down, so some are taken from its solution. Small numbers make
// new zeros and twins, and the highest ones make the longest lines.
pub type Move = from_solution(u8) | small(u8, Small) | any_number(u8, u16) | highest(u8)
pub type Small = Int where 0 <= it <= 2

// The edit is in range, though it may change nothing.
pub fn Move.edit_in(self, puzzle: Puzzle) -> Edit {
  (:from_solution(choice) | :small(choice, _) | :any_number(choice, _) | :highest(choice)) = self
  input = puzzle.sheet.inputs[Int(choice) % puzzle.sheet.inputs.size]
  match self {
    :from_solution(_) => puzzle.solution[Int(choice) % puzzle.solution.size]
    :small(_, number) => Edit { at: input.at, number }
    :any_number(_, drawn) => Edit { at: input.at, number: Int(drawn) % (input.unit.most + 1) }
    :highest(_) => Edit { at: input.at, number: input.unit.most }
  }
}
