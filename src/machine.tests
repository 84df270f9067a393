// Plays the real main on a simulated machine. Its record is called ada, unless a test says
// otherwise.
import extra/tui
import server/scenarios { HostProcess, becomes_true, run_command, start_command, wait }
import ./formula { address }
import ./player { keys_to, keys_to_accuse, lines_of }
import ./puzzle { CaseNumber }
import ./suspects { Answer, Fault }

pub fn screen(game: HostProcess) -> List<Text> {
  var pane = tui.Pane.new(80, 24, 0)
  _ = pane.push(game.terminal_output().bytes)
  lines_of(pane.frame(0))
}

pub fn shows(game: HostProcess, text: Str) -> Bool { screen(game).join("\n").contains(text) }

pub fn press(game: HostProcess, keys: Str) {
  game.type_text(keys)
  wait(1s)
}

// Starts a game on the record, and goes past the briefing.
pub fn start(first_case: Str = "") -> HostProcess { start_with("--record ada {first_case}") }

pub fn start_with(arguments: Str) -> HostProcess {
  game = start_command(arguments, has_terminal: true)
  expect becomes_true(5s, () => shows(game, "A good tester"))
  press(game, "\r")
  game
}

pub fn stop(game: HostProcess) {
  game.type_text("q")
  expect game.wait_for_exit(5s) == 0
}

pub fn enter(game: HostProcess, name: Str, number: Int) {
  press(game, "{keys_to(address(name))}{number}\r")
}

pub fn accuse(game: HostProcess, name: Str, fault: Fault) {
  press(game, keys_to_accuse(Answer { at: address(name), fault }))
}

// The report's lines, after its heading.
pub fn rounds() -> List<Text> {
  report = run_command("--report ada")
  lines = report.stdout.lines().map(line => "{line}")
  expect report.exit_code == 0 and lines[0] == "case,sheet,result,edits,allowed,exposed,sure,fault"
  copy lines[1..]
}

// What's at the end of a row of the sheet, without its arrow.
pub fn total_in_row(game: HostProcess, row: Int) -> Text {
  screen(game)[row + 2].cut_last(' ').1.map(last => "{last.trim_suffix("▲")}") else ""
}

// A round's edits, and its accusation if it's finished.
pub data Script { case_number: CaseNumber, edits: List<(Text, Int)>, accusation: (Text, Fault)? }

pub const closed_3 = Script {
  case_number: 3,
  edits: [("C4", 20), ("B2", 14), ("C2", 21), ("B6", 5)],
  accusation: ("D2", :wrong_row),
}

pub const lucky_4 = Script { case_number: 4, edits: [("D3", 10)], accusation: ("E3", :short_range) }

pub const lost_5 = Script {
  case_number: 5,
  edits: [("B7", 45), ("C8", 35), ("D9", 110)],
  accusation: ("D4", :wrong_sign),
}

pub const begun_6 = Script { case_number: 6, edits: [("C5", 20)], accusation: none }

// Plays the round in a game that has just opened its case.
pub fn play(game: HostProcess, script: Script) {
  expect screen(game)[0].starts_with("Case {script.case_number} ")
  for (name, number) in script.edits { enter(game, name, number) }
  if script.accusation is some((name, fault)) { accuse(game, name, fault) }
}

// Begins a record with these rounds, each played in a game of its own.
pub fn write_record(scripts: [Script], name: Str = "ada") {
  for script in scripts {
    game = start_with("--record {name} {script.case_number}")
    play(game, script)
    stop(game)
  }
}
