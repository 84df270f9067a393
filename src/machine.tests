// Plays the real main on a simulated machine. Its record is called ada, unless a test says
// otherwise.
import extra/tui
import server/scenarios { HostProcess, becomes_true, run_command, start_command, wait }
import ./formula { address }
import ./player { keys_to, keys_to_accuse, lines_of }
import ./suspects { Answer, Fault }

pub fn screen(game: HostProcess) -> List<Text> {
  var pane = tui.Pane.new(80, 24, 0)
  _ = pane.push(game.terminal_output().bytes)
  lines_of(pane.frame(0))
}

pub fn shows(game: HostProcess, text: Str) -> Bool { screen(game).join("\n").contains(text) }

pub fn press(game: HostProcess, keys: Str) {
  game.type_text(keys)
  wait(1s)
}

// Starts a game on the record, and goes past the briefing.
pub fn start(first_case: Str = "") -> HostProcess { start_with("--record ada {first_case}") }

pub fn start_with(arguments: Str) -> HostProcess {
  game = start_command(arguments, has_terminal: true)
  expect becomes_true(5s, () => shows(game, "A good tester"))
  press(game, "\r")
  game
}

pub fn stop(game: HostProcess) {
  game.type_text("q")
  expect game.wait_for_exit(5s) == 0
}

pub fn enter(game: HostProcess, name: Str, number: Int) {
  press(game, "{keys_to(address(name))}{number}\r")
}

pub fn accuse(game: HostProcess, name: Str, fault: Fault) {
  press(game, keys_to_accuse(Answer { at: address(name), fault }))
}

// The report's lines, after its heading.
pub fn rounds() -> List<Text> {
  report = run_command("--report ada")
  lines = report.stdout.lines().map(line => "{line}")
  expect report.exit_code == 0 and lines[0] == "case,sheet,result,edits,allowed,exposed,sure,fault"
  copy lines[1..]
}
