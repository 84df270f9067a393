// Find the Bad Formula: takes over the terminal, and runs the game until the player quits.
import cli
import io
import screen_io { ScreenIo }
import terminal
import extra/term_ui as ui
import ./app { App }
import ./facts
import ./puzzle { CaseNumber }
import ./record_file { Problem }
import ./view

// A detective game: change a spreadsheet's inputs to find its one bad formula.
data Options {
  first_case: CaseNumber?,  // the number of the case to start with, or else a random one
  report: cli.File?,        // print this record as CSV, and don't play
} where report is none or first_case is none, "--report doesn't take a case"

Options is cli.Cli { first_case as "CASE", report as "--report FILE" }

// A random case has at most four digits, so that its number is easy to pass on.
const random_cases = 10_000

// How long the program has to finish after a signal such as SIGTERM.
const time_to_stop = 5s

// Takes over the terminal, runs the view until it ends, and then puts the terminal back.
fn run_on_screen(edit app: App) -> ui.Ending {
  (ending, received) = terminal.full_screen(time_to_stop, screen => with ScreenIo = screen.io() {
    options = ui.Options { uses_alt: false }
    ui.run(edit app, options, (edit draft, edit provider) => with ui.View = edit provider {
      view.show(edit draft)
    })
  })

  // If a signal stopped the program, it exits by that signal once main has returned.
  if received is some(signal) { Signals.exit_with_signal(signal) }
  ending
}

fn print_report(path: Path) -> u8 {
  // Rule 11: a report changes nothing.
  claim never uses files except [files.read]

  record = record_file.read(path) catch e {
    return match e {
      Problem(problem) => io.report(1, "bad-formula: {path.display()} {problem.message}")
      io.Error(reason) => io.report(1, "bad-formula: can't read the record: {reason}")
    }
  }

  io.write_stdout(facts.csv(record)) catch e {
    return io.report(1, "bad-formula: can't print the report: {e}")
  }

  0
}

fn main() -> u8 {
  options = cli.read<Options>("bad-formula") catch e { return cli.report(e) }
  if options.report is some(file) { return print_report(file.path()) }
  var app = App.new(options.first_case else CaseNumber(Random.below(random_cases)))
  ending = run_on_screen(edit app) catch e {
    return io.report(1, "bad-formula: can't use the terminal: {e}")
  }

  match ending {
    :quit => 0
    :interrupted => 130  // as a shell reports Ctrl-C
  }
}
