// Find the Bad Formula: takes over the terminal, and runs the game until the player quits.
import cli
import io
import screen_io { ScreenIo }
import terminal
import extra/term_ui as ui
import ./app { App }
import ./facts
import ./puzzle { CaseNumber }
import ./record_file
import ./record_format { Problem }
import ./view

// A detective game: change a spreadsheet's inputs to find its one bad formula.
data Options {
  first_case: CaseNumber?,  // the number of the case to start with, or else a random one
  record: cli.File?,        // keep your rounds in this file, and go on from where you left off
  report: cli.File?,        // print this record as CSV, and don't play
} where report is none or (first_case is none and record is none), "--report has to be given alone"

Options is cli.Cli {
  first_case as "CASE", record as "--record FILE", report as "--report FILE"
}

// A random case has at most four digits, so that its number is easy to pass on.
const random_cases = 10_000

// How long the program has to finish after a signal such as SIGTERM.
const time_to_stop = 5s

// Takes over the terminal, runs the view until it ends, and then puts the terminal back.
fn run_on_screen(edit app: App) -> ui.Ending {
  (ending, received) = terminal.full_screen(time_to_stop, screen => with ScreenIo = screen.io() {
    // A paste has to arrive whole, or a line break inside it could be taken for its end.
    options = ui.Options { uses_alt: false, max_paste_bytes: Size.largest() }
    ui.run(edit app, options, (edit draft, edit provider) => with ui.View = edit provider {
      view.show(edit draft)
    })
  })

  // If a signal stopped the program, it exits by that signal once main has returned.
  if received is some(signal) { Signals.exit_with_signal(signal) }
  ending
}

fn random_case() -> CaseNumber { CaseNumber(Random.below(random_cases)) }

fn play(take app: App) -> u8 {
  ending = run_on_screen(edit app) catch e {
    return io.report(1, "bad-formula: can't use the terminal: {e}")
  }

  match ending {
    :quit => 0
    :interrupted => 130  // as a shell reports Ctrl-C
  }
}

fn play_with_record(path: Path, first_case: CaseNumber?) -> u8 {
  (file, _lock) = record_file.open(path)
  number = first_case else file.record.case_to_open() else random_case()
  play(App.with_record(file, number))
}

fn print_report(path: Path) -> u8 {
  // Rule 11: a report changes nothing.
  claim never uses files except [files.read, io.File.sync]

  io.write_stdout(facts.csv(record_file.read(path)))
  0
}

// Runs a job on the record at this path, and says why if it fails.
fn explain_failure(path: Path, job: fn() -> u8 fails Problem | io.Error) -> u8 {
  job() catch e {
    match e {
      Problem(problem) => io.report(1, "bad-formula: {path.display()} {problem.message}")
      io.Error(reason) => io.report(1, "bad-formula: {reason}")
    }
  }
}

fn main() -> u8 {
  options = cli.read<Options>("bad-formula") catch e { return cli.report(e) }
  if options.report is some(file) {
    explain_failure(file.path(), () => print_report(file.path()))
  } else if options.record is some(file) {
    explain_failure(file.path(), () => play_with_record(file.path(), options.first_case))
  } else {
    play(App.new(options.first_case else random_case()))
  }
}
