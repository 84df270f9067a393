// Find the Bad Formula: takes over the terminal, and runs the game until the player quits.
import cli
import io
import screen_io { ScreenIo }
import terminal
import extra/term_ui as ui
import ./app { App }
import ./puzzle { CaseNumber }
import ./view

// A detective game: change a spreadsheet's inputs to find its one bad formula.
data Options {
  first_case: CaseNumber?,  // the number of the case to start with, or else a random one
}

Options is cli.Cli { first_case as "CASE" }

// A random case has at most four digits, so that its number is easy to pass on.
const random_cases = 10_000

// How long the program has to finish after a signal such as SIGTERM.
const time_to_stop = 5s

// Takes over the terminal, runs the view until it ends, and then puts the terminal back.
fn run_on_screen(edit app: App) -> ui.Ending {
  (ending, received) = terminal.full_screen(time_to_stop, screen => with ScreenIo = screen.io() {
    options = ui.Options { uses_alt: false }
    ui.run(edit app, options, (edit draft, edit provider) => with ui.View = edit provider {
      view.show(edit draft)
    })
  })

  // If a signal stopped the program, it exits by that signal once main has returned.
  if received is some(signal) { Signals.exit_with_signal(signal) }
  ending
}

fn main() -> u8 {
  options = cli.read<Options>("bad-formula") catch e { return cli.report(e) }
  var app = App.new(options.first_case else CaseNumber(Random.below(random_cases)))
  ending = run_on_screen(edit app) catch e {
    return io.report(1, "bad-formula: can't use the terminal: {e}")
  }

  match ending {
    :quit => 0
    :interrupted => 130  // as a shell reports Ctrl-C
  }
}
