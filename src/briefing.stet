// How to play. It's shown when the game starts, and on request.
import extra/term_ui as ui
import ./look { run }
import ./suspects { Fault }

// This key opens the briefing from any screen, and closes it again.
pub const key = '?'

// Returns true when the player is ready to go on.
pub fn show() -> Bool {
  ui.column(height: :fill, gap: 1, padding: (2, 1), () => {
    ui.styled_text([
      run("This sheet looks perfectly right, but one hidden formula is wrong. ", look.strong),
      run("Edit the "),
      run("inputs", look.editable),
      run(" and watch which "),
      run("totals move", look.moved),
      run(". Did one stay still when it should have moved, or move when it shouldn't have? "),
      run("Your edits are limited, and you get one accusation: the cell, and its fault."),
    ])

    ui.column(
      () => for fault in Fault.all {
        look.line([run("  {fault.title}".pad_end(20), look.strong), run(fault.explanation)])
      }
    )

    ui.column(() => {
      ui.label("A good tester knows that:", style: look.strong)
      ui.label("  A zero can hide a short range or a wrong sign.")
      ui.label("  Two equal numbers in a column can hide a wrong row.")
      ui.label("  One edit tests every total that depends on it, so make each one count.")
      ui.label("  Totals that read a bad one go wrong too. Accuse the first in the chain.")
    })

    ui.column(() => {
      ui.text("The fault is always one that a single edit to the opening sheet can expose.")
      ui.text("You always have enough edits to be sure, if you choose them well.")
    })

    ui.text("The notebook records how far each total moved. PgUp and PgDn scroll it.")
  })

  look.key_hints([("Enter", "go to the sheet"), ("q", "quit")])
  if ui.is_pressed(:char('q')) { ui.quit() }
  ui.is_pressed(:enter) or ui.is_pressed(:escape) or ui.is_pressed(:char(key))
}
