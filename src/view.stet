// The whole screen. This runs several times for each key, so the state changes only in handlers.
import extra/term_ui as ui
import extra/tui { Style }
import ./app { App }
import ./desk_view

pub fn show(edit app: App) {
  title_bar(app)
  desk_view.show(edit app.desk)
}

fn title_bar(app: App) {
  ui.row(style: Style { reverse: true }, () => {
    ui.label(" Find the Bad Formula ", style: Style { reverse: true, bold: true })
    ui.label(
      " Case {app.case_number} · {app.desk.round.puzzle.sheet.title}",
      style: Style { reverse: true },
      width: :fill,
    )
  })
}
