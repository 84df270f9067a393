// The whole screen. This runs several times for each key, so the state changes only in handlers.
import extra/term_ui as ui
import extra/tui { Style }
import ./app { App }
import ./briefing
import ./desk_view
import ./review_view

pub fn show(edit app: App) {
  title_bar(app)
  if app.is_briefing {
    if briefing.show() { app.is_briefing = false }
    return
  }

  if ui.is_pressed(:char('?')) { app.is_briefing = true }
  if edit app.phase is :playing(desk) {
    request = desk_view.show(edit desk) else return
    match request {
      :enter_number => app.enter_number()
      :accuse(accusation) => app.accuse(accusation)
    }
  } else if edit app.phase is :reviewing(review, page) {
    if review_view.show(review, edit page) { app.next_case() }
  }
}

fn title_bar(app: App) {
  style = Style { reverse: true }
  ui.row(() => {
    ui.label(" Case {app.case_number} ", style: Style { ..style, bold: true })
    if app.is_practice { ui.label(" Practice ", style: Style { ..style, bold: true }) }
    ui.label(" {app.round().puzzle.sheet.title}", style: style, width: :fill)
    score = if app.played == 0 {
      "Find the Bad Formula"
    } else {
      "Solved {app.solved} of {app.played}"
    }

    ui.label(" {score} ", style: style)
  })
}
