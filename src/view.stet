// The whole screen. This runs several times for each key, so the state changes only in handlers.
import extra/term_ui as ui
import extra/tui { Style }
import ./app { App }
import ./briefing
import ./desk_view
import ./logbook_view
import ./review_view

pub fn show(edit app: App) {
  title_bar(app)
  if app.is_briefing {
    if briefing.show() { app.is_briefing = false }
    return
  }

  if ui.is_pressed(:char(briefing.key)) { app.is_briefing = true }
  if edit app.trainee is some(trainee) and trainee.logbook is :listing {
    request = logbook_view.show(trainee.file.record, edit trainee.selection) else return
    match request {
      :choose(number) => app.choose_round(number)
      :practice(number) => app.practice(number)
      :close => app.close_logbook()
    }
  } else {
    show_case(edit app)
  }
}

fn show_case(edit app: App) {
  has_logbook = app.trainee is not none
  is_revisit = app.trainee?.logbook is some(:revisiting(_))
  edit visit = app.in_view()
  number = visit.case_number
  if edit visit.phase is :playing(desk) {
    request = desk_view.show(edit desk, has_logbook) else return
    match request {
      :enter_number => app.enter_number()
      :accuse(accusation) => app.accuse(accusation)
      :logbook => app.open_logbook()
    }
  } else if edit visit.phase is :reviewing(review, page) {
    request = review_view.show(review, edit page, has_logbook, is_revisit) else return
    match request {
      :next_case => app.next_case(number)
      :practice => app.practice(number)
      :logbook => app.open_logbook()
    }
  }
}

fn title_bar(app: App) {
  style = Style { reverse: true }
  bold = Style { ..style, bold: true }
  ui.row(() => {
    if app.trainee?.logbook is some(:listing) {
      ui.label(" Logbook ", style: bold, width: :fill)
    } else {
      visit = app.in_view()
      ui.label(" Case {visit.case_number} ", style: bold)
      if visit.is_practice { ui.label(" Practice ", style: bold) }
      ui.label(" {visit.round().puzzle.sheet.title}", style: style, width: :fill)
    }

    score = if app.played == 0 {
      "Find the Bad Formula"
    } else {
      "Solved {app.solved} of {app.played}"
    }

    ui.label(" {score} ", style: style)
  })
}
