// The whole screen. This runs several times for each key, so the state changes only in handlers.
import extra/term_ui as ui
import extra/tui { Style }
import ./app { App, Logbook }
import ./briefing
import ./desk_view
import ./logbook_view
import ./review_view
import ./round { Round }

pub fn show(edit app: App) {
  title_bar(app)
  if app.is_briefing {
    if briefing.show() { app.is_briefing = false }
    return
  }

  if ui.is_pressed(:char('?')) { app.is_briefing = true }
  if app.logbook is none { show_round(edit app) } else { show_logbook(edit app) }
}

fn show_round(edit app: App) {
  has_logbook = app.file is not none
  if edit app.phase is :playing(desk) {
    request = desk_view.show(edit desk, has_logbook) else return
    match request {
      :enter_number => app.enter_number()
      :accuse(accusation) => app.accuse(accusation)
      :logbook => app.logbook = Logbook {}
    }
  } else if edit app.phase is :reviewing(review, page) {
    hints: List<(Str, Str)> = if has_logbook { [("r", "logbook")] } else { [] }
    if review_view.show(review, edit page, hints) is some(request) {
      leave_review(edit app, request)
    }

    if has_logbook and ui.is_pressed(:char('r')) { app.logbook = Logbook {} }
  }
}

fn show_logbook(edit app: App) {
  edit logbook = app.logbook else panic("the logbook isn't open")
  if edit logbook.revisit is some(revisit) {
    if review_view.show(revisit.review, edit revisit.page, [("Esc", "logbook")]) is some(request) {
      leave_review(edit app, request)
    } else if ui.is_pressed(:escape) or ui.is_pressed(:char('r')) {
      logbook.revisit = none
    }

    return
  }

  some(file) = app.file else panic("there's no logbook without a record")
  if logbook_view.show(file.record, edit logbook) is some(request) {
    match request {
      :choose => app.choose_round(logbook.selected)
      :practice => app.practice(file.record.entries[logbook.selected].case_number)
    }
  } else if ui.is_pressed(:escape) {
    app.logbook = none
  }
}

fn leave_review(edit app: App, request: review_view.Request) {
  match request {
    :next_case => app.next_case()
    :practice => app.practice(app.case_in_view())
  }
}

fn title_bar(app: App) {
  style = Style { reverse: true }
  bold = Style { ..style, bold: true }
  ui.row(() => {
    if app.logbook is not none and app.revisit() is none {
      ui.label(" Logbook ", style: bold, width: :fill)
    } else {
      ui.label(" Case {app.case_in_view()} ", style: bold)
      if app.is_practice and app.logbook is none { ui.label(" Practice ", style: bold) }
      round: read Round = if app.revisit() is some(revisit) {
        revisit.review.round
      } else {
        app.round()
      }

      ui.label(" {round.puzzle.sheet.title}", style: style, width: :fill)
    }

    score = if app.played == 0 {
      "Find the Bad Formula"
    } else {
      "Solved {app.solved} of {app.played}"
    }

    ui.label(" {score} ", style: style)
  })
}
