// The record's rounds, below a count of how the trainee did with each fault.
import extra/term_ui as ui
import ./arrows
import ./facts { Facts }
import ./look
import ./puzzle { CaseNumber }
import ./record { Entry, Record }
import ./suspects { Fault }

pub data Selection {
  position: Size = 0,
  complaint: Text? = none,  // Why its round wasn't opened.
}

pub type Request = choose(CaseNumber) | practice(CaseNumber) | close

pub fn show(record: Record, edit selection: Selection) -> Request? {
  ui.label(" {selection.complaint else ""}", style: look.bad)
  ui.label(tally_row("planted fault", "finished", "won", "without luck"), style: look.strong)
  for fault in Fault.all {
    tally = record.tally(fault)
    ui.label(tally_row(fault.title, "{tally.finished}", "{tally.won}", "{tally.without_luck}"))
  }

  ui.label("")
  ui.label(
    " {columns(["case", "sheet", "result", "edits", "exposed", "sure", "fault"])}",
    style: look.strong,
  )
  count = record.entries.size
  if count == 0 {
    ui.label(" No rounds yet. One begins with an edit or an accusation.", style: look.muted)
  }

  var selected = ui.list("rounds", count, selection.position, i => {
    pointer = if i == selection.position { ">" } else { " " }
    ui.label("{pointer}{round_row(record.entries[i])}")
  })

  look.key_hints([
    ("↑↓", "choose"),
    ("Enter", "review or resume"),
    ("p", "practice"),
    ("Esc", "go back"),
    ("q", "quit"),
  ])
  if selected > 0 and arrows.is_pressed(:up) { selected -= 1 }
  if selected + 1 < count and arrows.is_pressed(:down) { selected += 1 }
  if selected != selection.position { selection = Selection { position: selected } }
  if ui.is_pressed(:char('q')) { ui.quit() }
  if ui.is_pressed(:escape) { return :close }
  if count == 0 { return none }

  number = record.entries[selected].case_number
  if ui.is_pressed(:enter) { return :choose(number) }
  if ui.is_pressed(:char('p')) {
    if record.is_finished(number) { return :practice(number) }
    selection.complaint = "Finish case {number} before you practice it. Enter resumes it."
  }

  none
}

fn tally_row(fault: Str, finished: Str, won: Str, without_luck: Str) -> Text {
  " {fault.pad_end(16)}{finished.pad_start(9)}{won.pad_start(9)}{without_luck.pad_start(15)}"
}

fn round_row(entry: Entry) -> Text {
  facts = Facts.of(entry)
  columns([
    facts.case_number,
    facts.sheet,
    facts.result_name,
    "{facts.edits} of {facts.allowed}",
    facts.exposed,
    facts.sure,
    facts.fault,
  ])
}

// With the pointer and the scroll bar, the longest facts just fit in 80 columns.
const widths = [10, 16, 11, 8, 7, 4, 15]

fn columns(cells: [Str; 7]) -> Text {
  List.filled_by(7, i => cells[i].pad_end(widths[i])).join(" ")
}
