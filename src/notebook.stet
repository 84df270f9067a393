// The list of the player's edits that's shown below the sheet.
import extra/term_ui as ui
import extra/tui { Run }
import ./look { run }
import ./round { Round }

pub fn show(round: Round) {
  look.line(heading(round))
  used = round.experiments.size
  ui.scroll_list("notebook", used, follows_end: true, takes_focus: false, i => ui.row(() => {
    ui.label("{i + 1}".pad_start(2), style: look.muted)
    ui.label(" {describe_edit(round, i)}".pad_end(18), style: look.editable)
    ui.styled_text(movements(round, i), width: :fill)
  }))

  // The list stops following its end once the player has scrolled back.
  if ui.has_changed("edits used", "{used}") { ui.scroll_to("notebook", used) }
}

fn heading(round: Round) -> List<Run> {
  left = round.edits_left()
  [
    run(" Notebook  ", look.strong),
    run("○".repeat(round.experiments.size), look.muted),
    run("●".repeat(left), look.editable),
    run(" {left.with_noun("edit", "edits")} left"),
    run(if left == 0 { ". Move to the bad total, and press a." } else { "" }),
  ]
}

// Describes the round's edit at this position, as in "B2 4 → 9".
pub fn describe_edit(round: Round, i: Size) -> Text {
  change = round.experiments[i].change
  unit = round.puzzle.sheet.unit_at(change.at) else panic("an edit changed a blank cell")
  before = round.seen_after(i).number(change.at)
  "{change.at} {unit.format(before)} → {unit.format(change.number)}"
}

// How far each total moved. It's left to the player to judge whether it should have.
fn movements(round: Round, i: Size) -> List<Run> {
  (before, after) = (round.seen_after(i), round.seen_after(i + 1))
  moved = round.puzzle.sheet.differences(before, after)
  if moved.is_empty() { return [run("no total moved", look.muted)] }
  moved.flat_map(at => {
    distance = after.number(at) - before.number(at)
    sign = if distance > 0 { "+" } else { "" }

    // The no-break space keeps a cell beside its number when the line wraps.
    [run("{at}\u{a0}", look.muted), run("{sign}{distance.with_commas()}  ")]
  })
}

// Rule 8: the notebook is written from what the player may know, and nothing else.
pub proof fn keeps_the_secret(one: Round, other: Round, i: Size) {
  require one.looks_like(other)

  claim heading(one) == heading(other)
  claim if i < one.experiments.size { describe_edit(one, i) == describe_edit(other, i) }
  claim if i < one.experiments.size { movements(one, i) == movements(other, i) }
}
