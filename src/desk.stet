// Where the player works on a round: the cursor, and whatever they're in the middle of doing.
part desk_secret

import ./arrows { Direction }
import ./formula { Address }
import ./round { Refusal, Round }
import ./sheet { Edit }
import ./suspects { Fault }

pub type Task = browsing | typing(Text) | accusing(Fault)

pub type Desk {
  pub readonly round: Round,
  pub readonly cursor: Address,
  pub readonly task: Task = :browsing,
  pub readonly complaint: Text? = none,  // Why the last key did nothing.
}
  // Rules 4 and 5: nothing at the desk swaps the puzzle, or takes an edit back.
  claim every method { identical(@round.puzzle, old @round.puzzle) }
  claim every method { (old @round.experiments).is_prefix_of(@round.experiments) }

  // Rule 5: if anything costs an edit, it's the one that was typed, in the cell under the cursor.
  claim every method {
    @round == old @round or {
      @round.experiments.size == old @round.experiments.size + 1
        and @round.experiments.last() is some(made)
        and made.change.at == old @cursor
        and made.change.number == (old self).number_typed()
    }
  }

// The cursor stays out of the headings and the rows' names.
const home = Address { column: 1, row: 2 }

pub fn Desk.new(take round: Round) -> Desk { Desk { round, cursor: home } }

pub fn Desk.move(edit self, direction: Direction) {
  @complaint = none
  corner = @round.puzzle.sheet.corner()
  @cursor = Address {
    column: (@cursor.column + direction.columns).clamp(home.column, corner.column),
    row: (@cursor.row + direction.rows).clamp(home.row, corner.row),
  }
}

// Starts to type a new number for the cell under the cursor, if it can be edited.
pub fn Desk.start_typing(edit self) {
  // Rule 5: while an edit is left, any input can be typed in.
  claim if @round.experiments.size < @round.puzzle.solution.size
      and @round.puzzle.sheet.inputs.any(input => input.at == @cursor) {
    @task is :typing(typed) and typed.is_empty()
  }

  @complaint = if @round.edits_left() == 0 {
    @explain(:no_edits_left)
  } else if @round.puzzle.sheet.input_at(@cursor) is none {
    @explain(:not_permitted)
  } else {
    none
  }

  if @complaint is none { @task = :typing("") }
}

// Adds a key's character, or a paste, to the cell's text.
pub fn Desk.add_text(edit self, text: Str) {
  // Rule 15: nothing is dropped, which would leave another number. That goes for the text that
  // opens the cell too.
  claim if (old @task) is :typing(before) { @task is :typing(after) and after == "{before}{text}" }
  claim if (old @task) is :browsing
      and @round.experiments.size < @round.puzzle.solution.size
      and @round.puzzle.sheet.inputs.any(input => input.at == @cursor) {
    @task is :typing(after) and after == text
  }

  // Nothing is spent until the number is entered.
  claim @round == old @round

  if @task is :browsing { @start_typing() }
  if edit @task is :typing(typed) {
    typed.add(text)
    @complaint = none
  }
}

pub fn Desk.erase_char(edit self) {
  claim @round == old @round

  @complaint = none
  if edit @task is :typing(typed) { _ = typed.pop() }
}

pub fn Desk.cancel(edit self) {
  claim @round == old @round

  (@task, @complaint) = (:browsing, none)
}

// Makes the edit that was typed. If it's refused, the player can type another number.
pub fn Desk.enter_number(edit self) {
  // Rule 5: every promised edit can be made from the desk.
  claim (@round.experiments.size == old @round.experiments.size + 1)
    == ((old self).number_typed() is some(wanted)
      and old @round.experiments.size < @round.puzzle.solution.size
      and @round.puzzle.sheet.permits(Edit { at: old @cursor, number: wanted })
      and (old @round).inputs().get(old @cursor) != wanted)

  :typing(typed) = @task else return
  if typed.is_empty() { return @cancel() }
  number = @number_typed() else return @refuse(:not_permitted)
  @round.make_edit(Edit { at: @cursor, number }) catch reason { return @refuse(reason) }
  (@task, @complaint) = (:browsing, none)
}

fn Desk.number_typed(self) -> Int? {
  :typing(typed) = @task else return none
  input = try @round.puzzle.sheet.input_at(@cursor)
  input.unit.parse(typed)
}

fn Desk.refuse(edit self, reason: Refusal) { (@task, @complaint) = (:typing(""), @explain(reason)) }

// Drops the number or the accusation that was entered, for a reason from outside the round.
pub fn Desk.turn_down(edit self, reason: Str) {
  claim @round == old @round

  (@task, @complaint) = (:browsing, reason)
}

pub fn Desk.start_accusing(edit self) {
  if @round.puzzle.sheet.total_at(@cursor) is none {
    @complaint = "This cell has no formula. Move to the total that you suspect."
    return
  }

  @choose_fault(Fault.all[0])
}

pub fn Desk.choose_fault(edit self, fault: Fault) { (@task, @complaint) = (:accusing(fault), none) }

fn Desk.explain(self, reason: Refusal) -> Text {
  match reason {
    :no_edits_left => "You have no edits left. It's time to accuse a formula."
    :unchanged => "It has that number already."
    :not_permitted => if @round.puzzle.sheet.input_at(@cursor) is some(input) {
      "It has to be a whole number from {input.unit.range()}."
    } else {
      "Only an input can be edited."
    }
  }
}

// Whether two desks are the same in all that the player may know.
pub spec fn Desk.looks_like(self, other: Desk) -> Bool {
  @round.looks_like(other.round)
    and @cursor == other.cursor
    and @task == other.task
    and @complaint == other.complaint
}
