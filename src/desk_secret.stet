// Rule 8: a refusal could give the secret away too. Each of these proves, for one of the desk's
// actions, that two desks which look alike still do afterward. Nothing calls them.
part of desk

pub fn moving_keeps_the_secret(edit one: Desk, edit other: Desk, direction: Direction) {
  proved require one.looks_like(other)
  claim one.looks_like(other)

  one.move(direction)
  other.move(direction)
}

pub fn starting_to_type_keeps_the_secret(edit one: Desk, edit other: Desk) {
  proved require one.looks_like(other)
  claim one.looks_like(other)

  one.start_typing()
  other.start_typing()
}

pub fn typing_keeps_the_secret(edit one: Desk, edit other: Desk, text: Str) {
  proved require one.looks_like(other)
  claim one.looks_like(other)

  one.add_text(text)
  other.add_text(text)
}

pub fn erasing_keeps_the_secret(edit one: Desk, edit other: Desk) {
  proved require one.looks_like(other)
  claim one.looks_like(other)

  one.erase_char()
  other.erase_char()
}

pub fn canceling_keeps_the_secret(edit one: Desk, edit other: Desk) {
  proved require one.looks_like(other)
  claim one.looks_like(other)

  one.cancel()
  other.cancel()
}

// An edit may show other numbers at one desk, and that's all that can tell them apart.
pub fn an_edit_keeps_the_secret(edit one: Desk, edit other: Desk) {
  proved require one.looks_like(other)
  claim if one.round.shown() == other.round.shown() { one.looks_like(other) }

  one.enter_number()
  other.enter_number()
}

pub fn turning_down_keeps_the_secret(edit one: Desk, edit other: Desk, reason: Str) {
  proved require one.looks_like(other)
  claim one.looks_like(other)

  one.turn_down(reason)
  other.turn_down(reason)
}

pub fn starting_to_accuse_keeps_the_secret(edit one: Desk, edit other: Desk) {
  proved require one.looks_like(other)
  claim one.looks_like(other)

  one.start_accusing()
  other.start_accusing()
}

pub fn choosing_a_fault_keeps_the_secret(edit one: Desk, edit other: Desk, fault: Fault) {
  proved require one.looks_like(other)
  claim one.looks_like(other)

  one.choose_fault(fault)
  other.choose_fault(fault)
}
