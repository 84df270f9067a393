import ./formula { address }
import ./helpers { cell, set, small_order }
import ./suspects { lineup }

test "the small order is solved by its twins and its zeros" {
  sheet = small_order()
  edits = find_solution(sheet, lineup(sheet)) else panic("it has no solution")
  expect edits.map(change => "{change.at}").sorted() == ["B2", "B3", "B4", "C6"]
  expect solves(sheet, lineup(sheet), edits)
}

test "a solution has to expose every suspect" {
  sheet = small_order()

  // Only the discount rate can show that the discount was pasted.
  expect not solves(sheet, lineup(sheet), [set("B2", 9), set("B3", 7), set("B4", 5)])
  expect solves(sheet, lineup(sheet), [set("B2", 9), set("B3", 7), set("B4", 5), set("C6", 10)])
}

test "a solution has to tell a pasted constant from a wrong row" {
  sheet = small_order()
  suspects = lineup(sheet).filter(suspect => suspect.mistake.at == address("D2"))
  expect suspects.size == 2
  expect not solves(sheet, suspects, [set("B2", 9)])  // D2 stays at $40 under both.
  expect solves(sheet, suspects, [set("B2", 9), set("C2", 11)])
}

test "a solution can't make an edit that the player couldn't" {
  sheet = small_order()
  expect not solves(sheet, [], [set("B2", 100)])
  expect not solves(sheet, [], [set("B2", 4)])
  expect not solves(sheet, [], [set("B2", 5), set("C2", 11), set("B2", 5)])
  expect solves(sheet, [], [set("B2", 5), set("B2", 4)])
}

test "there's no solution if two answers always show the same numbers" {
  sheet = small_order()
  suspect = lineup(sheet)[0]
  expect find_solution(sheet, [suspect, Suspect { ..suspect, fault: :wrong_row }]) is none
}
