import ./formula { address }
import ./helpers { set, small_puzzle }
import ./puzzle { CaseNumber, generate }

fn short_sum() -> Round { Round.new(small_puzzle("D5 =SUM(D2:D3)")) }

fn total(numbers: Numbers) -> Int { numbers.number(address("D7")) }

test "edits build on each other, and each one's numbers are kept" {
  var round = short_sum()
  round.make_edit(set("B2", 5))
  round.make_edit(set("C2", 20))
  round.make_edit(set("B4", 1))  // The sum misses this row.
  expect [0, 1, 2, 3].map(edits => total(round.seen_after(edits))) == [100, 110, 160, 160]
  expect total(round.shown()) == 160 and round.edits_left() == 1
}

test "a refused edit costs nothing" {
  var round = short_sum()
  expect round.make_edit(set("B2", 4)) fails :unchanged
  expect round.make_edit(set("B2", 100)) fails :not_permitted
  expect round.make_edit(set("B2", -1)) fails :not_permitted
  expect round.make_edit(set("D2", 5)) fails :not_permitted
  expect round == short_sum()
}

test "putting a number back is an edit too, and the edits run out" {
  var round = short_sum()
  for number in [5, 4, 5, 4] { round.make_edit(set("B2", number)) }
  expect round.shown() == short_sum().shown() and round.edits_left() == 0
  expect round.make_edit(set("B2", 5)) fails :no_edits_left
}

test "a case's solution can be played, and uses all of its edits" (number: CaseNumber) {
  expect played_by_the_book(generate(number)).edits_left() == 0
}
