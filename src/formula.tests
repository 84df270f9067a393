fn cell(name: Str) -> Formula { :cell(address(name)) }

fn sum(first: Str, last: Str) -> Formula { :sum(address(first), address(last)) }

//     B   C
// 2   4  10
// 3   7  25
fn sample() -> Numbers {
  var numbers = Numbers.new()
  for (name, number) in [("B2", 4), ("C2", 10), ("B3", 7), ("C3", 25)] {
    numbers.set(address(name), number)
  }

  numbers
}

expect "{Address { column: 3, row: 11 }}" == "D11"

test "an address is read as it's written" (at: Address) { expect address("{at}") == at }

test "setting a cell leaves the others alone" (at: Address, other: Address, number: Int) {
  var numbers = sample()
  numbers.set(at, number)
  expect numbers.get(other) == if other == at { number } else { sample().get(other) }
}

test "a range includes both of its ends" {
  expect sum("B2", "B3").value(sample()) == 11
  expect sum("B3", "C3").value(sample()) == 32
  expect sum("C2", "C2").value(sample()) == 10
}

test "formulas add, subtract and multiply" {
  expect Formula.plus(cell("B2"), :times(cell("B3"), cell("C2"))).value(sample()) == 74
  expect Formula.minus(cell("B2"), :constant(9)).value(sample()) == -5
}

test "a percentage rounds halves away from zero" {
  (amount, rounded) = each((14, 1), (15, 2), (0, 0), (-14, -1), (-15, -2))
  expect Formula.percent(:constant(amount), cell("C2")).value(sample()) == rounded
}

test "formulas are written as in a spreadsheet" {
  difference = Formula.minus(cell("B2"), cell("B3"))
  expect sum("B2", "B3").written() == "=SUM(B2:B3)"
  expect Formula.constant(48).written() == "=48"
  expect Formula.plus(cell("B2"), :times(cell("B3"), cell("C2"))).written() == "=B2+B3*C2"
  expect Formula.minus(cell("C2"), difference).written() == "=C2-(B2-B3)"
  expect Formula.percent(difference, cell("C2")).written() == "=ROUND((B2-B3)*C2)"
  expect Formula.percent(cell("B2"), :constant(5)).written() == "=ROUND(B2*5%)"
}
