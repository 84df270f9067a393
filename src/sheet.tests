import ./formula { address }
import ./helpers { set, small_order }

fn column_d(numbers: Numbers) -> List<Int> {
  List.filled_by(6, i => numbers.number(address("D{i + 2}")))
}

expect Unit.dollars.format(-1234) == "-$1,234"
expect Unit.percent.format(5) == "5%"
expect Unit.count.format(0) == "0"

test "totals follow the inputs" {
  sheet = small_order()
  expect column_d(sheet.calculate(sheet.opening, none)) == [40, 60, 0, 100, 0, 100]

  inputs = edited(edited(sheet.opening, set("B4", 5)), set("C6", 10))
  expect column_d(sheet.calculate(inputs, none)) == [40, 60, 15, 115, 12, 103]
}

test "a mistake replaces one formula, and the totals after it read its number" {
  sheet = small_order()
  mistake = Mistake { at: address("D3"), formula: :constant(7) }
  wrong = sheet.calculate(sheet.opening, mistake)
  expect column_d(wrong) == [40, 7, 0, 47, 0, 47]
  expect "{sheet.differences(wrong, sheet.calculate(sheet.opening, none))}" == "[D3, D5, D7]"
}

test "only an input can be edited, and only within its range" {
  sheet = small_order()
  (name, most) = each(("B2", 99), ("C2", 999), ("C6", 100))
  expect sheet.permits(set(name, 0)) and sheet.permits(set(name, most))
  expect not sheet.permits(set(name, -1)) and not sheet.permits(set(name, most + 1))
  expect not sheet.permits(set(each("A2", "B5", "D2"), 1))
}
