// Each sheet is checked against its arithmetic, written out here from its labels.
import ./formula { Numbers }
import ./sheet { Edit, edited }

// The sheet's numbers after each input has been set at random, anywhere in its range.
fn scrambled(sheet: Sheet, edit rng: random.Rng) -> Numbers {
  var inputs = sheet.opening
  for input in sheet.inputs {
    inputs = edited(inputs, Edit { at: input.at, number: rng.between(0, input.unit.most) })
  }

  sheet.calculate(inputs, none)
}

fn Numbers.at(self, name: Str) -> Int { @number(address(name)) }

fn expect_well_formed(sheet: Sheet) {
  cells = sheet.labels.map(label => label.at)
    + sheet.inputs.map(input => input.at)
    + sheet.totals.map(total => total.at)

  expect Set.of(cells).size == cells.size
  for input in sheet.inputs {
    expect sheet.permits(Edit { at: input.at, number: sheet.opening.number(input.at) })
  }
}

test "an order form adds up" (seed: u32) {
  var rng = random.new(seed)
  sheet = order_form(edit rng)
  expect_well_formed(sheet)

  shown = scrambled(sheet, edit rng)
  var subtotal = 0
  for row in 2..=6 {
    expect shown.at("D{row}") == shown.at("B{row}") * shown.at("C{row}")
    subtotal += shown.at("D{row}")
  }

  discount = (subtotal * shown.at("C8") + 50) / 100
  net = subtotal - discount
  tax = (net * shown.at("C10") + 50) / 100
  expect [7, 8, 9, 10, 11].map(row => shown.at("D{row}"))
    == [subtotal, discount, net, tax, net + tax]
}
