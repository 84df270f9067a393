// Each sheet is checked against its arithmetic, written out here from its labels.
import ./formula { Numbers }
import ./sheet { Edit, edited }

// The sheet's numbers after each input has been set at random, anywhere in its range.
fn scrambled(sheet: Sheet, edit rng: random.Rng) -> Numbers {
  var inputs = sheet.opening
  for input in sheet.inputs {
    inputs = edited(inputs, Edit { at: input.at, number: rng.between(0, input.unit.most) })
  }

  sheet.calculate(inputs, none)
}

fn Numbers.at(self, name: Str) -> Int { @number(address(name)) }

test "no two cells overlap, and each input opens within its range" (form: Form, seed: u32) {
  var rng = random.new(seed)
  sheet = form.generate(edit rng)
  cells = sheet.labels.map(label => label.at)
    + sheet.inputs.map(input => input.at)
    + sheet.totals.map(total => total.at)

  expect Set.of(cells).size == cells.size
  for input in sheet.inputs {
    expect sheet.permits(Edit { at: input.at, number: sheet.opening.number(input.at) })
  }
}

test "an order form adds up" (seed: u32) {
  var rng = random.new(seed)
  shown = scrambled(order_form(edit rng), edit rng)
  var subtotal = 0
  for row in 2..=6 {
    expect shown.at("D{row}") == shown.at("B{row}") * shown.at("C{row}")
    subtotal += shown.at("D{row}")
  }

  discount = (subtotal * shown.at("C8") + 50) / 100
  net = subtotal - discount
  tax = (net * shown.at("C10") + 50) / 100
  expect [7, 8, 9, 10, 11].map(row => shown.at("D{row}"))
    == [subtotal, discount, net, tax, net + tax]
}

test "a quarterly budget adds up" (seed: u32) {
  var rng = random.new(seed)
  shown = scrambled(quarterly_budget(edit rng), edit rng)
  for row in 2..=6 {
    expect shown.at("E{row}") == shown.at("B{row}") + shown.at("C{row}") + shown.at("D{row}")
    expect shown.at("G{row}") == shown.at("F{row}") - shown.at("E{row}")
  }

  for column in "BCDEFG".chars {
    expect shown.at("{column}6") == [2, 3, 4, 5].sum(row => shown.at("{column}{row}"))
  }
}

test "an event budget adds up" (seed: u32) {
  var rng = random.new(seed)
  shown = scrambled(event_budget(edit rng), edit rng)
  guests = shown.at("B7")
  var cost = 0
  for row in 2..=5 {
    expect shown.at("D{row}") == shown.at("B{row}") + shown.at("C{row}") * guests
    cost += shown.at("D{row}")
  }

  sales = shown.at("C8") * guests
  expect [6, 8, 10].map(row => shown.at("D{row}")) == [cost, sales, sales + shown.at("D9") - cost]
}
