// Makes up correct sheets. Their zeros and repeated numbers look innocent, and are put there to
// give faults somewhere to hide.
import random
import ./formula { Address, Formula, address }
import ./sheet { Sheet }

// A business or a household, and what it might spend money on.
data Theme { owner: Text, items: List<Text> }

fn theme(owner: Str, items: Str) -> Theme {
  Theme { owner, items: items.split(',').map(item => "{item}") }
}

const shops: List<Theme> = [
  theme("Quill & Co.", "Pens,Notebooks,Ink,Staples,Folders,Tape,Envelopes,Markers"),
  theme("Harbor Café", "Coffee,Oat milk,Sugar,Napkins,Green tea,Cocoa,Honey,Paper cups"),
  theme("Thistle Gardens", "Seeds,Compost,Gloves,Twine,Clay pots,Bulbs,Trowels,Stakes"),
  theme("Spokes Bike Shop", "Inner tubes,Bells,Chain oil,Brake pads,Grips,Patches,Cables"),
  theme("Noah's Pet Supply", "Birdseed,Chew toys,Catnip,Hay,Collars,Fish food,Brushes"),
]

fn cell(name: Str) -> Formula { :cell(address(name)) }

fn pick<T: Copy>(edit rng: random.Rng, choices: [T]) -> T {
  rng.choice(choices) else panic("there's nothing to choose from")
}

// Returns `count` different multiples of `step`, from `low` to `high`.
fn different_numbers(
  edit rng: random.Rng,
  count: Size,
  low: Int,
  high: Int,
  step: Int = 1,
) -> List<Int> {
  rng.sample(List.filled_by((high - low) / step + 1, i => low + i * step), count)
}

fn repeat_one(edit rng: random.Rng, edit numbers: [Int]) {
  pair = different_numbers(edit rng, 2, 0, numbers.size - 1)
  numbers[pair[0]] = numbers[pair[1]]
}

// The first or the last of `count` positions, where a short range could miss a zero.
fn either_end(edit rng: random.Rng, count: Size) -> Int { pick(edit rng, [0, count - 1]) }

// Starts a sheet with its headings in row 1, and its rows' names down column A.
fn with_labels(title: Str, headings: [Str], rows: [Text]) -> Sheet {
  var sheet = Sheet.new(title)
  for column, heading in headings { sheet.add_label(Address { column, row: 1 }, heading) }
  for i, name in rows { sheet.add_label(Address { column: 0, row: i + 2 }, name) }
  sheet
}

pub fn order_form(edit rng: random.Rng) -> Sheet {
  shop = pick(edit rng, shops)
  items = rng.sample(shop.items, 5)
  var sheet = with_labels(
    "Order form: {shop.owner}",
    ["Item", "Qty", "Price", "Amount"],
    items + ["Subtotal", "Discount", "Net", "Tax", "Total"],
  )

  var quantities = different_numbers(edit rng, items.size, 1, 12)
  var prices = different_numbers(edit rng, items.size, 2, 15)
  repeat_one(edit rng, edit quantities)
  repeat_one(edit rng, edit prices)
  quantities[either_end(edit rng, items.size)] = 0
  for i, item in items {
    row = i + 2
    sheet.add_input(address("B{row}"), "{item}, qty", :count, quantities[i])
    sheet.add_input(address("C{row}"), "{item}, price", :dollars, prices[i])
    amount = Formula.times(cell("B{row}"), cell("C{row}"))
    sheet.add_total(address("D{row}"), "{item}, amount", "this row's qty × price", amount)
  }

  discount_rate = pick(edit rng, [0, 0, 10, 20])
  tax_rate = pick(edit rng, [5, 10, 20])
  sheet.add_input(address("C8"), "Discount rate", :percent, discount_rate, is_setting: true)
  sheet.add_input(address("C10"), "Tax rate", :percent, tax_rate, is_setting: true)

  amounts = Formula.sum(address("D2"), address("D6"))
  discount = Formula.percent(cell("D7"), cell("C8"))
  tax = Formula.percent(cell("D9"), cell("C10"))
  sheet.add_total(address("D7"), "Subtotal", "the sum of the amounts", amounts)
  sheet.add_total(address("D8"), "Discount", "subtotal × discount rate, rounded", discount)
  sheet.add_total(address("D9"), "Net", "subtotal − discount", :minus(cell("D7"), cell("D8")))
  sheet.add_total(address("D10"), "Tax", "net × tax rate, rounded", tax)
  sheet.add_total(address("D11"), "Total", "net + tax", :plus(cell("D9"), cell("D10")))
  sheet
}
