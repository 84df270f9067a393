// Makes up correct sheets. Their zeros and repeated numbers look innocent, and are put there to
// give faults somewhere to hide.
import random
import ./formula { Address, Formula, address }
import ./sheet { Sheet }

// A business or a household, and what it might spend money on.
data Theme { owner: Text, items: List<Text> }

fn theme(owner: Str, items: Str) -> Theme {
  Theme { owner, items: items.split(',').map(item => "{item}") }
}

const shops: List<Theme> = [
  theme("Quill & Co.", "Pens,Notebooks,Ink,Staples,Folders,Tape,Envelopes,Markers"),
  theme("Harbor Café", "Coffee,Oat milk,Sugar,Napkins,Green tea,Cocoa,Honey,Paper cups"),
  theme("Thistle Gardens", "Seeds,Compost,Gloves,Twine,Clay pots,Bulbs,Trowels,Stakes"),
  theme("Spokes Bike Shop", "Inner tubes,Bells,Chain oil,Brake pads,Grips,Patches,Cables"),
  theme("Noah's Pet Supply", "Birdseed,Chew toys,Catnip,Hay,Collars,Fish food,Brushes"),
]

fn cell(name: Str) -> Formula { :cell(address(name)) }

fn pick<T: Copy>(edit rng: random.Rng, choices: [T]) -> T {
  rng.choice(choices) else panic("there's nothing to choose from")
}

// Returns `count` different multiples of `step`, from `low` to `high`.
fn different_numbers(
  edit rng: random.Rng,
  count: Size,
  low: Int,
  high: Int,
  step: Int = 1,
) -> List<Int> {
  rng.sample(List.filled_by((high - low) / step + 1, i => low + i * step), count)
}

fn repeat_one(edit rng: random.Rng, edit numbers: [Int]) {
  pair = different_numbers(edit rng, 2, 0, numbers.size - 1)
  numbers[pair[0]] = numbers[pair[1]]
}

// The first or the last of `count` positions, where a short range could miss a zero.
fn either_end(edit rng: random.Rng, count: Size) -> Int { pick(edit rng, [0, count - 1]) }

// Starts a sheet with its headings in row 1, and its rows' names down column A.
fn with_labels(title: Str, headings: [Str], rows: [Text]) -> Sheet {
  var sheet = Sheet.new(title)
  for column, heading in headings { sheet.add_label(Address { column, row: 1 }, heading) }
  for i, name in rows { sheet.add_label(Address { column: 0, row: i + 2 }, name) }
  sheet
}

fn order_form(edit rng: random.Rng) -> Sheet {
  shop = pick(edit rng, shops)
  items = rng.sample(shop.items, 5)
  var sheet = with_labels(
    "Order form: {shop.owner}",
    ["Item", "Qty", "Price", "Amount"],
    items + ["Subtotal", "Discount", "Net", "Tax", "Total"],
  )

  var quantities = different_numbers(edit rng, items.size, 1, 12)
  var prices = different_numbers(edit rng, items.size, 2, 15)
  repeat_one(edit rng, edit quantities)
  repeat_one(edit rng, edit prices)
  quantities[either_end(edit rng, items.size)] = 0
  for i, item in items {
    row = i + 2
    sheet.add_input(address("B{row}"), "{item}, qty", :count, quantities[i])
    sheet.add_input(address("C{row}"), "{item}, price", :dollars, prices[i])
    amount = Formula.times(cell("B{row}"), cell("C{row}"))
    sheet.add_total(address("D{row}"), "{item}, amount", "this row's qty × price", amount)
  }

  discount_rate = pick(edit rng, [0, 0, 10, 20])
  tax_rate = pick(edit rng, [5, 10, 20])
  sheet.add_input(address("C8"), "Discount rate", :percent, discount_rate, is_setting: true)
  sheet.add_input(address("C10"), "Tax rate", :percent, tax_rate, is_setting: true)

  amounts = Formula.sum(address("D2"), address("D6"))
  discount = Formula.percent(cell("D7"), cell("C8"))
  tax = Formula.percent(cell("D9"), cell("C10"))
  sheet.add_total(address("D7"), "Subtotal", "the sum of the amounts", amounts)
  sheet.add_total(address("D8"), "Discount", "subtotal × discount rate, rounded", discount)
  sheet.add_total(address("D9"), "Net", "subtotal − discount", :minus(cell("D7"), cell("D8")))
  sheet.add_total(address("D10"), "Tax", "net × tax rate, rounded", tax)
  sheet.add_total(address("D11"), "Total", "net + tax", :plus(cell("D9"), cell("D10")))
  sheet
}

const spenders: List<Theme> = [
  theme("Flat 3B", "Groceries,Heating,Transit,Repairs,Takeout,Laundry,Cinema"),
  theme("Chess Club", "Room hire,Trophies,Snacks,Travel,Printing,Coaching"),
  theme("Radio Lowtide", "Records,Cables,Coffee,Posters,Repairs,Postage"),
  theme("Otter Rescue", "Fish,Bedding,Vet bills,Fuel,Towels,Leaflets"),
]

const quarters: List<List<Text>> = [
  ["Jan", "Feb", "Mar"],
  ["Apr", "May", "Jun"],
  ["Jul", "Aug", "Sep"],
  ["Oct", "Nov", "Dec"],
]

// Spending by row and month. Two rows skip a month, and the other two come to the same total.
fn monthly_spending(edit rng: random.Rng) -> List<List<Int>> {
  var rows = List.filled_by(3, _ => different_numbers(edit rng, 3, 20, 200, step: 10))
  for row in 0..2 { rows[row][either_end(edit rng, 3)] = 0 }

  var twin = copy rows[2]
  twin[0] += 10
  twin[1] -= 10
  rng.shuffle(edit twin)
  rows.push(twin)
  rng.shuffle(edit rows)
  rows
}

fn quarterly_budget(edit rng: random.Rng) -> Sheet {
  spender = pick(edit rng, spenders)
  months = pick(edit rng, quarters)
  spending = monthly_spending(edit rng)
  items = rng.sample(spender.items, spending.size)
  var sheet = with_labels(
    "Quarterly budget: {spender.owner}",
    ["Category", months[0], months[1], months[2], "Spent", "Budget", "Left"],
    items + ["Total"],
  )

  for i, item in items {
    row = i + 2
    for m, month in months {
      sheet.add_input(Address { column: m + 1, row }, "{item}, {month}", :dollars, spending[i][m])
    }

    budget = spending[i].sum().round_up(50) + 50 * rng.between(1, 4)
    sheet.add_input(address("F{row}"), "{item}, budget", :dollars, budget)

    spent = Formula.sum(address("B{row}"), address("D{row}"))
    sheet.add_total(address("E{row}"), "{item}, spent", "the sum of this row's months", spent)
  }

  // These come after all of column E, since a wrong row can only read an earlier total.
  for i, item in items {
    row = i + 2
    left = Formula.minus(cell("F{row}"), cell("E{row}"))
    sheet.add_total(address("G{row}"), "{item}, left", "this row's budget − spent", left)
  }

  for i, name in months + ["spent", "budget"] {
    column = i + 1
    above = Formula.sum(Address { column, row: 2 }, Address { column, row: 5 })
    sheet.add_total(Address { column, row: 6 }, "Total, {name}", "the sum of this column", above)
  }

  left = Formula.minus(cell("F6"), cell("E6"))
  sheet.add_total(address("G6"), "Total, left", "total budget − total spent", left)
  sheet
}

const events: List<Theme> = [
  theme("Harvest Dance", "Barn,Supper,Fiddlers,Cider,Lanterns,Cleaning"),
  theme("Murder Mystery Night", "Manor,Dinner,Actors,Costumes,Clue cards,Coach"),
  theme("Stargazing Trip", "Minibus,Cocoa,Telescopes,Campsite,Guide,Blankets"),
  theme("Robot Fair", "Hall,Lunch,Badges,Batteries,Prizes,Tables"),
]

fn event_budget(edit rng: random.Rng) -> Sheet {
  event = pick(edit rng, events)
  items = rng.sample(event.items, 4)
  var sheet = with_labels(
    "Event budget: {event.owner}",
    ["Item", "Flat fee", "Per guest", "Amount"],
    items + ["Total cost", "Guests", "Tickets", "Sponsor", "Balance"],
  )

  var fees = different_numbers(edit rng, items.size, 20, 200, step: 10)
  var rates = different_numbers(edit rng, items.size, 1, 9)
  rates[rng.below(items.size)] = 0
  repeat_one(edit rng, edit fees)
  if rng.chance(0.5) { repeat_one(edit rng, edit rates) }
  if rng.chance(0.5) {
    unused = either_end(edit rng, items.size)
    (fees[unused], rates[unused]) = (0, 0)
  }

  for i, item in items {
    row = i + 2
    sheet.add_input(address("B{row}"), "{item}, flat fee", :dollars, fees[i])
    sheet.add_input(address("C{row}"), "{item}, per guest", :dollars, rates[i])
    cost = Formula.plus(cell("B{row}"), :times(cell("C{row}"), cell("B7")))
    sheet.add_total(address("D{row}"), "{item}, cost", "flat fee + per guest × guests", cost)
  }

  sheet.add_input(address("B7"), "Guests", :count, 10 * rng.between(2, 6), is_setting: true)
  sheet.add_input(address("C8"), "Ticket price", :dollars, 5 * rng.between(4, 7))
  sheet.add_input(address("D9"), "Sponsor's gift", :dollars, pick(edit rng, [0, 100, 250]))

  costs = Formula.sum(address("D2"), address("D5"))
  sales = Formula.times(cell("C8"), cell("B7"))
  balance = Formula.minus(:plus(cell("D8"), cell("D9")), cell("D6"))
  sheet.add_total(address("D6"), "Total cost", "the sum of the costs", costs)
  sheet.add_total(address("D8"), "Ticket sales", "ticket price × guests", sales)
  sheet.add_total(address("D10"), "Balance", "ticket sales + sponsor − total cost", balance)
  sheet
}

pub table Form     | title: Str {
  order_form       | "order form"
  quarterly_budget | "quarterly budget"
  event_budget     | "event budget"
}

pub fn Form.generate(self, edit rng: random.Rng) -> Sheet {
  match self {
    :order_form => order_form(edit rng)
    :quarterly_budget => quarterly_budget(edit rng)
    :event_budget => event_budget(edit rng)
  }
}
