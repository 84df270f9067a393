// Cell addresses, the numbers in a sheet's cells, and the formulas that read them.
import json { Json }

pub const max_columns = 7
pub const max_rows = 11

pub type Column = Int where 0 <= it < max_columns  // Column A is 0.
pub type Row = Int where 1 <= it <= max_rows

pub data Address { column: Column, row: Row }

pub Address is Json

pub fn column_name(column: Column) -> Text { "{Char(u8(Int('A') + column))}" }

pub Address is Shown {
  fn text(self) -> Text { "{column_name(@column)}{@row}" }
}

// Reads an address that's written in the program, such as "B2".
pub fn address(name: Str) -> Address {
  row = name[1..].to_int() else panic("{name} has no row")
  Address { column: Int(name[0]) - Int('A'), row }
}

// The cells of a rectangle, row by row.
pub fn cells_between(first: Address, last: Address) -> List<Address> {
  var cells = List<Address>()
  for row in first.row..=last.row {
    for column in first.column..=last.column { cells.push(Address { column, row }) }
  }

  cells
}

// The number in each cell that has one. Money is in whole dollars.
pub type Numbers { cells: [Int?; max_columns * max_rows] = [none; max_columns * max_rows] }

pub fn Numbers.new() -> Numbers { Numbers {} }

fn position(at: Address) -> Int { (at.row - 1) * max_columns + at.column }

pub fn Numbers.get(self, at: Address) -> Int? { @cells[position(at)] }

// Unlike a real spreadsheet, this doesn't read a blank as 0, since that would hide a mistake in
// the game's own sheets.
pub fn Numbers.number(self, at: Address) -> Int { @get(at) else panic("{at} has no number") }

pub fn Numbers.set(edit self, at: Address, number: Int) { @cells[position(at)] = number }

pub type Formula =
  | constant(Int)
  | cell(Address)
  | sum(first: Address, last: Address)
  | plus(Formula, Formula)
  | minus(Formula, Formula)
  | times(Formula, Formula)
  | percent(amount: Formula, rate: Formula)

pub fn Formula.value(self, numbers: Numbers) -> Int {
  match self {
    :constant(number) => number
    :cell(at) => numbers.number(at)
    :sum(first, last) => cells_between(first, last).sum(at => numbers.number(at))
    :plus(left, right) => left.value(numbers) + right.value(numbers)
    :minus(left, right) => left.value(numbers) - right.value(numbers)
    :times(left, right) => left.value(numbers) * right.value(numbers)
    :percent(amount, rate) => round_hundredths(amount.value(numbers) * rate.value(numbers))
  }
}

// Halves round away from zero, as they do in a spreadsheet's ROUND.
fn round_hundredths(hundredths: Int) -> Int { (hundredths + 50 * hundredths.sign()) / 100 }

// The formula as it would be typed into a spreadsheet.
pub fn Formula.written(self) -> Text { "={@expression()}" }

fn Formula.expression(self) -> Text {
  match self {
    :constant(number) => "{number}"
    :cell(at) => "{at}"
    :sum(first, last) => "SUM({first}:{last})"
    :plus(left, right) => "{left.expression()}+{right.operand()}"
    :minus(left, right) => "{left.expression()}-{right.operand()}"
    :times(left, right) => "{left.operand()}*{right.operand()}"
    :percent(amount, :constant(rate)) => "ROUND({amount.operand()}*{rate}%)"
    // A rate's cell has its own % sign.
    :percent(amount, rate) => "ROUND({amount.operand()}*{rate.operand()})"
  }
}

fn Formula.operand(self) -> Text {
  if self is :plus(_, _) | :minus(_, _) { "({@expression()})" } else { @expression() }
}
