// A spreadsheet as its author meant it: labels, inputs that the player may edit, and totals.
import ./formula { Address, Formula, Numbers }

// What a number measures. An input may be set to any whole number from 0 to `most`.
pub table Unit | most: Int | prefix: Str | suffix: Str {
  count        | 99        | ""          | ""
  dollars      | 999       | "$"         | ""
  percent      | 100       | ""          | "%"
}

pub fn Unit.format(self, number: Int) -> Text {
  sign = if number < 0 { "-" } else { "" }
  "{sign}{@prefix}{number.abs().with_commas()}{@suffix}"
}

// Reads a whole number, with or without the unit's sign.
pub fn Unit.parse(self, text: Str) -> Int? {
  text.trim().trim_prefix(@prefix).trim_suffix(@suffix).to_int()
}

pub fn Unit.range(self) -> Text { "{@format(0)} to {@format(@most)}" }

pub data Label { at: Address, text: Text }

pub data Input {
  at: Address,
  name: Text,
  unit: Unit,
  is_setting: Bool,  // It applies to the whole sheet, as a tax rate does, and not to one line.
}

// A cell with a formula. It's always an amount of money.
pub data Total {
  at: Address,
  name: Text,
  meaning: Text,  // What the formula is meant to do, in words.
  formula: Formula,
}

// Sets the input at `at` to a new number.
pub data Edit { at: Address, number: Int }

// A wrong formula that stands in for the one at `at`.
pub data Mistake { at: Address, formula: Formula }

pub data Sheet {
  title: Text,
  labels: List<Label>,
  inputs: List<Input>,
  totals: List<Total>,  // A total reads only inputs and the totals before it.
  opening: Numbers,     // The inputs' numbers before any edit.
}

pub fn Sheet.input_at(self, at: Address) -> Input? { @inputs.first_where(input => input.at == at) }

pub fn Sheet.total_at(self, at: Address) -> Total? { @totals.first_where(total => total.at == at) }

// The sheet's bottom right cell. Every column has a heading, and every row has a name.
pub fn Sheet.corner(self) -> Address {
  var corner = Address { column: 0, row: 1 }
  for label in @labels {
    corner.column = max(corner.column, label.at.column)
    corner.row = max(corner.row, label.at.row)
  }

  corner
}

// The unit of the number at `at`, or none if the cell has no number.
pub fn Sheet.unit_at(self, at: Address) -> Unit? {
  if @total_at(at) is not none { :dollars } else { @input_at(at)?.unit }
}

pub fn Sheet.permits(self, change: Edit) -> Bool {
  @input_at(change.at) is some(input) and 0 <= change.number <= input.unit.most
}

pub fn edited(inputs: Numbers, change: Edit) -> Numbers {
  claim every at: Address {
    result.get(at) == if at == change.at { change.number } else { inputs.get(at) }
  }

  claim if inputs.get(change.at) == change.number { result == inputs }

  var numbers = inputs
  numbers.set(change.at, change.number)
  numbers
}

// Every number that the sheet shows for these inputs, with or without a mistake in it.
pub fn Sheet.calculate(self, inputs: Numbers, mistake: read Mistake?) -> Numbers {
  // Only the totals are worked out. Every other cell shows what was put in it.
  claim every at: Address {
    if not @totals.any(total => total.at == at) { result.get(at) == inputs.get(at) }
  }

  var numbers = inputs
  for total in @totals {
    number = if mistake is some(wrong) and wrong.at == total.at {
      wrong.formula.value(numbers)
    } else {
      total.formula.value(numbers)
    }

    numbers.set(total.at, number)
  }

  numbers
}

// The totals whose numbers differ between two calculations, in the order that they're worked out.
pub fn Sheet.differences(self, one: Numbers, other: Numbers) -> List<Address> {
  @totals.map(total => total.at).filter(at => one.get(at) != other.get(at))
}

// Whether two sheets are the same in all but their formulas.
pub spec fn Sheet.looks_like(self, other: Sheet) -> Bool {
  @title == other.title
    and @labels == other.labels
    and @inputs == other.inputs
    and @opening == other.opening
    and @totals.size == other.totals.size
    and every i, total in @totals {
      twin = other.totals[i]
      total.at == twin.at and total.name == twin.name and total.meaning == twin.meaning
    }
}

// Puts a sheet together one cell at a time.
pub fn Sheet.new(title: Str) -> Sheet {
  Sheet { title, labels: [], inputs: [], totals: [], opening: Numbers.new() }
}

pub fn Sheet.add_label(edit self, at: Address, text: Str) { @labels.push(Label { at, text }) }

pub fn Sheet.add_input(
  edit self,
  at: Address,
  name: Str,
  unit: Unit,
  number: Int,
  is_setting: Bool = false,
) {
  @inputs.push(Input { at, name, unit, is_setting })
  @opening.set(at, number)
}

pub fn Sheet.add_total(edit self, at: Address, name: Str, meaning: Str, take formula: Formula) {
  @totals.push(Total { at, name, meaning, formula })
}
