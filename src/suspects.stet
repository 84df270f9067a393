// The faults that could be hiding in a sheet.
import ./formula { Address, Formula, Numbers, cells_between }
import ./sheet { Edit, Mistake, Sheet, Total, Unit, edited }

pub table Fault   | title: Str        | explanation: Str {
  pasted_constant | "pasted constant" | "a fixed number replaces the formula, or a setting in it"
  short_range     | "short range"     | "a sum leaves out its first or last cell"
  wrong_row       | "wrong row"       | "it reads another row that began with the same number"
  wrong_sign      | "wrong sign"      | "it adds where it should subtract, or the reverse"
}

// What the player has to name. Two suspects can have the same answer.
pub data Answer { at: Address, fault: Fault }

pub data Suspect {
  fault: Fault,
  mistake: Mistake,
  giveaway: Edit,  // An edit to the opening sheet that exposes the mistake.
}

pub fn Suspect.answer(self) -> Answer { Answer { at: @mistake.at, fault: @fault } }

// Every slip in a formula that leaves the opening sheet looking right, but that one edit exposes.
pub fn lineup(sheet: Sheet) -> List<Suspect> {
  claim every suspect in result { looks_right(sheet, suspect.mistake) }
  claim every suspect in result { exposes(sheet, suspect.giveaway, suspect.mistake) }

  trials = first_edits(sheet)
  var suspects = List<Suspect>()
  for total in sheet.totals {
    for slip in slips_in_total(sheet, total) {
      mistake = Mistake { at: total.at, formula: slip.formula }
      if not looks_right(sheet, mistake) { continue }
      giveaway = trials.first_where(change => exposes(sheet, change, mistake)) else continue
      suspects.push(Suspect { fault: slip.fault, mistake, giveaway })
    }
  }

  suspects
}

pub fn looks_right(sheet: Sheet, mistake: Mistake) -> Bool {
  sheet.calculate(sheet.opening, mistake) == sheet.calculate(sheet.opening, none)
}

// Whether the player may make this edit to the opening sheet, and would then see a wrong total.
pub fn exposes(sheet: Sheet, change: Edit, mistake: Mistake) -> Bool {
  inputs = edited(sheet.opening, change)
  wrong = sheet.calculate(inputs, mistake)
  right = sheet.calculate(inputs, none)
  sheet.permits(change) and sheet.totals.any(total => wrong.get(total.at) != right.get(total.at))
}

// Each input has two trials, since one number might hide a mistake by coincidence or by rounding.
table trial_increases(unit: Unit) -> [Int; 2] {
  :count   => [5, 12]
  :dollars => [10, 25]
  :percent => [10, 25]
}

// The edits that the game tries when it studies a sheet. The player may make many others.
pub fn trial_edits(sheet: Sheet) -> List<Edit> {
  trials = sheet.inputs.flat_map(input => {
    opening = sheet.opening.number(input.at)
    trial_increases(input.unit).map(increase => Edit { at: input.at, number: opening + increase })
  })

  trials.filter(change => sheet.permits(change))
}

// These stand in for every edit that the player could open with. Rounding can hide a slip from a
// small edit, so the ends of each input's range are tried too. Trying every number would be far
// slower. lineup.tests and model.tests do that, and find no more.
pub fn first_edits(sheet: Sheet) -> List<Edit> {
  trial_edits(sheet) + sheet.inputs.flat_map(input => {
    [input.unit.most, 0].map(number => Edit { at: input.at, number })
  })
}

// A formula with one thing wrong in it.
data Slip { fault: Fault, formula: Formula }

// What a slip in one total has to work with.
data Scene {
  sheet: read Sheet,
  shown: Numbers,  // The opening sheet's numbers.
  // The inputs and the earlier totals. A later one hasn't been worked out yet, so a form has to
  // add a total before those that could read it by mistake. lineup.tests checks that it does.
  readable: List<Address>,
}

fn slips_in_total(sheet: Sheet, total: Total) -> List<Slip> {
  var readable = sheet.inputs.map(input => input.at)
  for earlier in sheet.totals {
    if earlier.at == total.at { break }
    readable.push(earlier.at)
  }

  scene = Scene { sheet, shown: sheet.calculate(sheet.opening, none), readable }
  [scene.pasted(total.at)] + scene.slips(total.formula)
}

fn Scene.slips(self, formula: Formula) -> List<Slip> {
  match formula {
    :constant(_) => []
    :cell(at) => @reference_slips(at)
    :sum(first, last) => short_ranges(first, last) + @ranges_on_wrong_rows(first, last)
    :plus(left, right) => [Slip { fault: :wrong_sign, formula: :minus(left, right) }]
      + @operand_slips(left, right, (a, b) => :plus(a, b))
    :minus(left, right) => [Slip { fault: :wrong_sign, formula: :plus(left, right) }]
      + @operand_slips(left, right, (a, b) => :minus(a, b))
    :times(left, right) => @operand_slips(left, right, (a, b) => :times(a, b))
    :percent(amount, rate) => @operand_slips(amount, rate, (a, b) => :percent(a, b))
  }
}

fn Scene.operand_slips(
  self,
  left: Formula,
  right: Formula,
  combine: fn(Formula, Formula) -> Formula,
) -> List<Slip> {
  @slips(left).map(slip => Slip { ..slip, formula: combine(slip.formula, right) })
    + @slips(right).map(slip => Slip { ..slip, formula: combine(left, slip.formula) })
}

fn Scene.pasted(self, at: Address) -> Slip {
  Slip { fault: :pasted_constant, formula: :constant(@shown.number(at)) }
}

fn Scene.reference_slips(self, at: Address) -> List<Slip> {
  twins = @readable.filter(other => {
    @can_be_taken_for(other, at) and @shown.get(other) == @shown.get(at)
  })

  var slips = twins.map(twin => Slip { fault: :wrong_row, formula: :cell(twin) })
  if @sheet.input_at(at) is some(input) and input.is_setting { slips.push(@pasted(at)) }
  slips
}

// To a formula, $20 and 20 guests are the same number, but 20% is 0.2.
fn Scene.can_be_taken_for(self, other: Address, at: Address) -> Bool {
  other.column == at.column
    and other.row != at.row
    and @readable.has(other)
    and (@sheet.unit_at(other) == :percent) == (@sheet.unit_at(at) == :percent)
}

fn short_ranges(first: Address, last: Address) -> List<Slip> {
  cells = cells_between(first, last)
  [_, second, ..] = cells else return []
  [
    Slip { fault: :short_range, formula: :sum(first, cells[cells.size - 2]) },
    Slip { fault: :short_range, formula: :sum(second, last) },
  ]
}

// A sum along one row may add up the same columns of another.
fn Scene.ranges_on_wrong_rows(self, first: Address, last: Address) -> List<Slip> {
  if first.row != last.row { return [] }
  starts = @readable.filter(
    start => start.column == first.column and {
      cells_between(first, last).all(at => @can_be_taken_for(Address { ..at, row: start.row }, at))
    }
  )

  starts.map(start => {
    Slip { fault: :wrong_row, formula: :sum(start, Address { ..last, row: start.row }) }
  })
}
