// A plain spreadsheet, which knows only the formulas' text as the review reveals it. It shares no
// arithmetic with the game.
import ./sheet { Edit, Mistake, Sheet }

// What's typed in each cell, such as "4", "10%" or "=B2*C2", by the cell's name.
pub data Workbook { cells: Map<Text, Text> }

// The sheet as its author meant it, before any edit.
pub fn Workbook.new(sheet: Sheet) -> Workbook {
  var book = Workbook { cells: Map() }
  for input in sheet.inputs {
    book.enter(sheet, Edit { at: input.at, number: sheet.opening.number(input.at) })
  }

  for total in sheet.totals { book.cells["{total.at}"] = total.formula.written() }
  book
}

fn Workbook.enter(edit self, sheet: Sheet, change: Edit) {
  sign = if sheet.unit_at(change.at) == :percent { "%" } else { "" }
  @cells["{change.at}"] = "{change.number}{sign}"
}

// The number that the cell shows, which is 10 for 10%.
pub fn Workbook.value(self, name: Str) -> Int {
  exact = @hundredths(name)
  if @cells[name].ends_with("%") { exact } else { divided_by_100(exact) }
}

fn divided_by_100(exact: Int) -> Int {
  if exact % 100 != 0 { panic("{exact} leaves a remainder") }
  exact / 100
}

// What a number, a cell's name or a formula comes to. As in any spreadsheet, % divides by 100.
pub fn Workbook.hundredths(self, content: Str) -> Int {
  text = content.trim_prefix("=")
  if text.to_int() is some(number) { return number * 100 }
  if text.starts_with("SUM(") { return cells_in(text).sum(name => @hundredths(name)) }
  if text.strip_prefix("ROUND(") is some(inner) {
    exact = F64(@hundredths(inner.trim_suffix(")"))) / 100.0
    return 100 * (exact.round().to_int() else panic("{text} is too large"))
  }

  // The last + or - is worked out last. Straight after another sign, a minus is part of a number.
  for at in reverse 1..text.size {
    if text[at] == '+' { return @hundredths(text[..at]) + @hundredths(text[at + 1..]) }
    if text[at] == '-' and text[at - 1].is_digit() {
      return @hundredths(text[..at]) - @hundredths(text[at + 1..])
    }
  }

  if text.cut('*') is (left, some(right)) {
    divided_by_100(@hundredths(left) * @hundredths(right))
  } else if text.strip_suffix("%") is some(number) {
    divided_by_100(@hundredths(number))
  } else {
    @hundredths(@cells.get(text) else panic("{text} is blank"))
  }
}

// Whether working out this formula would read the cell, directly or through others.
pub fn Workbook.reads(self, formula: Str, name: Str) -> Bool {
  cells_in(formula).any(other => other == name or @reads(@cells[other], name))
}

// The cells that a formula names, with a range spelled out.
pub fn cells_in(formula: Str) -> List<Text> {
  words = formula.split_in(punctuation).map(word => "{word}")
  names = words.filter(word => word.size >= 2 and word[0].is_letter() and word[1].is_digit())
  if not formula.contains(":") { return names }

  var cells = List<Text>()
  for row in row_of(names[0])..=row_of(names[1]) {
    for column in names[0][0]..=names[1][0] { cells.push("{Char(column)}{row}") }
  }

  cells
}

const punctuation = ascii_set("=+-*():%")

pub fn row_of(name: Str) -> Int { name[1..].to_int() else panic("{name} isn't a cell") }

// The sheet after these edits, with this formula typed over the right one.
pub fn workbook_after(sheet: Sheet, mistake: read Mistake?, edits: [Edit]) -> Workbook {
  var book = Workbook.new(sheet)
  if mistake is some(wrong) { book.cells["{wrong.at}"] = wrong.formula.written() }
  for change in edits { book.enter(sheet, change) }
  book
}

pub fn totals(sheet: Sheet, mistake: read Mistake?, edits: [Edit]) -> List<Int> {
  book = workbook_after(sheet, mistake, edits)
  sheet.totals.map(total => book.value("{total.at}"))
}
