// Draws a sheet with its column letters and row numbers.
import extra/tui { Run }
import ./formula { Address, Column, column_name }
import ./look { run }
import ./sheet { Sheet }

// `mark` is one character that hangs to the right of the text, so that the digits still line up.
pub data Cell { run: Run, mark: Str = " " }

// `draw` gives each cell that isn't a label. A column grows from `narrowest` to fit its cells.
pub fn show(sheet: Sheet, narrowest: Size, draw: fn(Address) -> Cell) {
  corner = sheet.corner()
  var rows = List<List<Cell>>()
  rows.push(List.filled_by(corner.column + 1, column => {
    Cell { run: run(column_name(Column(column)), look.muted) }
  }))

  for row in 1..=corner.row {
    rows.push(List.filled_by(corner.column + 1, column => {
      at = Address { column, row }
      label_at(sheet, at) else draw(at)
    }))
  }

  widths = List.filled_by(corner.column + 1, column => {
    lengths = rows.map(cells => cells[column].run.text.char_count())
    max(lengths.max() else 0, narrowest)
  })

  for row, cells in rows {
    number = if row == 0 { "" } else { "{row}" }
    var runs: List<Run> = [run("{number.pad_start(2)} ", look.muted)]
    for column, cell in cells {
      text = cell.run.text
      width = widths[column]
      aligned = if column == 0 { text.pad_end(width) } else { text.pad_start(width) }
      runs.push(run("{aligned}{cell.mark}", cell.run.style))
    }

    look.line(runs)
  }
}

fn label_at(sheet: Sheet, at: Address) -> Cell? {
  label = try sheet.labels.first_where(each => each.at == at)
  Cell { run: run(label.text, if at.row == 1 { look.strong } else { look.plain }) }
}
