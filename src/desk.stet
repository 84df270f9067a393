// Where the player works on a round: the cursor, and whatever they're in the middle of doing.
import ./formula { Address }
import ./round { Round }

pub type Desk { pub readonly round: Round, pub readonly cursor: Address }

// The cursor stays out of the headings and the rows' names.
const home = Address { column: 1, row: 2 }

pub fn Desk.new(take round: Round) -> Desk { Desk { round, cursor: home } }

pub table Direction | columns: Int | rows: Int {
  left              | -1           | 0
  right             | 1            | 0
  up                | 0            | -1
  down              | 0            | 1
}

pub fn Desk.move(edit self, direction: Direction) {
  corner = @round.puzzle.sheet.corner()
  @cursor = Address {
    column: (@cursor.column + direction.columns).clamp(home.column, corner.column),
    row: (@cursor.row + direction.rows).clamp(home.row, corner.row),
  }
}
