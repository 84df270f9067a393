// The arrow keys, and vi's letters for them.
import extra/term_ui as ui
import extra/tui { Key }

pub table Direction | columns: Int | rows: Int {
  left              | -1           | 0
  right             | 1            | 0
  up                | 0            | -1
  down              | 0            | 1
}

table keys_for(direction: Direction) -> [Key; 2] {
  :left  => [:left, :char('h')]
  :right => [:right, :char('l')]
  :up    => [:up, :char('k')]
  :down  => [:down, :char('j')]
}

pub fn is_pressed(direction: Direction) -> Bool {
  [arrow, letter] = keys_for(direction)
  ui.is_pressed(arrow) or ui.is_pressed(letter)
}

pub fn direction_of(key: Key) -> Direction? {
  Direction.all.first_where(direction => keys_for(direction).has(key))
}
