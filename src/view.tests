// A Session runs the view with no terminal.
import extra/tui { Frame }
import ./desk { Desk }
import ./helpers { small_puzzle }
import ./puzzle { CaseNumber }
import ./round { Round }

fn frame_after(edit app: App, keys: Str, size: (Int, Int) = (80, 24)) -> Frame {
  var session = ui.Session.new(size)
  session.send_keys(keys, uses_alt: false)
  session.render((edit provider) => with ui.View = edit provider { show(edit app) })
}

// The small order, whose subtotal stops short of row 4 unless another culprit is given.
fn small_game(culprit: Str = "D5 =SUM(D2:D3)") -> App {
  App { case_number: 1, desk: Desk.new(Round.new(small_puzzle(culprit))) }
}

// The lines of the small game's screen after these keys, with single spaces between their words.
fn lines_after(keys: Str) -> List<Text> {
  var app = small_game()
  frame_after(edit app, keys).text().lines().map(line => line.words().list().join(" "))
}

test "the sheet is drawn with its numbers" {
  expect lines_after("")[..10] == [
    "Find the Bad Formula Case 1 · Small order",
    "B2 Pens, qty an input, from 0 to 99",
    "A B C D",
    "1 Item Qty Price Amount",
    "2 Pens 4 $10 $40",
    "3 Ink 4 $15 $60",
    "4 Tape 0 $3 $0",
    "5 Subtotal $100",
    "6 Discount 0% $0",
    "7 Total $100",
  ]
}

test "a total says what it should be, and hides its formula" {
  expect lines_after("\x1b[C\x1b[C\x1b[B")[1] == "D3 Ink, amount should be qty × price"
  expect not lines_after("lljjj").any(line => line.contains("SUM"))
}

test "the cursor stops at the edges of the numbers" {
  expect lines_after("hhkk")[1].starts_with("B2 ")
  expect lines_after("llllllllljjjjjjjjjjjj")[1].starts_with("D7 ")
}

test "any screen size can be drawn" (number: CaseNumber, columns: u8, rows: u8) {
  var app = App.new(number)
  expect frame_after(edit app, "", (columns, rows)).columns == columns
}
