// The screens, mostly in a game that's small enough to check by hand.
import ./helpers { small_puzzle }
import ./player { Player, keys_to, lines_of }
import ./puzzle { CaseNumber, generate }
import ./sheet { Unit }

// In the small order, this is a subtotal that stops short of row 4.
const short_subtotal = "D5 =SUM(D2:D3)"

// The screen after these keys, in a new game with that fault.
fn lines_after(keys: Str, rows: Int = 24) -> List<Text> {
  var player = Player.new(small_puzzle(short_subtotal), (80, rows))
  lines_of(player.frame_after(keys), has_scroll_bar: true)
}

test "the game opens with a briefing, which can be read again" {
  var player = Player.at_briefing(1)
  expect player.frame_after("").text().contains("one hidden formula is wrong")
  expect player.frame_after("\r").text().contains("Notebook")
  expect lines_after("5\r?").has("A good tester knows that:")
  expect lines_after("5\r?\x1b") == lines_after("5\r")
}

test "the briefing says all that a player needs in order to be sure" {
  var player = Player.at_briefing(1)
  text = player.frame_after("").text()
  expect not text.contains("…")

  // Each of these rules keeps some slips that look right off the list of suspects.
  expect text.contains(each("a setting in it", "first or last", "same number", "a single edit"))
}

test "the sheet is drawn with its numbers" {
  expect lines_after("")[..10] == [
    "Case 1 Small order Find the Bad Formula",
    "B2 Pens, qty an input, from 0 to 99",
    "A B C D",
    "1 Item Qty Price Amount",
    "2 Pens 4 $10 $40",
    "3 Ink 4 $15 $60",
    "4 Tape 0 $3 $0",
    "5 Subtotal $100",
    "6 Discount 0% $0",
    "7 Total $100",
  ]
}

test "a total says what it should be, and hides its formula" {
  expect lines_after("\x1b[C\x1b[C\x1b[B")[1] == "D3 Ink, amount should be qty × price"
  expect not lines_after("lljjj").any(line => line.contains("SUM"))
}

test "the cursor stops at the edges of the numbers" {
  expect lines_after("hhkk")[1].starts_with("B2 ")
  expect lines_after("llllllllljjjjjjjjjjjj")[1].starts_with("D7 ")
}

test "an edit marks the numbers that moved, and goes in the notebook" {
  expect lines_after("2\r")[4..12] == [
    "2 Pens 2▼ $10 $20▼",
    "3 Ink 4 $15 $60",
    "4 Tape 0 $3 $0",
    "5 Subtotal $80▼",
    "6 Discount 0% $0",
    "7 Total $80▼",
    "Notebook ○●●● 3 edits left",
    "1 B2 4 → 2 D2 -20 D5 -20 D7 -20",
  ]
}

test "the notebook keeps earlier edits, and says if nothing moved" {
  expect lines_after("ljj8\rh5\r")[11..13] == ["1 C4 $3 → $8 no total moved", "2 B4 0 → 5 D4 +40"]
}

test "the edits run out" {
  lines = lines_after("5\r6\r7\r8\r9\r")
  expect lines[1].contains("You have no edits left") and lines[4].starts_with("2 Pens 8▲")
  expect lines[10] == "Notebook ○○○○ 0 edits left. Move to the bad total, and press a."
}

// These edits leave only the short range, and then the cursor goes to its cell.
const investigate = "5\rjj1\rllj"

test "only a total can be accused, and the player can back out" {
  expect lines_after("a")[1].contains("This cell has no formula")
  expect lines_after("lla").has("What's wrong with D2?")
  expect lines_after("lla\x1b") == lines_after("ll")
}

test "a fault is chosen by its number or by the arrows" {
  keys = each("2", "\x1b[B", "jjk", "kkk")
  expect lines_after("lla{keys}").has("> 2 short range a sum leaves out its first or last cell")
}

test "an accusation gets its verdict, and counts toward the score" {
  (keys, verdict, solved) = each(
    ("{investigate}a2\r", "Case closed! Your experiments left no other answer.", 1),
    ("lljjja2\r", "Right, with some luck! Other suspects also fit what you saw.", 1),
    ("{investigate}a3\r", "Right cell, wrong fault. You accused D5 of a wrong row.", 0),
    ("{investigate}ja2\r", "The culprit got away. You accused D6 of a short range.", 0),
  )

  expect lines_after(keys)[..3] == [
    "Case 1 Small order Solved {solved} of 1",
    verdict,
    "D5 had a short range: =SUM(D2:D3) should have been =SUM(D2:D4)",
  ]
}

test "the review reveals the formulas that the sheet really had" {
  lines = lines_after("lla\r")
  expect lines.has("2 Pens 4 $10 =B2*C2") and lines.has("5 Subtotal =SUM(D2:D3)")
}

test "a revealed formula doesn't take a percentage of a percentage" {
  expect lines_after("lla\r").has("6 Discount 0% =ROUND(D5*C6)")
}

test "the review shows what each experiment ruled out, and why" {
  keys = "5\rjj1\rlla1\r\x1b[C"
  expect lines_after(keys, rows: 25)[4..24] == [
    "Formulas [Your experiments] A sure way",
    "",
    "Edit 2 exposed the fault. Edit 2 made it sure.",
    "Edit 1: B2 4 → 5 ruled out 5 of 12 suspects",
    "D2 pasted constant =40 D2 would be $40, not $50",
    "D2 wrong row =B3*C2 D2 would be $40, not $50",
    "D3 wrong row =B2*C3 D3 would be $75, not $60",
    "D5 pasted constant =100 D5 would be $100, not $110",
    "D7 pasted constant =100 D7 would be $100, not $110",
    "Edit 2: B4 0 → 1 ruled out 6 of 7 suspects",
    "This exposed the fault: D5 showed $110 and should have shown $113.",
    "This made it sure: one answer was left.",
    "D3 pasted constant =60 D5 would be $113, not $110",
    "D4 pasted constant =0 D4 would be $0, not $3 ← accused",
    "D6 pasted constant =0 D5 would be $113, not $110",
    "D6 pasted constant =ROUND(D5*0%) D5 would be $113, not $110",
    "D7 wrong sign =D5+D6 D5 would be $113, not $110",
    "D7 wrong row =D5-D4 D5 would be $113, not $110",
    "Still standing: 1 suspect",
    "D5 short range =SUM(D2:D3) the planted fault",
  ]
}

test "a suspect that's still standing comes with a first edit that would expose it" {
  expect lines_after("lla\rl").has("D4 pasted constant =0 to test: open with B4 → 5")
}

test "the review doesn't suggest the very edit that failed to rule a suspect out" {
  var player = Player.new(small_puzzle("D2 =40"))
  lines = player.frame_after("9\rlla\rl").text().lines()  // D2 stays at $40 under both.
  expect lines.any(line => line.contains("Edit 1: B2 4 → 9"))
  expect lines.any(line => line.contains("=B3*C2") and line.contains("open with C2 → $20"))
}

test "the review says so if no first edit tells a suspect from the planted fault" {
  var player = Player.new(small_puzzle("D6 =0"))
  lines = player.frame_after("lla\rl").text().lines()
  expect lines.any(line => line.contains("=ROUND(D5*0%)") and line.contains("no one edit rules"))
}

test "the last page plays the solution, and scrolls to its end" {
  lines = lines_after("lla\rh")
  expect lines[7] == "Edit 1: B2 4 → 9 ruled out 5 of 12 suspects ┃"
  expect lines_after("lla\rhjjj")[22] == "D5 short range =SUM(D2:D3) the planted fault ┃"
}

test "the next case keeps the score" {
  lines = lines_after("{investigate}a2\rn")
  expect lines[0].starts_with("Case 2 Event budget") and lines[0].ends_with("Solved 1 of 1")
  expect lines.any(line => line.starts_with("Notebook ●"))
}

test "the review's hints mention practice" {
  expect lines_after("lla\r")[23] == "←→ turn the page ↑↓ scroll n next case p practice q quit"
}

test "on the sheet, p is no command" {
  before = each("ll", "5\rll", "lla", "?")
  expect lines_after("{before}p") == lines_after(before)
  expect lines_after("p")[4] == "2 Pens p_ $10 $40"
  expect lines_after("5\rp")[4] == "2 Pens p_ $10 $50▲"
  expect lines_after("5p")[4] == "2 Pens 5p_ $10 $40"
}

test "the highest case is followed by case 0" {
  var player = Player.at_briefing(CaseNumber.max_value())
  expect player.press("\rlla\rn")[0].starts_with("Case 0 ")
}

test "Page Up scrolls the notebook back" {
  var player = Player.new(small_puzzle(short_subtotal), (80, 14))
  expect not player.frame_after("5\r6\r7\r").text().contains("4 → 5")
  expect player.frame_after("\x1b[5~").text().contains("4 → 5")
}

test "a new edit brings the notebook back to its end" {
  var player = Player.new(generate(3))
  _ = player.press("j91\r92\r3\r94\r5\r96\r")
  expect player.press("\x1b[5~").any(line => line.starts_with("1 B3 9 → 91 "))
  expect player.press("7\r").any(line => line.starts_with("7 B3 96 → 7 "))
}

test "at 80 by 24 every number is in view, however large" (number: CaseNumber, choices: [u8; 9]) {
  var player = Player.at_briefing(number)
  sheet = copy player.app.round().puzzle.sheet
  _ = player.frame_after("\r")
  for choice in choices {
    input = sheet.inputs[Int(choice) % sheet.inputs.size]
    text = player.frame_after("{keys_to(input.at)}{input.unit.most}\r\x1b").text()
    expect not text.contains("…")
    for total in sheet.totals {
      shown = Unit.dollars.format(player.app.round().shown().number(total.at))
      expect text.lines()[total.at.row + 2].contains(shown)
    }
  }
}

test "at 80 by 24 every formula is revealed in full" (number: CaseNumber) {
  var player = Player.at_briefing(number)
  puzzle = copy player.app.round().puzzle
  mistake = puzzle.culprit.mistake
  text = player.frame_after("\r{keys_to(mistake.at)}a\r").text()
  expect not text.contains("…")
  for total in puzzle.sheet.totals {
    formula = if total.at == mistake.at { mistake.formula } else { total.formula }
    expect text.lines()[total.at.row + 6].contains(formula.written())
  }
}

test "before any edit, nothing on the screen depends on the culprit" {
  var one = Player.new(small_puzzle(short_subtotal))
  var other = Player.new(small_puzzle("D2 =B3*C2"))
  keys = "{"l".repeat(each(0..3))}{"j".repeat(each(0..6))}{each("", "a", "\r")}"
  expect one.frame_after(keys).runs() == other.frame_after(keys).runs()
}

const all_keys: List<Text> =
  "0,4,9,h,j,k,l,l,a,n,p,?,\r,\r,\r,\x1b,\x7f".split(',').map(key => "{key}")

test "no key but n changes the puzzle" (number: CaseNumber, choices: List<u8>) {
  var player = Player.at_briefing(number)
  for choice in choices.first_items(60) {
    key = all_keys[Int(choice) % all_keys.size]
    before = copy player.app.round().puzzle
    _ = player.frame_after(key)
    expect key == "n" or player.app.round().puzzle == before
    expect player.app.round().edits_left() >= 0 and player.app.solved <= player.app.played
  }
}

test "any screen size can be drawn" (number: CaseNumber, columns: u8, rows: u8) {
  var player = Player.at_briefing(number, (columns, rows))
  for keys in ["", "\r", "98\r", "llllla", "\r", "l", "l"] {
    expect player.frame_after(keys).columns == columns
  }
}
