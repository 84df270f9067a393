// Rule 15: an edit is spent only on the number that the player's whole text reads as.
import system { FakeDisk }
import extra/tui
import ./formula { address }
import ./player { Player, keys_to, lines_of, paste }
import ./puzzle { generate }
import ./record_file

with Fs, Disk, FileInfo, FileControl = FakeDisk.new()

fn to(name: Str) -> Text { keys_to(address(name)) }

// The notebook's heading in case 3, and then its edits.
fn notebook(edit player: Player) -> List<Text> {
  player.press("")[14..23].filter(line => not line.is_empty())
}

const untouched: List<Text> = ["Notebook ●●●●●●●● 8 edits left"]

// The screen after these keys, in a new game of case 3.
fn lines_after(keys: Str) -> List<Text> {
  var player = Player.new(generate(3))
  lines_of(player.frame_after(keys), has_scroll_bar: true)
}

test "a number can be corrected or abandoned as it's typed" {
  expect lines_after("\r12")[4] == "2 Grips 12_ $11 $99"
  expect lines_after("12\x7f5\r")[15].starts_with("1 B2 9 → 15 ")
  expect lines_after("12\x1b") == lines_after("")
  expect lines_after("\r\r") == lines_after("")
}

test "a refused edit says why, and costs nothing" {
  (keys, complaint) = each(
    ("100\r", "B2 It has to be a whole number from 0 to 99."),
    ("99999999999999999999999\r", "B2 It has to be a whole number from 0 to 99."),
    ("09\r", "B2 It has that number already."),
    ("ll5", "D2 Only an input can be edited."),
    ("{to("B7")}\r", "B7 Only an input can be edited."),
  )

  var player = Player.new(generate(3))
  expect player.press(keys)[1] == complaint and notebook(edit player) == untouched
}

test "a price with cents or a negative number doesn't spend an edit on another number" {
  var player = Player.new(generate(3))
  lines = player.press("l{each("2.5", "2,5", "-7", ".5", "1e2", "3*4", "0000001000")}\r")
  expect lines[1] == "C2 It has to be a whole number from $0 to $999."
  expect notebook(edit player) == untouched
}

test "a number may be typed with its own unit's sign, and no other" {
  expect lines_after("l{each("$25", "\r$25")}\r")[15].starts_with("1 C2 $11 → $25 ")
  expect lines_after("{to("C8")}25%\r")[15].starts_with("1 C8 10% → 25% ")
  expect lines_after("l25%\r")[14] == untouched[0]
}

test "a long text stays inside its cell, and ? still opens the briefing" {
  expect lines_after("123456789")[4] == "2 Grips …56789_ $11 $99"
  expect lines_after("12?").has("A good tester knows that:")
  expect lines_after("12?\r") == lines_after("12")
}

test "text that isn't a number is refused, though the cell wasn't opened first" {
  var player = Player.new(generate(3))
  for text in ["=B3", "$15", "=a3", "p5", "n5", "r5"] {
    expect player.press("{text}\r")[1] == "B2 It has to be a whole number from 0 to 99."
    _ = player.press("\x1b")
  }

  expect player.press("{to("C8")}$15\r")[1] == "C8 It has to be a whole number from 0% to 100%."
  _ = player.press("\x1b")
  expect notebook(edit player) == untouched

  expect player.press("{to("C2")}$15\r")[4] == "2 Grips 9 $15▲ $135▲"
  [heading, made] = notebook(edit player) else panic("there isn't just one edit")
  expect heading.ends_with(" 7 edits left") and made.starts_with("1 C2 $11 → $15 ")
}

test "a paste adds to the cell's text, and only Enter spends the edit" {
  var player = Player.new(generate(3))
  expect player.press(paste("15{each("\n", "\r", "\r\n")}"))[4] == "2 Grips 15_ $11 $99"
  expect notebook(edit player) == untouched
  _ = player.press("\r")
  expect notebook(edit player)[1].starts_with("1 B2 9 → 15 ")

  expect player.press("l1{paste("15")}\r")[4] == "2 Grips 15 $115▲ $1,035▲"
  made = notebook(edit player)
  expect made[0].ends_with(" 6 edits left") and made[2].starts_with("2 C2 $11 → $115 ")
}

test "pasted text isn't taken for keys, or its lines for one number" {
  var player = Player.new(generate(3))
  for text in ["1{each("\n", "\r", "\r\n")}5", "q"] {
    expect player.press("{paste(text)}\r")[1] == "B2 It has to be a whole number from 0 to 99."
    _ = player.press("\x1b")
  }

  expect player.press("ll{paste("a1\n")}")[1] == "D2 Only an input can be edited."
  expect notebook(edit player) == untouched and not player.session.has_quit()
}

test "Backspace erases, whichever byte the terminal sends for it" {
  var player = Player.new(generate(3))
  expect player.press("l13{each("\x08", "\x7f")}4\r")[4] == "2 Grips 9 $14▲ $126▲"
  made = notebook(edit player)
  expect made[0].ends_with(" 7 edits left") and made[1].starts_with("1 C2 $11 → $14 ")
}

test "on a total, only a key that could begin a number is refused" {
  on_total = lines_after(to("D2"))
  expect lines_after(to("D2") + each("x", "$", "=")) == on_total
  expect lines_after(to("D2") + each("-", ".", ","))[1] == "D2 Only an input can be edited."
}

test "Backspace erases a whole character, and blanks around a pasted number are ignored" {
  var player = Player.new(generate(3))
  expect player.press("1é\x7f5\r")[15].starts_with("1 B2 9 → 15 ")
  expect player.press("l{paste(" $20\t\n")}\r")[4] == "2 Grips 15 $20▲ $180▲"
  made = notebook(edit player)
  expect made[0].ends_with(" 6 edits left") and made[2].starts_with("2 C2 $11 → $20 ")
}

test "a control character does nothing as a key, and is no part of a number in a paste" {
  control = each("\x01", "\u{80}", "\u{9b}")
  var player = Player.new(generate(3))
  expect player.press("{control}1{control}5")[4] == "2 Grips 15_ $11 $99"
  expect player.press(paste(control))[4] == "2 Grips 15?_ $11 $99"
  expect player.press("\r")[1] == "B2 It has to be a whole number from 0 to 99."
}

// An input of each kind in case 3.
table Input | cell: Str | before: Str | after: Str | most: Int | opening: Int {
  count     | "B2"      | ""          | ""         | 99        | 9
  price     | "C2"      | "$"         | ""         | 999       | 11
  rate      | "C8"      | ""          | "%"        | 100       | 10
}

// The number that entering this text should put in the input, worked out apart from the game.
fn Input.edit_for(self, text: Str) -> Int? {
  bare = text.trim()
  unsigned = bare.strip_prefix(@before) else bare
  number = try (unsigned.strip_suffix(@after) else unsigned).to_int()
  if 0 <= number <= @most and number != @opening { number } else { none }
}

// Presses Enter, and expects the edit that the whole text asks for, or else a refusal.
fn expect_entry(edit player: Player, input: Input, text: Str) {
  bar = player.press("\r")[1]
  made = notebook(edit player)
  if input.edit_for(text) is some(number) {
    expect made[0].ends_with(" 7 edits left") and made[1].starts_with("1 {input.cell} ")
    expect made[1].contains(" → {input.before}{number}{input.after} ")
  } else {
    expect made == untouched
    expect bar.starts_with("{input.cell} It has ") == not text.is_empty()
  }
}

test "on an input, each printable key but the sheet's own begins the text" {
  var player = Player.new(generate(3)), sheet_keys = "hjklaq?"
  if each(false, true) {
    player = Player.with_record(record_file.open("ada").0, 3)
    sheet_keys.add("r")
  }

  for code in 0x20..0x7f {
    key = "{Char(u8(code))}"
    if sheet_keys.contains(key) { continue }
    expect player.press("{key}5")[4] == "2 Grips {key.trim()}5_ $11 $99"
    _ = player.press("\x1b")
  }
}

// A run of zeros makes a long text that may still be a small number.
const zeros = "000000"

test "an edit is spent just when all that was typed is a new number in range" {
  set_time_limit(120s)
  endings: List<Text> = ["", zeros] + "0123456789.,-+*/ eajq½".chars.map(char => "{char}")
  puzzle = generate(3)
  for first in 0..3 {
    for second in endings {
      for third in endings {
        var player = Player.new(puzzle)
        text = "{first}{second}{third}"
        _ = player.press(to(Input.price.cell) + text)
        expect_entry(edit player, :price, text)
      }
    }
  }
}

// Most texts of random characters would be far from any number.
type Piece = digit(u8) | zeros | dollar | percent | space | cr | lf | ascii(u8) | other(Char)

fn Piece.text(self) -> Text {
  match self {
    :digit(choice) => "{choice % 10}"
    :zeros => zeros
    :dollar => "$"
    :percent => "%"
    :space => " "
    :cr => "\r"
    :lf => "\n"
    :ascii(choice) => "{Char(choice % 0x80)}"
    :other(char) => "{char}"
  }
}

type Pieces = List<Piece> where it.size <= 4

fn text_of(pieces: [Piece]) -> Text { pieces.map(piece => piece.text()).join("") }

type Action = key(Piece) | paste(Pieces) | backspace(is_ctrl_h: Bool)
type Actions = List<Action> where it.size <= 5

test "an edit is spent on just what the whole text reads as, however it was put in" (
  input: Input,
  opens_first: Bool,
  actions: Actions,
) {
  var player = Player.new(generate(3)), text = "", is_open = opens_first
  _ = player.press(to(input.cell) + if opens_first { "\r" } else { "" })
  for action in actions {
    match action {
      :key(piece) => for key in piece.text().chars {
        // These keys are commands, and not text.
        if key < ' ' or key is '\x7f' | '?' { continue }
        if not is_open and key is 'h' | 'j' | 'k' | 'l' | 'a' | 'q' { continue }
        _ = player.press("{key}")
        if key is '\u{80}'..='\u{9f}' { continue }  // These are control keys that do nothing.
        text.push_char(key)
        is_open = true
      }
      :paste(pieces) => {
        _ = player.press(paste(text_of(pieces)))
        last = pieces.find_last_where(piece => piece.text() is not "\r" | "\n") else -1
        text.add(text_of(pieces[..last + 1]))
        is_open = true
      }
      :backspace(is_ctrl_h) => {
        _ = player.press(if is_ctrl_h { "\x08" } else { "\x7f" })
        _ = text.pop()
      }
    }

    expect notebook(edit player) == untouched
  }

  expect_entry(edit player, input, text)
}

// Pastes the text in B2, and expects all but that cell to look as it does when it's opened by
// Enter.
fn expect_paste_in_its_cell(text: Str) {
  var player = Player.new(generate(3))
  opened = player.frame_after("\r").text()
  pasted = player.frame_after("\x1b{paste(text)}").text()
  expect not player.session.has_quit() and pasted.lines().size == opened.lines().size
  for row, line in pasted.lines() {
    wanted = opened.lines()[row]
    if row != 4 {
      expect line == wanted
      continue
    }

    expect tui.display_width(line) == tui.display_width(wanted)
    expect line.starts_with(wanted.cut('_').0.trim_end())
      and line.ends_with(wanted.cut('_').1 else "")
    expect line != wanted or text.is_blank()
  }
}

test "a paste stays inside its cell" (text: Text, pieces: Pieces) {
  expect_paste_in_its_cell("{text.replace("\x1b[201~", "")}{text_of(pieces)}")
}

test "control characters, and wide and invisible ones, stay inside their cell" {
  expect_paste_in_its_cell(
    each(
      "1\t\t\t5",
      "1\n\n5",
      "\x1b[2J",
      "\x03",
      "?",
      "１５",
      "😀",
      "e\u{301}",
      "\u{202e}1",
      "\u{200b}",
    )
  )
}

test "where a digit is refused, a paste is refused in the same words" {
  keys = each(to("D2"), to("B7"), "1\r2\r3\r4\r5\r6\r7\r8\r")
  var one = Player.new(generate(3)), other = Player.new(generate(3))
  expect one.press("{keys}{paste(each("15", "a1\n", "q", ""))}") == other.press("{keys}1")
}

test "a paste does nothing in an accusation, the briefing, a review or the logbook" {
  var player = Player.with_record(record_file.open("ada").0, 3)
  before = player.press(each("lla", "?", "1?", "lla\r", "lla\rn5\rr", "lla\rr\r"))
  for text in ["2", "\r", "q", "n", "p", "j", "l", "r", "?", "\x1b"] {
    expect player.press(paste(text)) == before and not player.session.has_quit()
  }
}
