// Rule 16: an edit is spent only on the number that the player's whole text reads as.
import ./formula { address }
import ./player { Player, keys_to }
import ./puzzle { generate }

fn to(name: Str) -> Text { keys_to(address(name)) }

// The notebook's heading in case 3, and then its edits.
fn notebook(edit player: Player) -> List<Text> {
  player.press("")[14..23].filter(line => not line.is_empty())
}

const untouched: List<Text> = ["Notebook ●●●●●●●● 8 edits left"]

test "text that isn't a number is refused, though the cell wasn't opened first" {
  var player = Player.new(generate(3))
  for text in ["=B3", "$15", "=a3", "p5", "n5", "r5"] {
    expect player.press("{text}\r")[1] == "B2 It has to be a whole number from 0 to 99."
    _ = player.press("\x1b")
  }

  expect player.press("{to("C8")}$15\r")[1] == "C8 It has to be a whole number from 0% to 100%."
  _ = player.press("\x1b")
  expect notebook(edit player) == untouched

  expect player.press("{to("C2")}$15\r")[4] == "2 Grips 9 $15▲ $135▲"
  [heading, made] = notebook(edit player) else panic("there isn't just one edit")
  expect heading.ends_with(" 7 edits left") and made.starts_with("1 C2 $11 → $15 ")
}
