// Plays a whole round of the built program.
import ./game { program }

fn main() {
  var playing = game.start("{program()} 3")
  playing.press("", "Case 3")

  // In case 3, D2 reads its quantity from row 3.
  steps = [
    ("\r13\x085\r", "no total moved"),
    ("j2\x1b[200~0\r\x1b[201~\r", "D2\u{a0}+121"),
    ("klla3\r", "Case closed!"),
    ("l", "ruled out 16 of 18 suspects"),
    ("p", "Practice"),
    ("lla3\r", "Right, with some luck!"),
    ("n", "Case 4"),
  ]

  for (keys, text) in steps { playing.press(keys, text) }
  playing.quit()
}
