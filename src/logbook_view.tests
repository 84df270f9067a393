import system { FakeDisk }
import ./helpers { accusing, editing }
import ./player { Move, Player, keys_for, keys_to_accuse }
import ./puzzle { CaseNumber, generate }
import ./record { Outcome, Step }
import ./record_file
import ./suspects { Answer, Fault }

with Fs, Disk, FileInfo, FileControl = FakeDisk.new()

fn game(steps: [Step], case_number: CaseNumber) -> Player {
  var (file, _lock) = record_file.open("ada")
  for step in steps { file.add(step) }
  Player.with_record(file, case_number)
}

// Cases 4 and 5 are finished, and case 6 isn't.
fn trainee_in(case_number: CaseNumber) -> Player {
  game([editing(6, "C5", 20), accusing(4), accusing(5)], case_number)
}

test "the logbook has the report's facts, and counts only finished rounds" {
  var player = trainee_in(9)
  expect player.press("r")[..13] == [
    "Logbook Solved 2 of 2",
    "",
    "planted fault finished won without luck",
    "pasted constant 0 0 0",
    "short range 1 1 0",
    "wrong row 1 1 0",
    "wrong sign 0 0 0",
    "",
    "case sheet result edits exposed sure fault",
    ">6 order form unfinished 1 of 7",
    "4 quarterly budget lucky 0 of 8 short range",
    "5 event budget lucky 0 of 3 wrong row",
    "",
  ]
}

test "the hints mention the logbook, and fit" {
  var player = trainee_in(9)
  expect player.press("")[23] == "arrows move 0-9 edit a accuse a total r logbook ? help q quit"
  review_keys = "←→ turn the page ↑↓ scroll n next case p practice"
  expect player.press("lla\r")[23] == "{review_keys} r logbook q quit"
  expect player.press("r")[23] == "↑↓ choose Enter review or resume p practice Esc go back q quit"
  expect player.press("j\r")[23] == "{review_keys} Esc logbook q quit"
}

test "without a record, there's no logbook" {
  var player = Player.new(generate(3))
  before = player.press(each("ll", "lla\r"))
  expect player.press("r") == before and not before.join(" ").contains("logbook")
}

test "r doesn't leave a number or an accusation half made" {
  var player = trainee_in(9)
  expect player.press(each("5r", "llar"))[0].starts_with("Case 9")
}

test "an empty logbook has nothing to choose" {
  var player = game([], 3)
  lines = player.press("r")
  expect lines[9].starts_with("No rounds yet") and player.press("jk\rp") == lines
}

test "Esc goes from a review to the logbook, and then to where the player was" {
  var player = trainee_in(each(4, 6, 9))
  before = player.press(each("jl", "17\r", "llla\rl"))
  logbook = player.press("r{each("j", "\x1b[B", "jjk")}")
  expect logbook[10].starts_with(">4 ")

  review = player.press("\r")
  expect review[0].starts_with("Case 4 Quarterly budget") and review[1].contains("some luck")
  expect player.press(each("\x1b", "r")) == logbook
  expect player.press("\x1b") == before
}

test "Enter resumes an unfinished round, even from practice" {
  var player = trainee_in(each(4, 6, 9))
  lines = player.press("r\r")
  expect lines[0].starts_with("Case 6 Order form") and lines[14].ends_with("6 edits left")
  expect player.press("5\rr")[9] == ">6 order form unfinished 2 of 7"
}

test "n goes on from the review that's in view" {
  var player = trainee_in(9)
  lines = player.press("rj\rn")
  expect lines[0].starts_with("Case 6 Order form") and lines[14].ends_with("6 edits left")
}

test "p practices the selected round's case, from the list or from its review" {
  var player = trainee_in(each(4, 5, 6, 9))
  _ = player.press(each("", "17\r", "llla\r"))
  lines = player.press("rj{each("", "\r")}p")
  expect lines[0].starts_with("Case 4 Practice Quarterly budget")
  var newcomer = Player.new(generate(4))
  expect lines[1..23] == newcomer.press("")[1..23]
}

test "p doesn't practice an unfinished round, and says why until the selection moves" {
  var player = trainee_in(each(4, 6, 9))
  before = player.press(each("", "17\r"))
  logbook = player.press("r")
  refused = player.press("p")
  expect refused[1] == "Finish case 6 before you practice it. Enter resumes it."
  expect refused[0] == logbook[0] and refused[2..] == logbook[2..]
  expect player.press(each("jk", "\x1b[B\x1b[A")) == logbook
  expect player.press("p\x1b") == before
}

test "a round that p refused can be resumed, and practiced once it's finished" {
  var player = trainee_in(9)
  var lines = player.press("rp\r")
  expect lines[0].starts_with("Case 6 Order form") and lines[14].ends_with("6 edits left")
  lines = player.press("lla\rrp")
  expect lines[0].starts_with("Case 6 Practice") and lines[14].ends_with("7 edits left")
}

// One round of practice, and the way to the next one.
data Attempt { moves: [Move; 3], fault: Fault, way_back: WayBack }
type WayBack = from_review | from_list | from_old_review | without_accusing

test "however often a case is practiced, it starts the same and changes no score or record" (
  number: CaseNumber,
  attempts: [Attempt; 4],
) {
  set_time_limit(120s)
  puzzle = generate(number)
  var player = game([editing(number +% 1, "B2", 1), accusing(number)], number +% 2)
  var newcomer = Player.new(puzzle)
  (opening, files) = (newcomer.press(""), copy Fs.files)
  logbook = player.press("rj")
  title = player.press("p")[0]
  expect title.starts_with("Case {number} Practice ") and title.ends_with("Solved 1 of 1")

  for attempt in attempts {
    for move in attempt.moves { _ = player.press(keys_for(move.edit_in(puzzle))) }
    accusation = keys_to_accuse(Answer { at: puzzle.culprit.mistake.at, fault: attempt.fault })
    lines = player.press(match attempt.way_back {
      :from_review => "{accusation}p"
      :from_list => "{accusation}rjp"
      :from_old_review => "{accusation}rj\rp"
      :without_accusing => "rjp"
    })

    expect lines[0] == title and lines[1..23] == opening[1..23] and Fs.files == files
  }

  expect player.press("rj") == logbook
}

test "the longest facts fit, and the list scrolls to its end" {
  :accused(outcome) = accusing(4).action else panic("it's no accusation")
  longest = Outcome { ..outcome, verdict: :wrong_fault, fault: :pasted_constant }
  steps = List.filled_by(30, i => {
    Step { case_number: CaseNumber(4_294_967_264 + i), allowed: 12, action: :accused(longest) }
  })

  var player = game(steps, 3)
  lines = player.press("r{each("\x1b[F", "j".repeat(40), "\x1b[6~".repeat(3))}")
  expect lines[22] == ">4294967293 quarterly budget wrong fault 0 of 12 pasted constant"
  expect not lines.join(" ").contains("…")
}

test "the logbook can be drawn at any size" (columns: u8, rows: u8) {
  var player = trainee_in(9)
  player.session.resize((columns, rows))
  for keys in ["r", "j", "\r", "\x1b"] { expect player.frame_after(keys).columns == columns }
}
