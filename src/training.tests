// A trainee's story: rounds, the report, the logbook and practice, from one game to the next.
import server/scenarios { HostProcess, main_host, read_file, run_command }
import ./machine { accuse, enter, press, rounds, screen, shows, start, start_with, stop }
import ./main

// What's at the end of a row of the sheet, without its arrow.
fn total_in_row(game: HostProcess, row: Int) -> Text {
  screen(game)[row + 2].cut_last(' ').1.map(last => "{last.trim_suffix("▲")}") else ""
}

fn be_killed_and_resume() -> HostProcess {
  killed = start("3")
  expect rounds().is_empty()
  enter(killed, "C4", 20)
  enter(killed, "B2", 14)
  killed.signal(:kill)
  expect rounds() == ["3,order form,unfinished,2,8,,,"]

  game = start()
  expect shows(game, "Case 3") and shows(game, "6 edits left")
  expect shows(game, "→ $20 D4") and shows(game, "2 B2 9 → 14")
  expect [2, 4, 11].map(row => total_in_row(game, row)) == ["$99", "$240", "$413"]
  game
}

fn close_case_3(game: HostProcess) {
  enter(game, "C2", 21)
  enter(game, "B6", 5)
  accuse(game, "D2", :wrong_row)
  press(game, "l")
  expect shows(game, "Case closed")
    and shows(game, "Edit 2 exposed the fault. Edit 3 made it sure.")
  expect shows(game, "D2 showed $99 and should have shown $154")
  expect rounds() == ["3,order form,closed,4,8,2,3,wrong row"]
}

fn be_lucky_in_case_4(game: HostProcess) {
  press(game, "n")
  enter(game, "D3", 10)
  accuse(game, "E3", :short_range)
  press(game, "l")
  expect shows(game, "Edit 1 exposed the fault. No edit made it sure.")
  expect shows(game, "E3 showed $300 and should have shown $310")
  expect rounds()[1..] == ["4,quarterly budget,lucky,1,8,1,,short range"]
}

fn lose_case_5(game: HostProcess) {
  press(game, "n")
  for (name, number) in [("B7", 45), ("C8", 35), ("D9", 110)] { enter(game, name, number) }
  accuse(game, "D4", :wrong_sign)
  press(game, "l")
  expect shows(game, "No edit exposed the fault. No edit made it sure.")
  expect rounds()[2..] == ["5,event budget,wrong fault,3,3,,,wrong row"]
  expect shows(game, "Solved 2 of 3") and shows(game, "r logbook")
  press(game, "r")
  check_counts(game)
}

fn check_counts(game: HostProcess) {
  expect screen(game)[2..7] == [
    "planted fault finished won without luck",
    "pasted constant 0 0 0",
    "short range 1 1 0",
    "wrong row 2 1 1",
    "wrong sign 0 0 0",
  ]
}

fn practice_case_3() {
  before = read_file("ada")
  game = start("3")
  expect shows(game, "Practice") and shows(game, "8 edits left") and not shows(game, "▲")
  enter(game, "B2", 14)
  accuse(game, "D7", :short_range)
  expect shows(game, "The culprit got away") and shows(game, "Solved 2 of 3")

  press(game, "n")
  expect shows(game, "Case 6") and not shows(game, "Practice")
  stop(game)
  expect read_file("ada") == before and rounds().size == 3
}

fn keep_a_second_game_out(game: HostProcess) {
  expect shows(game, "Case 6")
  enter(game, "C5", 20)
  expect rounds()[3..] == ["6,order form,unfinished,1,7,,,"]

  before = read_file("ada")
  second = run_command("--record ada", has_terminal: true)
  expect second.exit_code == 1 and second.stderr.contains("in use") and read_file("ada") == before
}

fn look_back_at_case_3(game: HostProcess) {
  before = screen(game)
  press(game, "r")
  check_counts(game)
  press(game, "\r")
  expect shows(game, "Case 3") and shows(game, "Case closed")
  press(game, "l")
  expect shows(game, "Edit 2 exposed the fault. Edit 3 made it sure.")

  press(game, "\x1b")
  press(game, "\x1b")
  expect screen(game) == before and shows(game, "Case 6") and shows(game, "6 edits left")
  expect total_in_row(game, 3) == "$200"
}

fn fail_to_save(game: HostProcess) {
  before = screen(game)
  main_host().edit_disk((edit disk) => disk.denied = ["ada"])
  enter(game, "B2", 5)
  expect screen(game)[1] == "B2 Couldn't save the edit: access is denied."
  expect screen(game)[2..] == before[2..] and shows(game, "6 edits left")
  accuse(game, "D2", :wrong_row)
  expect screen(game)[1] == "D2 Couldn't save the accusation: access is denied."
  expect screen(game)[2..] == before[2..] and shows(game, "Solved 2 of 3")

  main_host().edit_disk((edit disk) => disk.denied = [])
  enter(game, "B2", 5)
  expect total_in_row(game, 2) == "$25" and shows(game, "5 edits left")
  expect rounds()[3..] == ["6,order form,unfinished,2,7,,,"]
}

test "a trainee's rounds are kept from one game to the next" with scenarios {
  scenarios.run(main.main, autostart: false, () => {
    first = be_killed_and_resume()
    close_case_3(first)
    be_lucky_in_case_4(first)
    lose_case_5(first)
    stop(first)
    practice_case_3()

    last = start()
    keep_a_second_game_out(last)
    look_back_at_case_3(last)
    fail_to_save(last)
    stop(last)
  })
}

fn is_fresh_practice(game: HostProcess, number: Int, edits: Int) -> Bool {
  lines = screen(game)
  notebook = lines.find("Notebook {"●".repeat(edits)} {edits} edits left") else return false
  lines[0].starts_with("Case {number} Practice ") and not lines[notebook + 1].starts_with("1 ")
}

fn try_the_sure_way(game: HostProcess) {
  enter(game, "B2", 14)
  accuse(game, "D7", :short_range)
  expect shows(game, "The culprit got away") and shows(game, "Solved 0 of 1")

  press(game, "ll")
  expect shows(game, "[A sure way]")
  press(game, "p")
  expect is_fresh_practice(game, 3, 8)
  expect screen(game)[4].ends_with(" 9 $11 $99") and total_in_row(game, 11) == "$330"
}

fn practice_twice_and_go_on(game: HostProcess) {
  enter(game, "B2", 14)
  enter(game, "C2", 21)
  expect total_in_row(game, 2) == "$189"
  accuse(game, "D2", :wrong_row)
  expect shows(game, "Case closed") and shows(game, "Solved 0 of 1")

  press(game, "p")
  expect is_fresh_practice(game, 3, 8)
  accuse(game, "D7", :short_range)
  press(game, "n")
  expect shows(game, "Case 4") and not shows(game, "Practice")
  enter(game, "D3", 10)
  accuse(game, "E3", :short_range)
  expect shows(game, "Solved 1 of 2")
}

test "without a record, p tries a case again and keeps the score" with scenarios {
  scenarios.run(main.main, autostart: false, () => {
    game = start_with("3")
    try_the_sure_way(game)
    practice_twice_and_go_on(game)
    stop(game)
  })
}

const two_rounds: List<Text> = [
  "4,quarterly budget,lucky,1,8,1,,short range",
  "5,event budget,wrong fault,1,3,,,wrong row",
]

fn finish_two_rounds(game: HostProcess) {
  press(game, "r")
  empty = screen(game)
  press(game, "p")
  expect shows(game, "No rounds yet") and screen(game) == empty

  press(game, "\x1b")
  enter(game, "D3", 10)
  accuse(game, "E3", :short_range)
  press(game, "n")
  enter(game, "B7", 45)
  accuse(game, "D4", :wrong_sign)
  expect rounds() == two_rounds
  expect screen(game)[23] == "←→ turn the page ↑↓ scroll n next case p practice r logbook q quit"
}

fn win_case_5_in_practice(game: HostProcess) {
  before = read_file("ada")
  press(game, "p")
  expect is_fresh_practice(game, 5, 3) and screen(game)[9] == "7 Guests 40"
  enter(game, "B5", 150)
  expect total_in_row(game, 4) == "$150"
  accuse(game, "D4", :wrong_row)
  expect shows(game, "Case closed") and shows(game, "Solved 1 of 2") and read_file("ada") == before
}

fn leave_case_6_for_practice(game: HostProcess) {
  press(game, "n")
  enter(game, "C5", 20)
  press(game, "r")
  expect shows(game, ">4 quarterly budget")
  press(game, "p")
  expect is_fresh_practice(game, 4, 8)
  expect screen(game)[5] == "3 Room hire $100 $200 $0 $300 $400 $100"

  accuse(game, "E2", :pasted_constant)
  press(game, "n")
  expect shows(game, "Case 6") and not shows(game, "Practice")
  expect total_in_row(game, 3) == "$200" and shows(game, "6 edits left")
}

fn practice_from_an_old_review(game: HostProcess) {
  press(game, "rj\r")
  expect shows(game, "Case 5") and shows(game, "Right cell, wrong fault")
  expect screen(game)[23] == "←→ turn the page ↑↓ scroll n next case p practice Esc logbook q quit"
  press(game, "p")
  expect is_fresh_practice(game, 5, 3)
  enter(game, "B5", 150)
}

test "with a record, p tries a case again and saves none of it" with scenarios {
  scenarios.run(main.main, autostart: false, () => {
    game = start("4")
    finish_two_rounds(game)
    win_case_5_in_practice(game)
    leave_case_6_for_practice(game)
    practice_from_an_old_review(game)
    stop(game)
    expect rounds() == two_rounds + ["6,order form,unfinished,1,7,,,"]

    next = start()
    expect shows(next, "Case 6") and shows(next, "6 edits left") and not shows(next, "Practice")
    stop(next)
  })
}
