// The real main keeps a record on a simulated machine, where it can be killed and run twice.
import sim
import extra/tui
import server/scenarios {
  HostProcess, becomes_true, main_host, read_file, read_file_bytes, remove_file, run_command,
  start_command, wait,
}
import ./formula { address }
import ./main
import ./player { keys_to, keys_to_accuse, lines_of }
import ./suspects { Answer, Fault }

fn screen(game: HostProcess) -> List<Text> {
  var pane = tui.Pane.new(80, 24, 0)
  _ = pane.push(game.terminal_output().bytes)
  lines_of(pane.frame(0))
}

fn shows(game: HostProcess, text: Str) -> Bool { screen(game).join("\n").contains(text) }

fn press(game: HostProcess, keys: Str) {
  game.type_text(keys)
  wait(1s)
}

// Starts a game on the record, and goes past the briefing.
fn start(first_case: Str = "") -> HostProcess { start_with("--record ada {first_case}") }

fn start_with(arguments: Str) -> HostProcess {
  game = start_command(arguments, has_terminal: true)
  expect becomes_true(5s, () => shows(game, "A good tester"))
  press(game, "\r")
  game
}

fn stop(game: HostProcess) {
  game.type_text("q")
  expect game.wait_for_exit(5s) == 0
}

fn enter(game: HostProcess, name: Str, number: Int) {
  press(game, "{keys_to(address(name))}{number}\r")
}

fn accuse(game: HostProcess, name: Str, fault: Fault) {
  press(game, keys_to_accuse(Answer { at: address(name), fault }))
}

// The report's lines, after its heading.
fn rounds() -> List<Text> {
  report = run_command("--report ada")
  lines = report.stdout.lines().map(line => "{line}")
  expect report.exit_code == 0 and lines[0] == "case,sheet,result,edits,allowed,exposed,sure,fault"
  copy lines[1..]
}

// What's at the end of a row of the sheet, without its arrow.
fn total_in_row(game: HostProcess, row: Int) -> Text {
  screen(game)[row + 2].cut_last(' ').1.map(last => "{last.trim_suffix("▲")}") else ""
}

fn be_killed_and_resume() -> HostProcess {
  killed = start("3")
  expect rounds().is_empty()
  enter(killed, "C4", 20)
  enter(killed, "B2", 14)
  killed.signal(:kill)
  expect rounds() == ["3,order form,unfinished,2,8,,,"]

  game = start()
  expect shows(game, "Case 3") and shows(game, "6 edits left")
  expect shows(game, "→ $20 D4") and shows(game, "2 B2 9 → 14")
  expect [2, 4, 11].map(row => total_in_row(game, row)) == ["$99", "$240", "$413"]
  game
}

fn close_case_3(game: HostProcess) {
  enter(game, "C2", 21)
  enter(game, "B6", 5)
  accuse(game, "D2", :wrong_row)
  press(game, "l")
  expect shows(game, "Case closed")
    and shows(game, "Edit 2 exposed the fault. Edit 3 made it sure.")
  expect shows(game, "D2 showed $99 and should have shown $154")
  expect rounds() == ["3,order form,closed,4,8,2,3,wrong row"]
}

fn be_lucky_in_case_4(game: HostProcess) {
  press(game, "n")
  enter(game, "D3", 10)
  accuse(game, "E3", :short_range)
  press(game, "l")
  expect shows(game, "Edit 1 exposed the fault. No edit made it sure.")
  expect shows(game, "E3 showed $300 and should have shown $310")
  expect rounds()[1..] == ["4,quarterly budget,lucky,1,8,1,,short range"]
}

fn lose_case_5(game: HostProcess) {
  press(game, "n")
  for (name, number) in [("B7", 45), ("C8", 35), ("D9", 110)] { enter(game, name, number) }
  accuse(game, "D4", :wrong_sign)
  press(game, "l")
  expect shows(game, "No edit exposed the fault. No edit made it sure.")
  expect rounds()[2..] == ["5,event budget,wrong fault,3,3,,,wrong row"]
  expect shows(game, "Solved 2 of 3") and shows(game, "r logbook")
  press(game, "r")
  check_counts(game)
}

fn check_counts(game: HostProcess) {
  expect screen(game)[2..7] == [
    "planted fault finished won without luck",
    "pasted constant 0 0 0",
    "short range 1 1 0",
    "wrong row 2 1 1",
    "wrong sign 0 0 0",
  ]
}

fn practice_case_3() {
  before = read_file("ada")
  game = start("3")
  expect shows(game, "Practice") and shows(game, "8 edits left") and not shows(game, "▲")
  enter(game, "B2", 14)
  accuse(game, "D7", :short_range)
  expect shows(game, "The culprit got away") and shows(game, "Solved 2 of 3")

  press(game, "n")
  expect shows(game, "Case 6") and not shows(game, "Practice")
  stop(game)
  expect read_file("ada") == before and rounds().size == 3
}

fn keep_a_second_game_out(game: HostProcess) {
  expect shows(game, "Case 6")
  enter(game, "C5", 20)
  expect rounds()[3..] == ["6,order form,unfinished,1,7,,,"]

  before = read_file("ada")
  second = run_command("--record ada", has_terminal: true)
  expect second.exit_code == 1 and second.stderr.contains("in use") and read_file("ada") == before
}

fn look_back_at_case_3(game: HostProcess) {
  before = screen(game)
  press(game, "r")
  check_counts(game)
  press(game, "\r")
  expect shows(game, "Case 3") and shows(game, "Case closed")
  press(game, "l")
  expect shows(game, "Edit 2 exposed the fault. Edit 3 made it sure.")

  press(game, "\x1b")
  press(game, "\x1b")
  expect screen(game) == before and shows(game, "Case 6") and shows(game, "6 edits left")
  expect total_in_row(game, 3) == "$200"
}

fn fail_to_save(game: HostProcess) {
  before = screen(game)
  main_host().edit_disk((edit disk) => disk.denied = ["ada"])
  enter(game, "B2", 5)
  expect screen(game)[1] == "B2 Couldn't save the edit: access is denied."
  expect screen(game)[2..] == before[2..] and shows(game, "6 edits left")
  accuse(game, "D2", :wrong_row)
  expect screen(game)[1] == "D2 Couldn't save the accusation: access is denied."
  expect screen(game)[2..] == before[2..] and shows(game, "Solved 2 of 3")

  main_host().edit_disk((edit disk) => disk.denied = [])
  enter(game, "B2", 5)
  expect total_in_row(game, 2) == "$25" and shows(game, "5 edits left")
  expect rounds()[3..] == ["6,order form,unfinished,2,7,,,"]
}

test "a trainee's rounds are kept from one game to the next" with scenarios {
  scenarios.run(main.main, autostart: false, () => {
    first = be_killed_and_resume()
    close_case_3(first)
    be_lucky_in_case_4(first)
    lose_case_5(first)
    stop(first)
    practice_case_3()

    last = start()
    keep_a_second_game_out(last)
    look_back_at_case_3(last)
    fail_to_save(last)
    stop(last)
  })
}

fn is_fresh_practice(game: HostProcess, number: Int, edits: Int) -> Bool {
  lines = screen(game)
  notebook = lines.find("Notebook {"●".repeat(edits)} {edits} edits left") else return false
  lines[0].starts_with("Case {number} Practice ") and not lines[notebook + 1].starts_with("1 ")
}

fn try_the_sure_way(game: HostProcess) {
  enter(game, "B2", 14)
  accuse(game, "D7", :short_range)
  expect shows(game, "The culprit got away") and shows(game, "Solved 0 of 1")

  press(game, "ll")
  expect shows(game, "[A sure way]")
  press(game, "p")
  expect is_fresh_practice(game, 3, 8)
  expect screen(game)[4].ends_with(" 9 $11 $99") and total_in_row(game, 11) == "$330"
}

fn practice_twice_and_go_on(game: HostProcess) {
  enter(game, "B2", 14)
  enter(game, "C2", 21)
  expect total_in_row(game, 2) == "$189"
  accuse(game, "D2", :wrong_row)
  expect shows(game, "Case closed") and shows(game, "Solved 0 of 1")

  press(game, "p")
  expect is_fresh_practice(game, 3, 8)
  accuse(game, "D7", :short_range)
  press(game, "n")
  expect shows(game, "Case 4") and not shows(game, "Practice")
  enter(game, "D3", 10)
  accuse(game, "E3", :short_range)
  expect shows(game, "Solved 1 of 2")
}

test "without a record, p tries a case again and keeps the score" with scenarios {
  scenarios.run(main.main, autostart: false, () => {
    game = start_with("3")
    try_the_sure_way(game)
    practice_twice_and_go_on(game)
    stop(game)
  })
}

const two_rounds: List<Text> = [
  "4,quarterly budget,lucky,1,8,1,,short range",
  "5,event budget,wrong fault,1,3,,,wrong row",
]

fn finish_two_rounds(game: HostProcess) {
  press(game, "r")
  empty = screen(game)
  press(game, "p")
  expect shows(game, "No rounds yet") and screen(game) == empty

  press(game, "\x1b")
  enter(game, "D3", 10)
  accuse(game, "E3", :short_range)
  press(game, "n")
  enter(game, "B7", 45)
  accuse(game, "D4", :wrong_sign)
  expect rounds() == two_rounds
  expect screen(game)[23] == "←→ turn the page ↑↓ scroll n next case p practice r logbook q quit"
}

fn win_case_5_in_practice(game: HostProcess) {
  before = read_file("ada")
  press(game, "p")
  expect is_fresh_practice(game, 5, 3) and screen(game)[9] == "7 Guests 40"
  enter(game, "B5", 150)
  expect total_in_row(game, 4) == "$150"
  accuse(game, "D4", :wrong_row)
  expect shows(game, "Case closed") and shows(game, "Solved 1 of 2") and read_file("ada") == before
}

fn leave_case_6_for_practice(game: HostProcess) {
  press(game, "n")
  enter(game, "C5", 20)
  press(game, "r")
  expect shows(game, ">4 quarterly budget")
  press(game, "p")
  expect is_fresh_practice(game, 4, 8)
  expect screen(game)[5] == "3 Room hire $100 $200 $0 $300 $400 $100"

  accuse(game, "E2", :pasted_constant)
  press(game, "n")
  expect shows(game, "Case 6") and not shows(game, "Practice")
  expect total_in_row(game, 3) == "$200" and shows(game, "6 edits left")
}

fn practice_from_an_old_review(game: HostProcess) {
  press(game, "rj\r")
  expect shows(game, "Case 5") and shows(game, "Right cell, wrong fault")
  expect screen(game)[23] == "←→ turn the page ↑↓ scroll n next case p practice Esc logbook q quit"
  press(game, "p")
  expect is_fresh_practice(game, 5, 3)
  enter(game, "B5", 150)
}

test "with a record, p tries a case again and saves none of it" with scenarios {
  scenarios.run(main.main, autostart: false, () => {
    game = start("4")
    finish_two_rounds(game)
    win_case_5_in_practice(game)
    leave_case_6_for_practice(game)
    practice_from_an_old_review(game)
    stop(game)
    expect rounds() == two_rounds + ["6,order form,unfinished,1,7,,,"]

    next = start()
    expect shows(next, "Case 6") and shows(next, "6 edits left") and not shows(next, "Practice")
    stop(next)
  })
}

// The report before and after each of the moves that `make_move` makes in case 3.
const progress: List<List<Text>> = [
  [],
  ["3,order form,unfinished,1,8,,,"],
  ["3,order form,unfinished,2,8,,,"],
  ["3,order form,wrong cell,2,8,2,,wrong row"],
]

fn moves_reported() -> Size {
  progress.find(rounds()) else panic("the report is {rounds()}")
}

// Makes the move that follows this many, and returns whether its result was shown.
fn make_move(game: HostProcess, made: Size) -> Bool {
  (name, keys, sign) = match made {
    0 => ("C4", "20\r", "7 edits left")
    1 => ("B2", "14\r", "6 edits left")
    else => ("D7", "a\r", "The culprit got away")
  }

  game.type_text("{keys_to(address(name))}{keys}")
  wait(10s)
  shows(game, sign)
}

test "whatever fails, the record has every move that was seen, and at most one more"
    with scenarios {
  set_time_limit(120s)
  scenarios.run(main.main, autostart: false, () => {
    game = start("3")
    var seen = 0
    simulate(() => while seen < 3 and make_move(game, seen) { seen += 1 })
    game.signal(:kill)

    // The move that was being saved may have been kept.
    has_lost_sync = main_host().edit_disk((edit disk) => disk.has_lost_writes())
    reported = moves_reported()
    expect seen <= reported <= seen + 1

    // A report can't write, so it can't make up for a sync that failed. The next game does.
    next = start("3")
    kept = moves_reported()
    expect kept == reported or (has_lost_sync and kept == seen)
    expect shows(next, if kept < 3 { "{8 - kept} edits left" } else { "Practice" })
    scenarios.power_loss()
    expect moves_reported() == kept

    last = start("3")
    for made in kept..3 { expect make_move(last, made) }
    scenarios.power_loss()
    expect rounds() == progress[3]
  })
}

test "of two games that begin a record together, one plays and a report never fails"
    with scenarios {
  set_time_limit(120s)
  scenarios.run(main.main, autostart: false, () => simulate(only: [], () => {
    games = [0, 1].map(_ => start_command("--record ada 3", has_terminal: true))
    expect becomes_true(1m, () => games.any(game => game.exit_code() == 1))
    game = games.first_where(each => each.exit_code() is none) else panic("neither plays")
    expect becomes_true(1m, () => shows(game, "A good tester"))

    game.type_text("\r{keys_to(address("C4"))}20\r")
    expect progress[..2].has(rounds())
    expect becomes_true(1m, () => shows(game, "7 edits left")) and rounds() == progress[1]
  }))
}

// The bytes of a record in which case 4 was finished.
fn record_of_bo() -> List<u8> {
  game = start_with("--record bo 4")
  enter(game, "D3", 10)
  accuse(game, "E3", :short_range)
  stop(game)
  bytes_of("bo")
}

fn bytes_of(name: Str) -> List<u8> { read_file_bytes(name) else panic("{name} is missing") }

fn change_in_place(contents: [u8]) {
  main_host().edit_disk((edit disk) => disk.files["ada"] = copy contents)
}

test "nothing is saved to a record that's added to during its game, until it's cut back"
    with scenarios {
  scenarios.run(main.main, autostart: false, () => {
    bo = record_of_bo()
    game = start("3")
    enter(game, "B2", 14)
    before = bytes_of("ada")
    change_in_place(before + bo)

    enter(game, "B2", 15)
    expect screen(game)[1] == "B2 Couldn't save the edit: it has changed since it was read."
    expect screen(game)[4].contains(" 14▲ ") and shows(game, "7 edits left")
    accuse(game, "D2", :wrong_row)
    expect screen(game)[1] == "D2 Couldn't save the accusation: it has changed since it was read."
    expect shows(game, "7 edits left") and bytes_of("ada") == before + bo

    change_in_place(before)
    enter(game, "B2", 15)
    expect shows(game, "B2 14 → 15") and rounds() == ["3,order form,unfinished,2,8,,,"]
  })
}

const note = "Ada did well today.\n"

// Adds the note to the record just before each file operation of a save in turn, and lists those at
// which it was erased.
fn moments_of_loss(failing_changes: [Int]) -> List<Int> {
  var lost = List<Int>()
  for operation in 1..100 {
    remove_file("ada")
    game = start("3")
    main_host().edit_disk((edit disk) => disk.failing_changes = copy failing_changes)
    (_, added) = sim.pause_at_file_operation(
      operation,
      1m,
      () => enter(game, "B2", 14),
      _ => change_in_place(concat([bytes_of("ada"), note])),
    )

    game.signal(:kill)

    // A refused save has some left.
    main_host().edit_disk((edit disk) => disk.failing_changes = [])
    if added is none { return lost }
    if not bytes_of("ada").contains(note) { lost.push(operation) }
  }

  panic("the save never ended")
}

test "what's added during a save is kept, but for the instant of the game's own write"
    with scenarios {
  set_time_limit(120s)
  scenarios.run(main.main, autostart: false, () => {
    lost = moments_of_loss([])

    // These are the two calls that follow the game's last look: one cuts the file, and one writes.
    expect lost == [lost[0], lost[0] + 1]

    // If the line's sync fails, one more call cuts the line off again.
    lost_in_failure = moments_of_loss([4])
    expect lost_in_failure.size == 3 and lost_in_failure[..2] == lost
  })
}

// Begins a record with one edit, and kills its game before this file operation of a second one.
// Returns false if that save has fewer operations.
fn is_killed_during_a_save(operation: Int) -> Bool {
  remove_file("ada")
  game = start("3")
  enter(game, "B2", 14)
  (_, killed) =
    sim.pause_at_file_operation(operation, 1m, () => enter(game, "B2", 15), _ => game.signal(:kill))

  game.signal(:kill)
  killed is not none
}

test "a record that's added to after a kill is damaged, and opens without the addition"
    with scenarios {
  set_time_limit(120s)
  scenarios.run(main.main, autostart: false, () => {
    bo = record_of_bo()
    var operation = 1, outcomes = Set<List<Text>>()
    while is_killed_during_a_save(operation) {
      left = bytes_of("ada")
      change_in_place(left + bo)
      for command in ["--report ada", "--record ada"] {
        refusal = run_command(command, has_terminal: command == "--record ada")
        expect refusal.exit_code == 1 and refusal.stderr.contains("ada is damaged")
        expect bytes_of("ada") == left + bo
      }

      change_in_place(left)
      reported = rounds()
      stop(start())
      expect rounds() == reported
      outcomes.add(reported)
      operation += 1
    }

    expect outcomes == Set.of(progress[1..=2])
  })
}
