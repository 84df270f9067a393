// Rules 10 and 14: what's left of a record after kills, power cuts, disk failures, a second game
// and another program's additions.
import io
import sim
import server/scenarios {
  HostProcess, becomes_true, main_host, read_file_bytes, remove_file, run_command, start_command,
  wait,
}
import ./formula { address }
import ./machine {
  accuse, begun_6, closed_3, enter, lost_5, lucky_4, play, press, rounds, screen, shows, start,
  stop, total_in_row, write_record,
}
import ./main
import ./player { keys_to }

test "a killed game's round is resumed, and ends as if there had been no kill" with scenarios {
  scenarios.run(main.main, autostart: false, () => {
    killed = start("3")
    expect rounds().is_empty()
    enter(killed, "C4", 20)
    enter(killed, "B2", 14)
    killed.signal(:kill)
    expect rounds() == ["3,order form,unfinished,2,8,,,"]

    game = start()
    expect shows(game, "Case 3") and shows(game, "6 edits left")
    expect shows(game, "→ $20 D4") and shows(game, "2 B2 9 → 14")
    expect [2, 4, 11].map(row => total_in_row(game, row)) == ["$99", "$240", "$413"]

    enter(game, "C2", 21)
    enter(game, "B6", 5)
    accuse(game, "D2", :wrong_row)
    press(game, "l")
    expect shows(game, "Case closed")
    expect shows(game, "Edit 2 exposed the fault. Edit 3 made it sure.")
    expect shows(game, "D2 showed $99 and should have shown $154")
    expect rounds() == ["3,order form,closed,4,8,2,3,wrong row"]
    stop(game)
  })
}

test "a second game is kept out, and a move that can't be saved costs nothing" with scenarios {
  scenarios.run(main.main, autostart: false, () => {
    write_record([closed_3, lucky_4, lost_5])
    game = start()
    play(game, begun_6)
    saved = bytes_of("ada")
    second = run_command("--record ada", has_terminal: true)
    expect second.exit_code == 1 and second.stderr.contains("in use") and bytes_of("ada") == saved

    before = screen(game)
    main_host().edit_disk((edit disk) => disk.denied = ["ada"])
    enter(game, "B2", 5)
    expect screen(game)[1] == "B2 Couldn't save the edit: access is denied."
    expect screen(game)[2..] == before[2..] and shows(game, "6 edits left")
    accuse(game, "D2", :wrong_row)
    expect screen(game)[1] == "D2 Couldn't save the accusation: access is denied."
    expect screen(game)[2..] == before[2..] and shows(game, "Solved 2 of 3")

    main_host().edit_disk((edit disk) => disk.denied = [])
    enter(game, "B2", 5)
    expect total_in_row(game, 2) == "$25" and shows(game, "5 edits left")
    expect rounds()[3..] == ["6,order form,unfinished,2,7,,,"]
    stop(game)
  })
}

// The report before and after each of the moves that `make_move` makes in case 3.
const progress: List<List<Text>> = [
  [],
  ["3,order form,unfinished,1,8,,,"],
  ["3,order form,unfinished,2,8,,,"],
  ["3,order form,wrong cell,2,8,2,,wrong row"],
]

fn moves_reported() -> Size {
  progress.find(rounds()) else panic("the report is {rounds()}")
}

// Makes the move that follows this many, and returns whether its result was shown.
fn make_move(game: HostProcess, made: Size) -> Bool {
  (name, keys, sign) = match made {
    0 => ("C4", "20\r", "7 edits left")
    1 => ("B2", "14\r", "6 edits left")
    else => ("D7", "a\r", "The culprit got away")
  }

  game.type_text("{keys_to(address(name))}{keys}")
  wait(10s)
  shows(game, sign)
}

test "whatever fails, the record has every move that was seen, and at most one more"
    with scenarios {
  set_time_limit(120s)
  scenarios.run(main.main, autostart: false, () => {
    game = start("3")
    var seen = 0
    simulate(() => while seen < 3 and make_move(game, seen) { seen += 1 })
    game.signal(:kill)

    // The move that was being saved may have been kept.
    has_lost_sync = main_host().edit_disk((edit disk) => disk.has_lost_writes())
    reported = moves_reported()
    expect seen <= reported <= seen + 1

    // A report can't write, so it can't make up for a sync that failed. The next game does.
    next = start("3")
    kept = moves_reported()
    expect kept == reported or (has_lost_sync and kept == seen)
    expect shows(next, if kept < 3 { "{8 - kept} edits left" } else { "Practice" })
    scenarios.power_loss()
    expect moves_reported() == kept

    last = start("3")
    for made in kept..3 { expect make_move(last, made) }
    scenarios.power_loss()
    expect rounds() == progress[3]
  })
}

test "of two games that begin a record together, one plays and a report never fails"
    with scenarios {
  set_time_limit(120s)
  scenarios.run(main.main, autostart: false, () => simulate(only: [], () => {
    games = [0, 1].map(_ => start_command("--record ada 3", has_terminal: true))
    expect becomes_true(1m, () => games.any(game => game.exit_code() == 1))
    game = games.first_where(each => each.exit_code() is none) else panic("neither plays")
    expect becomes_true(1m, () => shows(game, "A good tester"))

    game.type_text("\r{keys_to(address("C4"))}20\r")
    expect progress[..2].has(rounds())
    expect becomes_true(1m, () => shows(game, "7 edits left")) and rounds() == progress[1]
  }))
}

// The bytes of a record in which case 4 was finished.
fn record_of_bo() -> List<u8> {
  write_record([lucky_4], "bo")
  bytes_of("bo")
}

fn bytes_of(name: Str) -> List<u8> { read_file_bytes(name) else panic("{name} is missing") }

fn change_in_place(contents: [u8]) {
  main_host().edit_disk((edit disk) => disk.files["ada"] = copy contents)
}

test "nothing is saved to a record that's added to during its game, until it's cut back"
    with scenarios {
  scenarios.run(main.main, autostart: false, () => {
    bo = record_of_bo()
    game = start("3")
    enter(game, "B2", 14)
    before = bytes_of("ada")
    change_in_place(before + bo)

    enter(game, "B2", 15)
    expect screen(game)[1] == "B2 Couldn't save the edit: it has changed since it was read."
    expect screen(game)[4].contains(" 14▲ ") and shows(game, "7 edits left")
    accuse(game, "D2", :wrong_row)
    expect screen(game)[1] == "D2 Couldn't save the accusation: it has changed since it was read."
    expect shows(game, "7 edits left") and bytes_of("ada") == before + bo

    change_in_place(before)
    enter(game, "B2", 15)
    expect shows(game, "B2 14 → 15") and rounds() == ["3,order form,unfinished,2,8,,,"]
  })
}

test "practice goes on though the record has been added to" with scenarios {
  scenarios.run(main.main, autostart: false, () => {
    game = start("4")
    play(game, lucky_4)
    added_to = concat([bytes_of("ada"), "hello\n"])
    change_in_place(added_to)

    press(game, "p")
    enter(game, "B2", 50)
    expect shows(game, "→ $50") and shows(game, "7 edits left")
    accuse(game, "E3", :short_range)
    expect shows(game, "[Formulas]") and shows(game, "Solved 1 of 1")

    press(game, "n")
    enter(game, "B7", 45)
    expect screen(game)[1] == "B7 Couldn't save the edit: it has changed since it was read."
    expect shows(game, "Case 5") and shows(game, "3 edits left") and bytes_of("ada") == added_to
  })
}

fn rename(from: Path, to: Path) {
  main_host().run_function(() => io.rename(from, to) catch e { panic("{e}") })
}

test "a record can come back during its game, but not as a copy" with scenarios {
  scenarios.run(main.main, autostart: false, () => {
    game = start("3")
    enter(game, "B2", 14)
    rename("ada", "away")
    enter(game, "B2", 15)
    expect screen(game)[1] == "B2 Couldn't save the edit: no such file or folder."
    expect shows(game, "7 edits left") and read_file_bytes("ada") is none

    rename("away", "ada")
    enter(game, "B2", 15)
    expect shows(game, "6 edits left")

    main_host().write_file("twin", bytes_of("ada"))
    rename("twin", "ada")
    enter(game, "B2", 16)
    expect screen(game)[1] == "B2 Couldn't save the edit: it has changed since it was read."
    expect shows(game, "6 edits left")
    stop(game)

    next = start()
    enter(next, "B2", 16)
    expect rounds() == ["3,order form,unfinished,3,8,,,"]
  })
}

const note = "Ada did well today.\n"

// Adds the note to the record just before each file operation of a save in turn, and lists those at
// which it was erased.
fn moments_of_loss(failing_changes: [Int]) -> List<Int> {
  var lost = List<Int>()
  for operation in 1..100 {
    remove_file("ada")
    game = start("3")
    main_host().edit_disk((edit disk) => disk.failing_changes = copy failing_changes)
    (_, added) = sim.pause_at_file_operation(
      operation,
      1m,
      () => enter(game, "B2", 14),
      _ => change_in_place(concat([bytes_of("ada"), note])),
    )

    game.signal(:kill)

    // A refused save has some left.
    main_host().edit_disk((edit disk) => disk.failing_changes = [])
    if added is none { return lost }
    if not bytes_of("ada").contains(note) { lost.push(operation) }
  }

  panic("the save never ended")
}

test "what's added during a save is kept, but for the instant of the game's own write"
    with scenarios {
  set_time_limit(120s)
  scenarios.run(main.main, autostart: false, () => {
    lost = moments_of_loss([])

    // These are the two calls that follow the game's last look: one cuts the file, and one writes.
    expect lost == [lost[0], lost[0] + 1]

    // If the line's sync fails, one more call cuts the line off again.
    lost_in_failure = moments_of_loss([4])
    expect lost_in_failure.size == 3 and lost_in_failure[..2] == lost
  })
}

// Begins a record with one edit, and kills its game before this file operation of a second one.
// Returns false if that save has fewer operations.
fn is_killed_during_a_save(operation: Int) -> Bool {
  remove_file("ada")
  game = start("3")
  enter(game, "B2", 14)
  (_, killed) =
    sim.pause_at_file_operation(operation, 1m, () => enter(game, "B2", 15), _ => game.signal(:kill))

  game.signal(:kill)
  killed is not none
}

test "a record that's added to after a kill is damaged, and opens without the addition"
    with scenarios {
  set_time_limit(120s)
  scenarios.run(main.main, autostart: false, () => {
    bo = record_of_bo()
    var operation = 1, outcomes = Set<List<Text>>()
    while is_killed_during_a_save(operation) {
      left = bytes_of("ada")
      change_in_place(left + bo)
      for command in ["--report ada", "--record ada"] {
        refusal = run_command(command, has_terminal: command == "--record ada")
        expect refusal.exit_code == 1 and refusal.stderr.contains("ada is damaged")
        expect bytes_of("ada") == left + bo
      }

      change_in_place(left)
      reported = rounds()
      stop(start())
      expect rounds() == reported
      outcomes.add(reported)
      operation += 1
    }

    expect outcomes == Set.of(progress[1..=2])
  })
}
