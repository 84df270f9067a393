// A trainee's story: rounds, the report, the logbook and practice, from one game to the next.
import server/scenarios { HostProcess, read_file }
import ./machine {
  accuse, begun_6, closed_3, enter, lost_5, lucky_4, play, press, rounds, screen, shows, start,
  start_with, stop, total_in_row, write_record,
}
import ./main

// The logbook's counts, for a record whose finished rounds are `closed_3`, `lucky_4` and `lost_5`.
const counts_of_three: List<Text> = [
  "planted fault finished won without luck",
  "pasted constant 0 0 0",
  "short range 1 1 0",
  "wrong row 2 1 1",
  "wrong sign 0 0 0",
]

test "the first round in README.md goes as it's shown" with scenarios {
  scenarios.run(main.main, autostart: false, () => {
    game = start("3")
    expect screen(game)[1].starts_with("B2 ") and screen(game)[4] == "2 Grips 9 $11 $99"
    press(game, "14\r")
    expect screen(game)[4] == "2 Grips 14▲ $11 $99"
    press(game, "\x1b[C21\r")
    expect screen(game)[4] == "2 Grips 14 $21▲ $189▲" and screen(game)[5].contains(" 9 ")
    press(game, "\x1b[Ca3\r")
    expect shows(game, "Case closed!")
    stop(game)
    expect rounds() == ["3,order form,closed,2,8,1,2,wrong row"]
  })
}

test "each round goes in its review, the report, the score and the logbook" with scenarios {
  scenarios.run(main.main, autostart: false, () => {
    game = start("3")
    play(game, closed_3)
    press(game, "l")
    expect shows(game, "Case closed")
    expect shows(game, "Edit 2 exposed the fault. Edit 3 made it sure.")
    expect shows(game, "D2 showed $99 and should have shown $154")
    expect rounds() == ["3,order form,closed,4,8,2,3,wrong row"]

    press(game, "n")
    play(game, lucky_4)
    press(game, "l")
    expect shows(game, "Edit 1 exposed the fault. No edit made it sure.")
    expect shows(game, "E3 showed $300 and should have shown $310")
    expect rounds()[1..] == ["4,quarterly budget,lucky,1,8,1,,short range"]

    press(game, "n")
    play(game, lost_5)
    press(game, "l")
    expect shows(game, "No edit exposed the fault. No edit made it sure.")
    expect rounds()[2..] == ["5,event budget,wrong fault,3,3,,,wrong row"]
    expect shows(game, "Solved 2 of 3") and shows(game, "r logbook")

    press(game, "r")
    expect screen(game)[2..7] == counts_of_three
    stop(game)
  })
}

test "a finished case opens as practice, and the next game goes on as if it hadn't" with scenarios {
  scenarios.run(main.main, autostart: false, () => {
    write_record([closed_3, lucky_4, lost_5])
    before = read_file("ada")
    game = start("3")
    expect shows(game, "Practice") and shows(game, "8 edits left") and not shows(game, "▲")
    enter(game, "B2", 14)
    accuse(game, "D7", :short_range)
    expect shows(game, "The culprit got away") and shows(game, "Solved 2 of 3")

    press(game, "n")
    expect shows(game, "Case 6") and not shows(game, "Practice")
    stop(game)
    expect read_file("ada") == before and rounds().size == 3

    next = start()
    expect shows(next, "Case 6")
    play(next, begun_6)
    expect rounds()[3..] == ["6,order form,unfinished,1,7,,,"]
    stop(next)
  })
}

test "the logbook shows an earlier game's review, and goes back to the round" with scenarios {
  scenarios.run(main.main, autostart: false, () => {
    write_record([closed_3, lucky_4, lost_5])
    game = start()
    play(game, begun_6)
    before = screen(game)
    press(game, "r")
    expect screen(game)[2..7] == counts_of_three
    press(game, "\r")
    expect shows(game, "Case 3") and shows(game, "Case closed")
    press(game, "l")
    expect shows(game, "Edit 2 exposed the fault. Edit 3 made it sure.")

    press(game, "\x1b")
    press(game, "\x1b")
    expect screen(game) == before and shows(game, "Case 6") and shows(game, "6 edits left")
    expect total_in_row(game, 3) == "$200"
    stop(game)
  })
}

test "each review keeps its own page" with scenarios {
  scenarios.run(main.main, autostart: false, () => {
    game = start("4")
    play(game, lucky_4)
    press(game, "n")
    accuse(game, "D4", :wrong_row)
    press(game, "l")
    own_review = screen(game)
    expect shows(game, "Case 5") and shows(game, "[Your experiments]")
    expect shows(game, "Solved 2 of 2")

    press(game, "r\r")
    expect shows(game, "Case 4") and shows(game, "[Formulas]")
    press(game, "ll")
    turned = screen(game)
    press(game, "?")
    expect shows(game, "A good tester")
    press(game, "\r")
    expect shows(game, "[A sure way]") and screen(game) == turned

    press(game, "\x1b")
    press(game, "\r")
    expect shows(game, "Case 4") and shows(game, "[Formulas]")
    press(game, "\x1b")
    press(game, "\x1b")
    expect screen(game) == own_review
    stop(game)
  })
}

test "after the highest case, a new start goes round to case 0" with scenarios {
  scenarios.run(main.main, autostart: false, () => {
    first = start("4294967295")
    accuse(first, "D2", :pasted_constant)
    stop(first)

    game = start()
    expect shows(game, "Case 0 ") and not shows(game, "Practice") and shows(game, "Solved 0 of 1")
    expect rounds().size == 1
    stop(game)
  })
}

fn is_fresh_practice(game: HostProcess, number: Int, edits: Int) -> Bool {
  lines = screen(game)
  notebook = lines.find("Notebook {"●".repeat(edits)} {edits} edits left") else return false
  lines[0].starts_with("Case {number} Practice ") and not lines[notebook + 1].starts_with("1 ")
}

test "without a record, p tries a case again and keeps the score" with scenarios {
  scenarios.run(main.main, autostart: false, () => {
    game = start_with("3")
    enter(game, "B2", 14)
    accuse(game, "D7", :short_range)
    expect shows(game, "The culprit got away") and shows(game, "Solved 0 of 1")

    press(game, "ll")
    expect shows(game, "[A sure way]")
    press(game, "p")
    expect is_fresh_practice(game, 3, 8)
    expect screen(game)[4].ends_with(" 9 $11 $99") and total_in_row(game, 11) == "$330"
    enter(game, "B2", 14)
    enter(game, "C2", 21)
    expect total_in_row(game, 2) == "$189"
    accuse(game, "D2", :wrong_row)
    expect shows(game, "Case closed") and shows(game, "Solved 0 of 1")

    press(game, "p")
    expect is_fresh_practice(game, 3, 8)
    accuse(game, "D7", :short_range)
    press(game, "n")
    expect shows(game, "Case 4") and not shows(game, "Practice")
    play(game, lucky_4)
    expect shows(game, "Solved 1 of 2")
    stop(game)
  })
}

test "with a record, p tries a review's case again and saves none of it" with scenarios {
  scenarios.run(main.main, autostart: false, () => {
    game = start("4")
    press(game, "r")
    empty = screen(game)
    press(game, "p")
    expect shows(game, "No rounds yet") and screen(game) == empty

    press(game, "\x1b")
    play(game, lucky_4)
    press(game, "n")
    enter(game, "B7", 45)
    accuse(game, "D4", :wrong_sign)
    expect screen(game)[23] == "←→ turn the page ↑↓ scroll n next case p practice r logbook q quit"
    expect rounds() == [
      "4,quarterly budget,lucky,1,8,1,,short range",
      "5,event budget,wrong fault,1,3,,,wrong row",
    ]

    before = read_file("ada")
    press(game, "p")
    expect is_fresh_practice(game, 5, 3) and screen(game)[9] == "7 Guests 40"
    enter(game, "B5", 150)
    expect total_in_row(game, 4) == "$150"
    accuse(game, "D4", :wrong_row)
    expect shows(game, "Case closed") and shows(game, "Solved 1 of 2")
    expect read_file("ada") == before

    press(game, "n")
    play(game, begun_6)
    expect rounds()[2..] == ["6,order form,unfinished,1,7,,,"]
    stop(game)
  })
}

test "practice from the logbook leaves an unfinished round as it was" with scenarios {
  scenarios.run(main.main, autostart: false, () => {
    write_record([lucky_4, lost_5])
    finished = rounds()
    game = start()
    play(game, begun_6)
    press(game, "r")
    expect shows(game, ">4 quarterly budget")
    press(game, "p")
    expect is_fresh_practice(game, 4, 8)
    expect screen(game)[5] == "3 Room hire $100 $200 $0 $300 $400 $100"

    accuse(game, "E2", :pasted_constant)
    press(game, "n")
    expect shows(game, "Case 6") and not shows(game, "Practice")
    expect total_in_row(game, 3) == "$200" and shows(game, "6 edits left")

    press(game, "rj\r")
    expect shows(game, "Case 5") and shows(game, "Right cell, wrong fault")
    expect screen(game)[23]
      == "←→ turn the page ↑↓ scroll n next case p practice Esc logbook q quit"
    press(game, "p")
    expect is_fresh_practice(game, 5, 3)
    enter(game, "B5", 150)
    stop(game)
    expect rounds() == finished + ["6,order form,unfinished,1,7,,,"]

    next = start()
    expect shows(next, "Case 6") and shows(next, "6 edits left") and not shows(next, "Practice")
    stop(next)
  })
}

test "an old review isn't practice, even when it's opened from practice" with scenarios {
  scenarios.run(main.main, autostart: false, () => {
    game = start("4")
    play(game, lucky_4)
    press(game, "p")
    enter(game, "B2", 50)
    practice = screen(game)
    expect shows(game, "Practice") and shows(game, "7 edits left")

    press(game, "r\r")
    expect shows(game, "Right, with some luck!") and not shows(game, "Practice")
    press(game, "\x1b")
    press(game, "\x1b")
    expect screen(game) == practice and rounds() == ["4,quarterly budget,lucky,1,8,1,,short range"]
    stop(game)
  })
}
