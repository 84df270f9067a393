# Reviews

## 2027-01-09, at 4faa4ba

Two small bugs. Nothing was found wrong in the puzzles, the verdicts, the reviews or practice.

### Bugs, worst first

**1. What's added to a record during its game is erased, with no warning.**
- Input: finish case 4 in a record `bo`. Run `tmp/main --record ada 3` on a new record, and set B2
  to 14. From another terminal, run `cat bo >> ada`, as someone might to merge two records.
  `--report ada` now says "is damaged". Back in the game, set B2 to 15.
- Right answer: the edit is refused at no cost, and the file is left alone. NOTES.md says that a
  record that's "added to" is damaged, and that one that's "changed while its game runs can't be
  saved to until it's back". That's what happens if it's moved or overwritten.
- What it did: it accepted the edit, said nothing, and cut all of `bo`'s lines out of `ada`. The
  report then succeeds, with case 3 alone. If `bo` was deleted after the `cat`, its rounds are gone.

**2. Text that isn't a number can spend an edit, if it doesn't begin with a digit.**
- Input: run `tmp/main 3`, go to the sheet, and in B2 type `=B3` and Enter, as in a spreadsheet. Or
  type `$15` and Enter in B2, which is a count, or in C8, which is a rate.
- Right answer: it's refused at no cost. NOTES.md says that a number may have "its own $ or % sign",
  and that other text "is refused whole". The game does refuse `=B3` and `$5` in B2 if Enter is
  pressed first to open the cell.
- What it did: it dropped all that came before the first digit, and spent an edit on the rest:
  "B2 9 → 3" (B3 holds 9), "B2 9 → 15" and "C8 10% → 15%". With a record, that edit is saved for
  good. The cell does show just the digits before Enter is pressed.

### For the owner to decide
- **`p` on an unfinished round in the logbook is refused,** though the ticket makes no exception.
  It's the open question in NOTES.md. Allowing it would reveal the fault of a round that still counts.
- **A trainee can look up an unfinished round's fault.** With case 6 unfinished in a record, run
  `tmp/main 6` without one and accuse anything. The review names D3's wrong row, and the record's
  round can then be won with it. That matters if records are used to assess people.
- **A refused accusation can count,** as README.md warns. With the save's last sync and the next
  write both failing, the game said "Couldn't save the accusation", and stayed on the sheet. The
  report then had that round as "wrong fault", and the next game opened it as practice.
- **A pasted number is ignored, with no message,** in a terminal that marks pastes, such as tmux.
  Typing `1`, pasting `15` and pressing Enter spends an edit on 1. No page says what a paste does.

### What was tried
- The ticket's cases A to F in the built program, at 80 by 24. Practice twice over, from each kind
  of review, and from the logbook in the middle of another round. Cases 4,294,967,295 and then 0.
- 48,000 random keys over 60 games on one record, each ended by a kill. None panicked, and no
  finished line changed. Also odd text in a cell, Ctrl-Z, and screens from 1 by 1 to 300 by 100.
- Cases 0 to 49,999 and the highest 10,000. Each was made within 7 ms, and allows fewer edits than
  it has inputs. Wherever the review would say "no one edit rules it out", no permitted edit does.
- Records that are empty, cut short, doubled, a folder, a pipe, a link or oddly named. One that's
  moved or overwritten during its game, and then put back. A second game by a link or a hard link.
  A limit on the file's size, and a failure of each sync in a save. A record of 10,000 rounds, whose
  report took under 0.1 s.
- Not tried: a real power cut, or a record that the user may not write, since this ran as root.

## 2027-01-09, a second review, at ff75ee2

Two more small bugs, and the two above are still there. Again, nothing was found wrong in the
puzzles, the verdicts or the reviews.

### Bugs, worst first

**1. After a game is killed during a save, what's added to its record is erased at the next start.**
This is like the first bug above, but no game is running when the lines are added. It's rare, since
the kill has to land within a save.
- Input: finish a case in a record `bo`. Run `tmp/main --record ada 3` on a new record, set B2 to
  14, and quit. Start again, and set B2 to 15, with a kill at the save's last write:
  `strace -f -o /dev/null -e inject=pwrite64:signal=KILL:when=4 tmp/main --record ada`. Then run
  `cat bo >> ada`, `tmp/main --report ada` and `tmp/main --record ada`, and quit at the briefing.
- Right answer: both say that `ada` is damaged, exit with status 1 and leave it alone. NOTES.md says
  that a record that's "added to" is damaged, and README.md that it's "refused if it's damaged when
  it's opened". The addition is a whole record, and can't be part of an interrupted save.
- What it did: both exited with status 0 and no warning. The report had Ada's round alone. Starting
  the game cut the file from 696 bytes to 261, which erased all of `bo`'s lines.

**2. Backspace does nothing on a terminal that sends Ctrl-H for it,** as a VT100 or a VT220 does.
- Input: run `stty erase ^H` and `tmp/main 3`. In C2, type `13`, Backspace (the byte 8), `4` and
  Enter.
- Right answer: "C2 $11 → $14", as when Backspace sends the byte 127. It's the terminal's erase key.
- What it did: it kept the 3, said nothing, and spent an edit on "C2 $11 → $134". The cell does show
  the digits before Enter is pressed, and Esc still drops them.

### For the owner to decide
- **A record that comes back as a copy can't be saved to.** During a game, move it to another file
  system and back. It has the same name and bytes, but every edit and accusation is then refused
  with "it has changed since it was read". NOTES.md says that saving stops "until it's back". Nothing
  is lost, and starting the game again mends it, but the message doesn't say so.

### What was tried
- 240 rounds in the built program, from random case numbers, with edits that favored zeros, limits,
  repeated numbers and putting a number back. A new model read the revealed formulas off the screen,
  and worked out the suspects from NOTES.md. It agreed with every total, suspect, reason for ruling
  one out, suggested edit, verdict and line of the report.
- 28,817 reports, three at a time, while a game saved 1,000 rounds. None failed or changed a finished
  line. Four games started at once on a missing record, 25 times: one got in each time.
- A full disk, a lasting disk error and a kill, at each write of a save and at its resize. Every edit
  that was seen was kept, none that was refused counted, and the next game could save.
- A record that may not be written, from the start and from the middle of a round, and one in a
  folder that may not be written. Paths through a linked folder and `..`, a dangling link, a name of
  255 bytes, and one that isn't UTF-8. As a record: a report, a copy with CRLF, a device, and 2 GB of
  zeros, which took 5 s to refuse.
- Closing the terminal, Ctrl-C, SIGHUP, SIGINT, SIGQUIT and SIGTERM while typing, and no terminal.
- Scrolling a full notebook, also while accusing and after resuming. A logbook of 120 rounds, by
  keys, click and wheel. Keys sent in one burst, and control keys and odd numbers in a cell.
- Not tried: a real power cut, or a record on a network file system.
