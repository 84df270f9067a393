# Notes

## Open questions
None.

## Rules that must always hold
1. The sheet looks perfectly right when a round opens: the fault changes none of its numbers.
2. The fault can be exposed: some permitted edit makes it change a number that I can see.
3. I never need luck: my edits are enough to find the cell and the fault, whichever was planted.
4. The formulas stay fixed throughout a round.
5. I get exactly the edits that I was promised, and one that's refused costs me nothing.
6. The review rules out a suspect only when it would have produced different numbers from those
   that I saw, so it never rules out the real fault.
7. I win when I name the right cell and the right fault, and only then.
8. The game never says whether a total is right, or which formula is wrong, until the review.
9. An edit that the review suggests for testing a suspect would really have ruled it out.
10. However the game is stopped, my record keeps every edit and accusation whose result I saw,
    practice aside, and I gain no extra ones.
11. A finished round's line never changes, and agrees with its review.
12. Nothing shown about an unfinished round gives away its fault.
13. Practice changes neither my score nor my record, however often I play it.
14. A practice round has the same sheet, fault and number of edits as its case always has.
15. The game never erases what something else added to my record, within the limit that README.md
    gives.
16. An edit is spent only on the number that my whole text reads as, however I began it, and
    whether I typed or pasted it.

## Other rules
- A count may be set from 0 to 99, money from $0 to $999, and a rate from 0% to 100%, all in whole
  numbers. A percentage is rounded to the dollar, with halves away from zero.
- A number may be typed with its own $ or % sign. Other text, such as 2.5, is refused whole. The
  cursor stays in its cell until a number is accepted or dropped, and the arrows do nothing.
- On an input, any printable character but the sheet's own keys opens the cell, and begins its text.
  Those keys are `h`, `j`, `k`, `l`, `a`, `q`, `?`, and `r` if there's a record. A control key, such
  as Tab, is never part of the text.
- On an input, a paste opens the cell if need be, and adds to its text. Line breaks at the paste's
  end are ignored, and one between two numbers makes the text no number. It never acts as keys, so
  only my own Enter spends the edit. On another cell it's refused as a digit is, and in an
  accusation or on another screen it does nothing. All this needs a terminal that marks pastes.
- Spaces, tabs and line breaks around a number are ignored. A cell shows each of them as a space,
  and shows `?` for any other character that isn't printable or isn't one column wide.
- Each edit stays in place. Putting a number back costs an edit, and entering the number that a cell
  already has is refused.
- A case allows as many edits as the game's own solution takes, which is fewer than it has inputs.
  That solution is short but not always the shortest, and doesn't depend on the planted fault.
- A "pasted constant" replaces a whole formula, or a setting in it: a rate or the number of guests.
- A "wrong row" reads a cell, or a row's range, in the same columns and with the same opening
  value. It may be above or below, but mustn't depend on the formula that reads it. As in any
  spreadsheet, $20 and 20 guests are the same value, and 20% is 0.2.
- A row that began with another number is never a "wrong row", even if a zero hides the difference.
- A suspect is one wrong formula in one cell, and the suspects are the faults that could have been
  planted in the sheet. One that would take two edits to expose is never planted.
- The player may accuse at any time, once. Any total may be accused of any fault.
- A right answer is called lucky if a suspect with another cell or fault still fits. It's a win
  all the same.
- The review credits a suspect to the first edit that ruled it out.
- For a suspect that's left standing, the review suggests a first edit, or says that no one edit
  rules it out.
- A round was exposed at the first edit after which some total differed from what the right
  formulas give. It was sure at the first edit after which all the suspects still standing had the
  same cell and fault. Either may never happen, and neither depends on the accusation.
- An edit scrolls the notebook to its end.
- Cases are numbered from 0 to 4,294,967,295, and then from 0 again. They take turns at being an
  order form, a quarterly budget and an event budget.
- Without `--record`, nothing is saved, there's no logbook, and the score lasts until the player
  quits. With it, the score counts all the record's finished rounds.
- A round enters the record at its first accepted edit, or at its accusation, which finishes it.
- Each edit and accusation is saved before its result is shown. One that can't be saved is dropped
  at no cost, with the reason, and the player is back on the sheet. If the game is killed between
  the two, it counts, and its result is there when the round is opened again.
- Opening an unfinished round resumes it. Opening a finished case by its number is practice.
- `p` opens a case as practice: in any review, that review's case, even without a record, and in the
  logbook's list, the selected round's if it's finished. In an empty logbook it does nothing.
  It's refused for an unfinished round, where it would give free edits and then reveal the fault,
  and the logbook says to finish that round first.
- Practice starts with the opening numbers, an empty notebook and all of the case's edits, and ends
  in the usual review.
- `n` goes on from the case of the review that's in view, even a practice round's or one that's
  shown again from the logbook. It skips the record's finished cases.
- With no case number, the game resumes the unfinished round that was edited last. If there's none,
  it opens what `n` would after the round that was finished last, or else a random case.
- A missing record is created as the game starts. An empty file isn't a record. One that has been
  cut short, changed or added to is damaged. A game won't start on one that it may not write.
- A record that's moved, replaced, changed or added to while its game runs can't be saved to until
  it's back as it was. A copy that's put in its place isn't that record come back, so the player
  has to start the game again.
- The report and the logbook list rounds in the order that they entered the record. The logbook
  opens at the first.
- Leaving a round for another, or for practice, keeps its saved edits. A practice round is dropped.
- `--report` can't be given with `--record` or a case number.
