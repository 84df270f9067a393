# Notes

## Open questions
None.

## Rules that must always hold
1. The sheet looks perfectly right when a round opens: the fault changes none of its numbers.
2. The fault can be exposed: some permitted edit makes it change a number that I can see.
3. I never need luck: my edits are enough to find the cell and the fault, whichever was planted.
4. The formulas stay fixed throughout a round.
5. I get exactly the edits that I was promised, and one that's refused costs me nothing.
6. The review rules out a suspect only when it would have produced different numbers from those
   that I saw, so it never rules out the real fault.
7. I win when I name the right cell and the right fault, and only then.
8. Until a round's review, nothing gives away its fault or says whether a total is right. That goes
   for the logbook and the report too.
9. An edit that the review suggests for testing a suspect would really have ruled it out.
10. However the game is stopped, my record keeps every edit and accusation whose result I saw,
    practice aside, and I gain no extra ones.
11. A finished round's line never changes, and agrees with its review.
12. Practice changes neither my score nor my record, however often I play it.
13. A practice round has the same sheet, fault and number of edits as its case always has.
14. The game never erases what something else added to my record, within the limits that README.md
    gives.
15. An edit is spent only on the number that my whole text reads as, however I began it, and
    whether I typed or pasted it.

## Other rules

### Cases and suspects
- Cases are numbered from 0 to 4,294,967,295, and then from 0 again. They take turns at being an
  order form, a quarterly budget and an event budget.
- A count may be set from 0 to 99, money from $0 to $999, and a rate from 0% to 100%, all in whole
  numbers. A percentage is rounded to the dollar, with halves away from zero.
- A case allows as many edits as the game's own solution takes, which is fewer than it has inputs.
  That solution is short but not always the shortest.
- A suspect is one wrong formula in one cell. One that would take two edits to expose is never
  planted, and so is no suspect.
- A "pasted constant" replaces a whole formula, or a setting in it: a rate or the number of guests.
- A "wrong row" reads a cell, or a row's range, in the same columns and with the same opening value,
  and never one with another value, even if a zero hides the difference. It may be above or below,
  but mustn't depend on the formula that reads it. As in any spreadsheet, $20 and 20 guests are the
  same value, and 20% is 0.2.

### A cell's text
- On an input, any printable character but the sheet's own keys opens the cell, and begins its text.
  Those keys are `h`, `j`, `k`, `l`, `a`, `q`, `?`, and `r` if there's a record. A control key, such
  as Tab, is never part of the text. The arrows do nothing until the text is accepted or dropped.
- On an input, a paste opens the cell if need be, and adds to its text, without any line breaks at
  its end. It never acts as keys. On another cell it's refused as a digit is, and in an accusation
  or on another screen it does nothing. All this needs a terminal that marks pastes.
- A number may have its own $ or % sign, and spaces, tabs and line breaks around it. Other text,
  such as 2.5 or two numbers on two lines, is refused whole.
- A cell shows a tab or a line break as a space, and `?` for any other character that isn't
  printable or isn't one column wide.

### A round and its review
- Each edit stays in place, and scrolls the notebook to its end. Putting a number back costs an
  edit, and entering the number that a cell already has is refused.
- The player may accuse at any time, once. Any total may be accused of any fault.
- The review credits a suspect to the first edit that ruled it out. For one that's left standing, it
  suggests a first edit, or says that no one edit rules it out.
- `n` goes on from the case of the review that's in view, even a practice round's or one that's
  shown again from the logbook.

### The record
- A round enters the record at its first accepted edit, or at its accusation. The report and the
  logbook list rounds in that order, and the logbook opens at the first.
- With no case number, the game resumes the unfinished round that was edited last. If there's none,
  it opens what `n` would after the round that was finished last, or else a random case.
- A practice round is dropped when the player leaves it for another round.
- A move that can't be saved leaves the player on the sheet, with the reason. If the game is killed
  after a save and before its result is shown, the move counts.
- A missing record is created as the game starts. An empty file isn't a record, and one that has
  been cut short or changed is damaged. A game won't start on one that it may not write.
- A record that's moved, replaced or changed while its game runs can't be saved to until it's back
  as it was. A copy that's put in its place isn't that record come back, so the player has to start
  the game again.
- `--report` can't be given with `--record` or a case number.
