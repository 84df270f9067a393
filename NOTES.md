# Notes

## Open questions
- SPEC.md says that a fault changes a result "for at least one permitted input". That could mean
  one edit, or any set of values. The game takes the stricter reading: a single edit to the opening
  sheet is enough.
- SPEC.md doesn't say who the suspects are. Here a suspect is one particular wrong formula in one
  cell, and the suspects are all the faults that the game could have planted in that sheet. So "no
  other answer" leaves out a slip that takes two edits to expose. The briefing says so.
- Should a "wrong row" also include one that a zero hides, such as =B2*C3 where B2 is 0 and the
  prices differ? Here it doesn't, and the briefing says that the row began with the same number.
  Including them would add suspects to every order form and most event budgets. Some cases would
  need more edits: in case 35, the solution doesn't tell D5 =B5+C5*B5 from the planted =0.

## Rules that must always hold
1. The sheet looks perfectly right when a round opens: the fault changes none of its numbers.
2. The fault can be exposed: some permitted edit makes it change a number that I can see.
3. I never need luck: my edits are enough to find the cell and the fault, whichever was planted.
4. The formulas stay fixed throughout a round.
5. I get exactly the edits that I was promised, and one that's refused costs me nothing.
6. The review rules out a suspect only when it would have produced different numbers from those
   that I saw, so it never rules out the real fault.
7. I win when I name the right cell and the right fault, and only then.
8. The game never says whether a total is right, or which formula is wrong, until the review.
9. An edit that the review suggests for testing a suspect would really have ruled it out.

## Other rules
- A count may be set from 0 to 99, money from $0 to $999, and a rate from 0% to 100%, all in whole
  numbers. A percentage is rounded to the dollar, with halves away from zero.
- A number may be typed with its own $ or % sign. Other text, such as 2.5, is refused whole. The
  cursor stays in its cell until a number is accepted or dropped.
- Each edit stays in place. Putting a number back costs an edit, and entering the number that a cell
  already has is refused.
- A case allows as many edits as the game's own solution takes, which is fewer than it has inputs.
  That solution is short but not always the shortest, and doesn't depend on the planted fault.
- A "pasted constant" replaces a whole formula, or a setting in it: a rate or the number of guests.
- A "wrong row" reads a cell, or a row's range, in the same columns and with the same opening
  value. It may be above or below, but mustn't depend on the formula that reads it. As in any
  spreadsheet, $20 and 20 guests are the same value, and 20% is 0.2.
- A fault that would take two edits to expose is never planted, and isn't a suspect.
- The player may accuse at any time, once. Any total may be accused of any fault.
- A right answer is called lucky if a suspect with another cell or fault still fits. It's a win
  all the same.
- The review credits a suspect to the first edit that ruled it out.
- For a suspect that's left standing, the review suggests a first edit, or says that no one edit
  rules it out.
- An edit scrolls the notebook to its end.
- Cases are numbered from 0 to 4,294,967,295, and then from 0 again. They take turns at being an
  order form, a quarterly budget and an event budget.
- Nothing is saved. The score lasts until the player quits.
