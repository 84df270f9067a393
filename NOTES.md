# Notes

## Open questions
- SPEC.md says that a fault changes a result "for at least one permitted input". That could mean
  one edit, or any set of values. The game takes the stricter reading: a single edit to the opening
  sheet is enough.
- SPEC.md doesn't say who the suspects are. Here a suspect is one particular wrong formula in one
  cell, and the suspects are all the faults that the game could have planted in that sheet.

## Rules that must always hold
1. The sheet looks perfectly right when a round opens: the fault changes none of its numbers.
2. The fault can be exposed: some permitted edit makes it change a number that I can see.
3. I never need luck: my edits are enough to find the cell and the fault, whichever was planted.
4. The formulas stay fixed throughout a round.
5. I get exactly the edits that I was promised, and one that's refused costs me nothing.
6. The review rules out a suspect only when it would have produced different numbers from those
   that I saw, so it never rules out the real fault.
7. I win when I name the right cell and the right fault, and only then.
