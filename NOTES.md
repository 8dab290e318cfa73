# Notes

## Open questions about the spec
- May "a shifted copy" be the sum of two? With one copy, nearly every orbit is a plain ring. So each
  half of a step may add or subtract a second, finer copy. The spec's plain step is the case with none.
- "A few hundred million steps" is read as the size of a whole hunt, and "the step budget" as a limit
  for each orbit.

## Rules that must always hold
1. An undamped step can be undone exactly.
2. A period that I'm shown is the number of steps until the start first returns, as plain stepping finds.
3. An orbit that outruns the budget or the integer range is called unresolved, and no other is.
4. A hunt accounts for every starting point, and traces each closed orbit once.
5. Only shifts and additions move the pen, and damping never widens a swing.
6. A hunt of a million starting points and a few hundred million steps takes seconds.
