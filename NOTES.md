# Notes

## Open questions about the spec
- Must the bitmap have a bit for every starting point? I read it as the means of tracing each closed
  orbit once. So in most hunts it covers only a strip that every orbit through the window has to
  cross. An orbit that may win a place is stepped again to score it, as it is to draw it.
  A tuning is also searched again if its sweep has to start over or give way to a survey, or to
  fill the places that are left.
- May "a shifted copy" be the sum of two? With one copy, nearly every orbit is a plain ring. So each
  half of a step may add or subtract a second, finer copy. The spec's plain step is the case with none.
- "A few hundred million steps" is read as the size of a whole hunt, and "the step budget" as a limit
  for each orbit.

## Rules that must always hold
1. An undamped step can be undone exactly.
2. A period that I'm shown is the number of steps until the start first returns, as plain stepping finds.
3. An orbit that outruns the budget or the integer range is called unresolved, and no other is.
4. A hunt accounts for every starting point, and traces each closed orbit once.
5. Only shifts and additions move the pen, and damping never widens a swing.
6. A hunt of a million starting points and a few hundred million steps takes seconds.
7. A sweep reports exactly what the plain survey would, on any number of cores.
8. No coordinate ever wraps, in a vector lane or a pendulum.

## Other rules
- Shifts round down, so an orbit's centre is usually off the origin, and far off for a large shift.
- A period that equals the budget counts as closed.
- An unresolved orbit is an answer, so `orbit` and `hunt` exit with 0. It's never drawn, and if there's
  nothing to draw, no file is written.
- A wrong command line exits with 2. A file that can't be saved, or a `step` that leaves the range,
  exits with 1.
- `-o` always writes a PNG, whatever the name, and replaces a file that's there. It refuses a named
  pipe. With /dev/stdout, anything else that the command prints is mixed in with the PNG.
- The "such as" line and an invented figure's line leave out the other options, such as `-b` or `-t`.
- A figure is enlarged to fill its picture, so pendulums that cancel show their rounding errors.
- A hunt counts unresolved starting points and not orbits, and names the first with its reason.
- A hunt's steps are the plain survey's: each closed orbit once, and a walk from each unresolved start
  that's still unvisited, in row order, until the budget ends or it meets a visited start. A sweep
  takes somewhat more, and doesn't count them.
- Each start whose period or reason a sweep shows is stepped once more by itself, so a very large
  budget can add that many steps to the wait.
- A tuning that's given twice is searched once.
- Every tuning's best ornament is listed before any tuning's second best, so scores can rise down the
  list. A tuning shows one ornament for each period, since many have mirror images.
- An orbit's score comes from its first 1,048,576 states. Its period and picture use all of them.
- An ornament is drawn with its ellipse straightened into a circle, and colored by distance from the
  centre. A figure is colored by time.
- A gallery is in reading order. It's made wider than `--size` if an ornament would get no pixel.
- To bound memory, a radius is at most 32,767 (a bitmap of up to 512 MB for each core), and a picture
  8,192 pixels wide.
- Shifts are 0 to 31, and a second copy's shift is larger than the first's. Rates are 0.001 to 100.
