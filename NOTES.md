# Notes

## Rules that must always hold
1. An undamped step can be undone exactly.
2. A period that I'm shown is the number of steps until the start first returns, as plain stepping finds.
3. An orbit that outruns the budget or the integer range is called unresolved, and no other is. A period
   that equals the budget counts as closed.
4. A hunt accounts for every starting point, and traces each closed orbit once.
5. Only shifts and additions move the pen, and damping never widens a swing.
6. A hunt of a million starting points and a few hundred million steps takes seconds. A budget larger
   than any of its orbits needs never turns a hunt of seconds into one of minutes.
7. A sweep reports exactly what the plain survey would, on any number of cores.
8. No coordinate ever wraps, in a vector lane or a pendulum.
9. The plot is the drawing: a stroke never strays over 0.05 mm from the pen's path or skips any of
   it, and every state of a plotted orbit has exactly one circle. A still figure's path is one point.
10. No ink falls outside a plot's margins.
11. The same drawing and options give the same file, on any number of cores.
12. With `--dot`, every circle has exactly the diameter that I asked for, and the pen, order and place
    that it has without `--dot`. If that would break rule 10, all the centres move toward the paper's
    centre by one factor, until the outermost ink touches the margin. That factor may be 0. A gallery
    moves as a whole, and an ornament's ink may reach into the next cell.
13. If I give `-o` and the command exits with 0, it has saved the last file that I named, unless I
    asked for `--help`. With nothing to draw, it prints its usual text, says on standard error that
    nothing was saved to that file, leaves any file as it was, and exits with 1.
14. Every `orbit` command that a hunt prints gives the period or the reason that's printed beside it.

## Other rules

### Readings of the spec that the owner has settled
- The bitmap is the means of tracing each closed orbit once, and needn't have a bit for every start.
  An orbit may be stepped again to score, confirm or draw it.
- "A shifted copy" may be the sum or the difference of two.
- "The step budget" is a limit for each orbit, and "a few hundred million steps" is a whole hunt.

### The command line
- A wrong command line exits with 2. That includes `--seed` with pendulums, which is reported before
  the next three: a plot's option without an SVG, `--size` with one, and a margin that leaves too
  little room, even if it's the default.
- A file that can't be saved, or a `step` that leaves the range, exits with 1.
- An unresolved orbit is an answer, so without `-o`, `orbit` and `hunt` exit with 0. It's never drawn.
- `-o` writes an SVG if the name ends in `.svg`, in any letter case, and a PNG for any other name. It
  replaces a file that's there, and refuses a named pipe. With /dev/stdout, anything else that the
  command prints is mixed in with the PNG.
- Shifts are 0 to 31, and a second copy's shift is larger than the first's. Rates are 0.001 to 100.
- To bound memory, a radius is at most 32,767 (a bitmap of up to 512 MB for each core), and a picture
  8,192 pixels wide.
- An invented figure's line leaves out the other options, such as `-t`.

### Hunts
- Shifts round down, so an orbit's centre is usually off the origin, and far off for a large shift.
- A tuning that's given twice is searched once.
- A hunt counts unresolved starting points and not orbits. Its "such as" line names the first with its
  reason, and has `-b` and the hunt's budget after the shifts, unless that's the default.
- A hunt's steps are the plain survey's: each closed orbit once, and a walk from each unresolved start
  that's still unvisited, in row order, until the budget ends or it meets a visited start. A sweep
  takes somewhat more, and doesn't count them.
- Each start whose period or reason a sweep shows is stepped once more by itself, so a very large
  budget can add that many steps to the wait.
- Every tuning's best ornament is listed before any tuning's second best, so scores can rise down the
  list. A tuning shows one ornament for each period, since many have mirror images.
- An orbit's score comes from its first 1,048,576 states. Its period and picture use all of them.

### Pictures
- An ornament is drawn with its ellipse straightened into a circle, and colored by distance from the
  centre. A figure is colored by time.
- A gallery is in reading order. It's made wider than `--size` if an ornament would get no pixel.

### Plots
- A plot is the PNG's way up and unstretched, and the paper is never turned to suit it. It's fitted
  with its nib inside the margins, less a thousandth of a millimetre for rounding.
- The pen's path is the PNG's: a straight line in each of a turn's 4,118 ticks. Pens get exactly equal
  spans of time, so one may take over partway along such a line.
- A reported length is that of the stroke in the file, and has no commas.
- Without `--dot`, a circle's radius is 0.4 of a state, and at least 0.001 mm. An ornament is fitted to
  its paper or its cell with those circles.
- Pens share the PNG's whole range of colors, which is at least one state wide. So a thinner ring
  leaves the outer pens out.
- A plotted gallery has the PNG's columns, in square cells. Each ornament is fitted to nine tenths of
  its cell's side, even if it's the only one, and has its own bands.
- A plot that's refused prints the usual text, leaves any file as it was, and exits with 1. The message
  gives the first reason that applies: too many circles, then small cells, then a `--dot` that's too wide.
