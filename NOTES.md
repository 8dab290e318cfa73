# Notes

## Open questions about the spec
None is open.

The owner has settled these:
- The bitmap is the means of tracing each closed orbit once, and needn't have a bit for every start.
  An orbit may be stepped again to score, confirm or draw it.
- "A shifted copy" may be the sum or the difference of two.
- "The step budget" is a limit for each orbit, and "a few hundred million steps" is a whole hunt.
- When `--dot` would put ink in a margin, the drawing shrinks to make room.

## Rules that must always hold
1. An undamped step can be undone exactly.
2. A period that I'm shown is the number of steps until the start first returns, as plain stepping finds.
3. An orbit that outruns the budget or the integer range is called unresolved, and no other is.
4. A hunt accounts for every starting point, and traces each closed orbit once.
5. Only shifts and additions move the pen, and damping never widens a swing.
6. A hunt of a million starting points and a few hundred million steps takes seconds.
7. A sweep reports exactly what the plain survey would, on any number of cores.
8. No coordinate ever wraps, in a vector lane or a pendulum.
9. The plot is the drawing: a stroke never strays over 0.05 mm from the pen's path or skips any of
   it, and every state of a plotted orbit has exactly one circle. A still figure's path is one point.
10. No ink falls outside a plot's margins.
11. The same drawing and options give the same file, on any number of cores.
12. In a plot saved with `--dot`, every circle has exactly the diameter that I asked for, and the
    pen and order that it has without `--dot`. It has the same place too, unless the drawing has to
    shrink to keep rule 10.
13. A budget larger than any of its orbits needs never turns a hunt of seconds into one of minutes.
14. If I give `-o` and the command exits with 0, it has saved that file.
15. Every `orbit` command that a hunt prints gives the period or the reason that's printed beside it.

## Other rules
- Shifts round down, so an orbit's centre is usually off the origin, and far off for a large shift.
- A period that equals the budget counts as closed.
- An unresolved orbit is an answer, so without `-o`, `orbit` and `hunt` exit with 0. It's never drawn.
- With `-o` and nothing to draw, a command prints its usual text, says on standard error that nothing
  was saved to that file, leaves any file as it was, and exits with 1.
- `--help` only prints the help, even with `-o`. If `-o` is given twice, the last one counts.
- A wrong command line exits with 2. A file that can't be saved, or a `step` that leaves the range,
  exits with 1.
- `-o` writes an SVG if the name ends in `.svg`, in any letter case, and a PNG for any other name. It
  replaces a file that's there, and refuses a named pipe. With /dev/stdout, anything else that the
  command prints is mixed in with the PNG.
- The "such as" line has `-b` and the hunt's budget after the shifts, unless that's the default.
- An invented figure's line leaves out the other options, such as `-t`.
- A figure is enlarged to fill its picture, unless it's under README.md's limit and so stands still.
- A hunt counts unresolved starting points and not orbits, and names the first with its reason.
- A hunt's steps are the plain survey's: each closed orbit once, and a walk from each unresolved start
  that's still unvisited, in row order, until the budget ends or it meets a visited start. A sweep
  takes somewhat more, and doesn't count them.
- Each start whose period or reason a sweep shows is stepped once more by itself, so a very large
  budget can add that many steps to the wait.
- A tuning that's given twice is searched once.
- Every tuning's best ornament is listed before any tuning's second best, so scores can rise down the
  list. A tuning shows one ornament for each period, since many have mirror images.
- An orbit's score comes from its first 1,048,576 states. Its period and picture use all of them.
- An ornament is drawn with its ellipse straightened into a circle, and colored by distance from the
  centre. A figure is colored by time.
- A gallery is in reading order. It's made wider than `--size` if an ornament would get no pixel.
- To bound memory, a radius is at most 32,767 (a bitmap of up to 512 MB for each core), and a picture
  8,192 pixels wide.
- Shifts are 0 to 31, and a second copy's shift is larger than the first's. Rates are 0.001 to 100.
- A plot's option without an SVG, `--size` with one, and margins that leave under 10 mm either way are
  a wrong command line. That goes for the default margin too.
- A plot is the PNG's way up, unstretched, centred, and as large as fits with its nib inside the
  margins, less a thousandth of a millimetre for rounding. The paper is never turned to suit it.
- The pen's path is the PNG's: a straight line in each of a turn's 4,118 ticks. Pens get exactly equal
  spans of time, so one may take over partway along such a line.
- A reported length is that of the stroke in the file, and has no commas.
- Without `--dot`, a circle's radius is 0.4 of a state, and at least 0.001 mm. An ornament is fitted to
  its paper or its cell with those circles, whatever `--dot` is.
- Pens share the PNG's whole range of colors, which is at least one state wide. So a thinner ring
  leaves the outer pens out. A pen that draws nothing has no layer and no line in the report.
- A plotted gallery has the PNG's columns, in square cells. Each ornament's ink takes nine tenths of
  its cell's side, even if it's the only one, and it has its own bands. With `--dot`, its ink may take
  less or more, and may reach into the next cell.
- A plot of over 1,000,000 circles, or with cells under 10 mm, is refused after the usual text. That
  exits with 1, and leaves any file as it was. If both apply, the message is about the circles.
- If a `--dot` would put ink in a margin, all the centres move toward the paper's centre by one factor,
  until the outermost ink touches the margin. That goes for a whole gallery too. The factor may be 0.
- A `--dot` is refused if it and the nib together are more than the room between the margins, either
  way. That's done like the other two refusals, which come first, and the message gives the largest
  that fits.
