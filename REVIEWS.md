# Reviews

## 2027-01-06, at d92dd71: no bug found

### What was tried
- About 4,100 random hunts, against a plain survey written in C, for their totals and their time. They
  had shifts up to 31, radii up to 2,000, and budgets from 1 to 2^63 - 1. Hunts that took the survey over
  400 million steps or 2 s were skipped. `compare 20270106 3000` found no wrong ornament either.
- 200 hunts of several tunings, with one given twice, against the same tunings hunted one by one. Each
  last caption was run, and each PNG's checksums and length were checked.
- About 1,500 plots of orbits and galleries, at the limits of paper, margin, nib and pens, for their
  numbers of circles and their margins. With `--dot`, 2,671 more changed only their radii, and 2,034
  were rightly refused and left the file alone. These took in the largest that fits, and 0.01 mm more.
- 127 plotted figures, against a separate model of the pen. Each stroke passed within 0.05 mm of every
  position in order, and had the right span and the reported length.
- Saving through links (dangling and looping too), to a pipe, a folder, a full device and odd names, with
  a write cut short, from four runs at once, and on one core.
- Odd numbers for the options, the ends of the 32-bit range, a radius of 32,767, a size of 8,192, a
  period of a billion, and 100,000 undamped swings, which is far past the proved 4,000.

### For the owner to decide
README.md or NOTES.md allows each of these, but they could hurt a user. The worst is first.
1. **`--dot` can't make a faint orbit heavier.** `orbit 9000 0 -s 0,0 -o a.svg` has six circles that are
   0.008 mm across, and refuses every `--dot`. The ticket's `--dot 0.6` is refused for
   `orbit -128 -128 -s 0+6,0-6`, the second best of README's `hunt --radius 128`, which takes 0.35 at
   most. The ticket has no such refusal. This is the open question in NOTES.md.
2. **An old plot can pass for a new one.** `orbit -32 -32 -s 0-3,1-4 -b 2105 -o a.svg` says
   "unresolved", exits with 0, and leaves an earlier a.svg there without saying so. A script would go on
   to plot it. `hunt -n 0 -o a.svg` also exits with 0 and leaves it.
3. **A "such as" command can give another answer.** `hunt -r 8 -s 0-3,1-4 -b 100` names
   `orbit -8 -8 -s 0-3,1-4` as unresolved. That has no `-b 100`, so running it prints "period 606".
4. **Pendulums that cancel are plotted as enlarged rounding errors.**
   `draw cw:1 cw:1:100:180 -o a.svg` should stand still, and draws 11.2 m with no warning.
5. **A fast pendulum plots as a polygon.** `draw cw:100 --undamped -t 1 -o a.svg` has 41 sides to a
   circle, each 14 mm long and 0.26 mm inside the curve. The promised 0.05 mm is measured from those sides.
6. **Any name but `.svg` gets a PNG.** `draw --seed 15 -o flower.pdf` writes one, with no warning.
7. **A hunt with very large shifts is a long, silent wait.** `hunt -s 0,31 -r 512` has a million starts
   and takes 34 s, since it has 132 billion steps.

## 2027-01-07, at 41d4e57: one bug

### The bug
**With a generous `--budget`, a hunt of a few million steps can take many minutes.**

    hunt -s 6+21,0+8 -r 512 -b 1000000000000

- **The right answer** is 1,050,625 starting points, 14,213,012 steps, 575 closed orbits, a longest period
  of 6,561,641, and no unresolved start. It should take seconds, by SPEC.md and rule 6 of NOTES.md. A plain
  survey in C finds it in 0.2 s with that budget, and the program does in 0.14 s with `-b 10000000`.
- **The program** kept a core busy and printed nothing for 20 minutes, and then I stopped it. It takes 5 s
  with `-b 1000000000`, and 49 s with `-b 10000000000`, for the same totals.
- **A user could well do this.** The default budget leaves 280,147 of those starts unresolved, and the
  obvious way to settle them is a budget that's too large to matter.
- **Nothing allows it.** README.md and NOTES.md say that a large budget costs time for a start that's
  unresolved, or whose period is shown. Here none is unresolved, and no period is over 7 million.

These do the same. Each has no unresolved start, and its time is the processor's, with `-b 1000000000000`.

| Hunt | Steps | Time |
|-|-:|-:|
| `hunt -s 2+3,1+5 -r 256` | 774,653 | 170 s. The default budget prints the very same in 0.01 s. |
| `hunt -s 6+16,0+1 -r 256` | 5,640,227 | 132 s |
| `hunt -s 5+6,0+4 -r 200` | 2,520,232 | 36 s |
| `hunt -s 5+13,0+10 -r 500` | 5,983,394 | 21 s |

It's rare. I ran about 83,000 random hunts, some of them repeats, that left nothing unresolved at a budget
of 1 or 10 million. With the largest budget, eight took over 10 s, and the rest printed the same report.
The catalog took at most 6 s with `-b 1000000000000`, at about 120 radii up to 1,000.

### What else was tried
I found no wrong answer in any of these.
- 251 large hunts of the kinds that the last review skipped, with radii up to 23,170 and up to 11 billion
  steps. Their totals, "such as" lines, scores and captions were compared with a survey in C. Another 16
  took too long to compare.
- 7,884 smaller hunts, compared in the same way. Their second shifts were 7 to 31 above the first, where
  `compare` stops at 8, and some had a budget of just the longest period, or one less.
- The pixels and Braille dots of 400 orbits, against a model. Galleries' tiles, against their captions'
  own pictures. Ten sizes of terminal, from 0 by 0 up.
- 1,500 runs of `step`, forward and back, against the formula, including at the ends of the range.
- 90 plots of 300,000 to a million circles, on tiny, huge and narrow paper. None took 2 s.
- A `--top` of up to 2^56, extreme seeds and half-lives, and six reports and files under valgrind, which
  has no AVX-512.

### For the owner to decide
The last review's seven still stand, and these are new.
1. **Drawing a hunt's ornaments can take far longer than finding them.**
   `hunt -s 24-31,16+18 -r 29 -b 1000000000` takes 33 s, and 3 s with `-n 0`. Its nine pictures have 100
   million states each, and NOTES.md says that a picture uses all of them.
2. **`--half-life` is ignored with `--undamped`.** `draw x:1 --half-life 1 --undamped` gives no warning,
   though `--seed` with pendulums, or `--size` with an SVG, is refused.
