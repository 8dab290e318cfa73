# Reviews

## 2027-01-06, at d92dd71: no bug found

### What was tried
- About 4,100 random hunts, against a plain survey written in C, for their totals and their time. They
  had shifts up to 31, radii up to 2,000, and budgets from 1 to 2^63 - 1. Hunts that took the survey over
  400 million steps or 2 s were skipped. `compare 20270106 3000` found no wrong ornament either.
- 200 hunts of several tunings, with one given twice, against the same tunings hunted one by one. Each
  last caption was run, and each PNG's checksums and length were checked.
- About 1,500 plots of orbits and galleries, at the limits of paper, margin, nib and pens, for their
  numbers of circles and their margins. With `--dot`, 2,671 more changed only their radii, and 2,034
  were rightly refused and left the file alone. These took in the largest that fits, and 0.01 mm more.
- 127 plotted figures, against a separate model of the pen. Each stroke passed within 0.05 mm of every
  position in order, and had the right span and the reported length.
- Saving through links (dangling and looping too), to a pipe, a folder, a full device and odd names, with
  a write cut short, from four runs at once, and on one core.
- Odd numbers for the options, the ends of the 32-bit range, a radius of 32,767, a size of 8,192, a
  period of a billion, and 100,000 undamped swings, which is far past the proved 4,000.

### For the owner to decide
README.md or NOTES.md allows each of these, but they could hurt a user. The worst is first.
1. **`--dot` can't make a faint orbit heavier.** `orbit 9000 0 -s 0,0 -o a.svg` has six circles that are
   0.008 mm across, and refuses every `--dot`. The ticket's `--dot 0.6` is refused for
   `orbit -128 -128 -s 0+6,0-6`, the second best of README's `hunt --radius 128`, which takes 0.35 at
   most. The ticket has no such refusal. This is the open question in NOTES.md.
2. **An old plot can pass for a new one.** `orbit -32 -32 -s 0-3,1-4 -b 2105 -o a.svg` says
   "unresolved", exits with 0, and leaves an earlier a.svg there without saying so. A script would go on
   to plot it. `hunt -n 0 -o a.svg` also exits with 0 and leaves it.
3. **A "such as" command can give another answer.** `hunt -r 8 -s 0-3,1-4 -b 100` names
   `orbit -8 -8 -s 0-3,1-4` as unresolved. That has no `-b 100`, so running it prints "period 606".
4. **Pendulums that cancel are plotted as enlarged rounding errors.**
   `draw cw:1 cw:1:100:180 -o a.svg` should stand still, and draws 11.2 m with no warning.
5. **A fast pendulum plots as a polygon.** `draw cw:100 --undamped -t 1 -o a.svg` has 41 sides to a
   circle, each 14 mm long and 0.26 mm inside the curve. The promised 0.05 mm is measured from those sides.
6. **Any name but `.svg` gets a PNG.** `draw --seed 15 -o flower.pdf` writes one, with no warning.
7. **A hunt with very large shifts is a long, silent wait.** `hunt -s 0,31 -r 512` has a million starts
   and takes 34 s, since it has 132 billion steps.
