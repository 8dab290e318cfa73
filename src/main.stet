import cli
import io
import ./braille
import ./canvas { Canvas }
import ./hunt
import ./invent
import ./orbit { Budget, default_budget }
import ./oscillator { State, Tuning }
import ./palette
import ./paper { Diameter, Margin, Nib, Paper, Pens, Setup }
import ./pen { Figure, HalfLife, Turns }
import ./pendulum { Pendulum }
import ./plot
import ./plotter
import ./portrait
import ./survey { ClosedOrbit }
import ./svg { Layer }
import ./window { Radius }

// Draws pendulum figures with shifts and additions, and hunts for ornaments that rounding makes.
type Command =
  | draw(DrawOptions, PlotOptions)  // draw a harmonograph figure
  | hunt(HuntOptions, PlotOptions)  // search tiny amplitudes for ornaments
  // find the period of one starting point, and draw it
  | orbit(x: i32, y: i32, OrbitOptions, PlotOptions)
  | step(x: i32, y: i32, StepOptions)  // print the states that follow a starting point

const default_dots = 128
const default_pixels = 1200

type Side = Int where 8 <= it <= 8192

data DrawOptions {
  // SWING:RATE[:SIZE[:PHASE]], as in cw:2.01:80:90. A swing is x, y, cw or ccw. Leave out for a
  // surprise
  pendulums: List<Pendulum>,
  seed: Int?,                // with no pendulums, invent the same ones each time
  turns: Turns = 40,         // how long to draw, in swings of a pendulum of rate 1
  half_life: HalfLife = 16,  // how many turns it takes for the swings to halve
  undamped: Bool,            // turn the damping off
  out: cli.File?,            // save a PNG, or a plot if FILE ends in .svg
  size: Side?,               // the picture's width and height
}

data HuntOptions {
  shifts: List<Tuning>,             // as for step. Repeat it, or leave it out for a catalog
  radius: Radius = 32,              // start from every x and y from -N to N
  budget: Budget = default_budget,  // give up on an orbit after this many steps
  top: Size = 9,                    // how many ornaments to show
  out: cli.File?,                   // save them together as a PNG, or a plot if FILE ends in .svg
  size: Side?,                      // the picture's width
  dot: Diameter?,                   // the diameter of every circle in a plot
}

data OrbitOptions {
  shifts: Tuning,                   // as for step
  budget: Budget = default_budget,  // give up after this many steps
  out: cli.File?,                   // save a PNG, or a plot if FILE ends in .svg
  size: Side?,                      // the picture's width and height
  dot: Diameter?,                   // the diameter of every circle in a plot
}

data StepOptions {
  shifts: Tuning,   // 2,3 is x -= y >> 2, y += x >> 3. 1+4 or 1-4 in place of a shift is two copies
  count: Size = 1,  // how many steps to take
  back: Bool,       // undo steps
}

// These are optional, and have no defaults here, since it's a mistake to give one without an SVG.
data PlotOptions {
  paper: Paper?,    // a plot's paper: a4 (the default), a3, or WxH in millimetres, each 20 to 2000
  margin: Margin?,  // a plot's margin on every side, 15 by default
  nib: Nib?,        // the width of a plot's line, 0.3 by default
  pens: Pens?,      // how many pens share a plot, each with its own layer, 1 by default
}

Command is cli.Cli

DrawOptions is cli.Cli {
  pendulums as "PENDULUM",
  turns as "-t --turns N",
  half_life as "--half-life TURNS",
  out as "-o --out FILE"
}

HuntOptions is cli.Cli {
  shifts as "-s --shifts A,B",
  radius as "-r --radius N",
  budget as "-b --budget STEPS",
  top as "-n --top N",
  out as "-o --out FILE",
  dot as "--dot MM"
}

OrbitOptions is cli.Cli {
  shifts as "-s --shifts A,B",
  budget as "-b --budget STEPS",
  out as "-o --out FILE",
  dot as "--dot MM"
}

StepOptions is cli.Cli { shifts as "-s --shifts A,B", count as "-n --count N" }

PlotOptions is cli.Cli {
  paper as "--paper SIZE", margin as "--margin MM", nib as "--nib MM"
}

fn refuse(message: LogLine) -> never { fail cli.invalid("harmonograph", message) }

// Returns none if the output isn't an SVG.
fn PlotOptions.setup(self, out: cli.File?, size: Side?, dot: Diameter?) -> Setup? {
  if not (out is some(file) and file.text().lower_ascii().ends_with(".svg")) {
    if @paper is not none { refuse("--paper needs -o FILE.svg") }
    if @margin is not none { refuse("--margin needs -o FILE.svg") }
    if @nib is not none { refuse("--nib needs -o FILE.svg") }
    if @pens is not none { refuse("--pens needs -o FILE.svg") }
    if dot is not none { refuse("--dot needs -o FILE.svg") }
    return none
  }

  if size is not none {
    refuse("--size isn't for an SVG, which has the size of its --paper")
  }

  (sheet, margin) = (@paper else paper.a4, @margin else 15)
  if not sheet.has_room(margin) { refuse("--margin has to leave 10 mm of the paper each way") }
  Setup { paper: sheet, margin, nib: @nib else 0.3, pens: @pens else 1, dot }
}

type LeftRange { steps: Int }
type NotSaved { file: cli.File }

// The file that -o names, if there is one, has been saved.
spec fn has_saved(out: cli.File?) -> Bool {
  if out is some(file) {
    io.save(file.path()) returned _ or io.save_with(file.path()) returned _
  }
}

// With -o this is a failure, or a script would take an earlier picture for a new one.
fn draw_nothing(out: cli.File?) {
  if out is some(file) { fail NotSaved { file } }
}

// The side of the largest Braille picture that fits the terminal, with a few lines to spare.
fn fitting_dots() -> Size {
  if not Terminal.is_terminal(:output) { return default_dots }
  :ok(columns, rows) = Terminal.size(:output) else return default_dots
  Side.of(min(2 * columns, 4 * (rows - 3))) else default_dots
}

fn default_side(out: Path?) -> Size {
  if out is none { fitting_dots() } else { default_pixels }
}

fn show(sheet: Canvas, out: Path?) {
  if out is some(file) {
    io.save(file, palette.to_png(sheet))
  } else {
    Console.print(braille.render(sheet))
  }
}

fn save_plot(file: Path, setup: Setup, layers: [Layer]) {
  io.save_with(file, add => svg.write(setup, layers, add))
  for layer in layers { Console.print(layer.summary()) }
}

// Prints the pendulums too, so that the user can draw them again or adjust them.
fn invented_pendulums(seed: Int?) -> List<Pendulum> {
  pendulums = invent.pendulums(seed else Random.below(Int.max_value()))
  Console.print("draw {pendulums.map(one => "{one}").join(" ")}")
  pendulums
}

fn run_draw(options: DrawOptions, plotting: Setup?) {
  claim if succeeds { has_saved(options.out) }

  pendulums = if options.pendulums.is_empty() {
    invented_pendulums(options.seed)
  } else {
    options.pendulums
  }

  half_life: HalfLife? = if options.undamped { none } else { options.half_life }
  figure = Figure { pendulums, turns: options.turns, half_life }
  out = options.out?.path()
  if out is some(file) and plotting is some(setup) {
    save_plot(file, setup, plotter.figure_layers(figure, setup))
    return
  }

  medium: plot.Medium = if out is none { :braille } else { :png }
  show(plot.draw(figure, options.size else default_side(out), medium), out)
}

fn run_hunt(options: HuntOptions, plotting: Setup?) {
  claim if succeeds { has_saved(options.out) }

  tunings = if options.shifts.is_empty() { hunt.catalog() } else { Set.of(options.shifts).keys() }
  findings = hunt.hunt(tunings, options.radius, options.budget, options.top)
  Console.print(findings.summary(options.budget))
  if findings.best.is_empty() { return draw_nothing(options.out) }

  out = options.out?.path()
  side = options.size else default_side(out)
  Console.print("")
  for index, ornament in findings.best {
    Console.print(ornament.caption(index + 1))
    if out is none { show(portrait.draw(ornament.orbit, side), none) }
  }

  file = out else return
  orbits = findings.best.map(one => one.orbit)
  if plotting is some(setup) {
    save_plot(file, setup, plotter.gallery_layers(orbits, setup))
  } else {
    io.save(file, portrait.gallery(orbits, side))
  }
}

fn run_orbit(start: State, options: OrbitOptions, plotting: Setup?) {
  claim if succeeds { has_saved(options.out) }

  fate = orbit.fate_of(options.shifts, start, options.budget)
  Console.print("{fate}")
  :closed(period) = fate else return draw_nothing(options.out)
  closed = ClosedOrbit { tuning: options.shifts, start, period }
  out = options.out?.path()
  if out is some(file) and plotting is some(setup) {
    save_plot(file, setup, plotter.orbit_layers(closed, setup))
    return
  }

  show(portrait.draw(closed, options.size else default_side(out)), out)
}

fn run_step(start: State, options: StepOptions) {
  var state = start
  for taken in 0..options.count {
    next = if options.back { options.shifts.step_back(state) } else { options.shifts.step(state) }
    state = next else fail LeftRange { steps: taken + 1 }
    Console.print("{state}")
  }
}

spec fn Command.out(self) -> cli.File? {
  match self {
    :draw(options, _) => options.out
    :hunt(options, _) => options.out
    :orbit(_, _, options, _) => options.out
    :step(_, _, _) => none
  }
}

fn run(command: Command) {
  claim if succeeds { has_saved(command.out()) }

  match command {
    :draw(options, plotting) => run_draw(options, plotting.setup(options.out, options.size, none))
    :hunt(options, plotting) =>
      run_hunt(options, plotting.setup(options.out, options.size, options.dot))
    :orbit(x, y, options, plotting) =>
      run_orbit(State { x, y }, options, plotting.setup(options.out, options.size, options.dot))
    :step(x, y, options) => run_step(State { x, y }, options)
  }
}

fn main() -> u8 {
  command = cli.read<Command>("harmonograph") catch e { return cli.report(e) }
  if command is :draw(options, _)
      and options.seed is not none
      and not options.pendulums.is_empty() {
    return cli.report(cli.invalid("harmonograph", "give pendulums or --seed, but not both"))
  }

  run(command) catch e {
    return match e {
      cli.Error(mistake) => cli.report(mistake)
      LeftRange(left) => io.report(1, "harmonograph: step {left.steps} leaves the 32-bit range")
      NotSaved(unsaved) => io.report(
        1,
        "harmonograph: there's nothing to draw, so nothing was saved to {unsaved.file}",
      )
      plotter.Refusal(reason) => io.report(1, "harmonograph: {reason}")
      io.Error(reason) => io.report(1, "harmonograph: {reason}")
    }
  }

  0
}
