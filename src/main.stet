import cli
import io
import ./braille
import ./canvas { Canvas }
import ./hunt
import ./invent
import ./orbit { Budget, ClosedOrbit, default_budget }
import ./oscillator { State, Tuning }
import ./painter
import ./palette
import ./paper { Diameter, Margin, Nib, Paper, Pens, Setup }
import ./pen { Figure, HalfLife, Turns }
import ./pendulum { Pendulum }
import ./plotter
import ./portrait
import ./report
import ./svg { Layer }
import ./window { Radius }

// Draws pendulum figures with shifts and additions, and hunts for ornaments that rounding makes.
type Command =
  | draw(DrawOptions, PlotOptions)  // draw a harmonograph figure
  | hunt(HuntOptions, PlotOptions)  // search tiny amplitudes for ornaments
  // find the period of one starting point, and draw it
  | orbit(x: i32, y: i32, OrbitOptions, PlotOptions)
  | step(x: i32, y: i32, StepOptions)  // print the states that follow a starting point

const default_dots = 128
const default_pixels = 1200

type Side = Int where 8 <= it <= 8192

data DrawOptions {
  // SWING:RATE[:SIZE[:PHASE]], as in cw:2.01:80:90. A swing is x, y, cw or ccw. Leave out for a
  // surprise
  pendulums: List<Pendulum>,
  seed: Int?,                // with no pendulums, invent the same ones each time
  turns: Turns = 40,         // how long to draw, in swings of a pendulum of rate 1
  half_life: HalfLife = 16,  // how many turns it takes for the swings to halve
  undamped: Bool,            // turn the damping off
  out: cli.File?,            // save a PNG, or a plot if FILE ends in .svg
  size: Side?,               // the picture's width and height
}

data HuntOptions {
  shifts: List<Tuning>,             // as for step. Repeat it, or leave it out for a catalog
  radius: Radius = 32,              // start from every x and y from -N to N
  budget: Budget = default_budget,  // give up on an orbit after this many steps
  top: Size = 9,                    // how many ornaments to show
  out: cli.File?,                   // save them together as a PNG, or a plot if FILE ends in .svg
  size: Side?,                      // the picture's width
  dot: Diameter?,                   // the diameter of every circle in a plot
}

data OrbitOptions {
  shifts: Tuning,                   // as for step
  budget: Budget = default_budget,  // give up after this many steps
  out: cli.File?,                   // save a PNG, or a plot if FILE ends in .svg
  size: Side?,                      // the picture's width and height
  dot: Diameter?,                   // the diameter of every circle in a plot
}

data StepOptions {
  shifts: Tuning,   // 2,3 is x -= y >> 2, y += x >> 3. 1+4 or 1-4 in place of a shift is two copies
  count: Size = 1,  // how many steps to take
  back: Bool,       // undo steps
}

// These are optional, and have no defaults here, since it's a mistake to give one without an SVG.
data PlotOptions {
  paper: Paper?,    // a plot's paper: a4 (the default), a3, or WxH in millimetres, each 20 to 2000
  margin: Margin?,  // a plot's margin on every side, 15 by default
  nib: Nib?,        // the width of a plot's line, 0.3 by default
  pens: Pens?,      // how many pens share a plot, each with its own layer, 1 by default
}

Command is cli.Cli

DrawOptions is cli.Cli {
  pendulums as "PENDULUM",
  turns as "-t --turns N",
  half_life as "--half-life TURNS",
  out as "-o --out FILE"
}

HuntOptions is cli.Cli {
  shifts as "-s --shifts A,B",
  radius as "-r --radius N",
  budget as "-b --budget STEPS",
  top as "-n --top N",
  out as "-o --out FILE",
  dot as "--dot MM"
}

OrbitOptions is cli.Cli {
  shifts as "-s --shifts A,B",
  budget as "-b --budget STEPS",
  out as "-o --out FILE",
  dot as "--dot MM"
}

StepOptions is cli.Cli { shifts as "-s --shifts A,B", count as "-n --count N" }

PlotOptions is cli.Cli {
  paper as "--paper SIZE", margin as "--margin MM", nib as "--nib MM"
}

fn refuse(message: LogLine) -> never { fail cli.invalid("harmonograph", message) }

// Where a drawing goes. With no size, a picture is fitted to the terminal when it's drawn.
type Destination =
  | terminal(size: Side?)
  | png(file: cli.File, side: Side)
  | plot(file: cli.File, setup: Setup)

spec fn Destination.file(self) -> cli.File? {
  match self {
    :terminal(_) => none
    :png(file, _) | :plot(file, _) => file
  }
}

fn PlotOptions.setup(self, dot: Diameter?) -> Setup {
  (sheet, margin) = (@paper else paper.a4, @margin else 15)
  if not sheet.has_room(margin) { refuse("--margin has to leave 10 mm of the paper each way") }
  Setup { paper: sheet, margin, nib: @nib else 0.3, pens: @pens else 1, dot }
}

// Refuses any option that doesn't suit the destination.
fn destination_of(
  out: cli.File?,
  size: Side?,
  plot_options: PlotOptions,
  dot: Diameter?,
) -> Destination {
  claim if succeeds { result.file() == out }

  if out is some(file) and file.text().lower_ascii().ends_with(".svg") {
    if size is not none {
      refuse("--size isn't for an SVG, which has the size of its --paper")
    }

    return :plot(file, plot_options.setup(dot))
  }

  if plot_options.paper is not none { refuse("--paper needs -o FILE.svg") }
  if plot_options.margin is not none { refuse("--margin needs -o FILE.svg") }
  if plot_options.nib is not none { refuse("--nib needs -o FILE.svg") }
  if plot_options.pens is not none { refuse("--pens needs -o FILE.svg") }
  if dot is not none { refuse("--dot needs -o FILE.svg") }
  if out is some(file) { :png(file, size else default_pixels) } else { :terminal(size) }
}

type LeftRange { steps: Int }
type NotSaved { file: cli.File }

// The file that -o names, if there is one, has been saved.
spec fn has_saved(out: cli.File?) -> Bool {
  if out is some(file) {
    io.save(file.path()) returned _ or io.save_with(file.path()) returned _
  }
}

// With -o this is a failure, or a script would take an earlier picture for a new one.
fn draw_nothing(destination: Destination) {
  match destination {
    :terminal(_) => {}
    :png(file, _) | :plot(file, _) => fail NotSaved { file }
  }
}

// The side of the largest Braille picture that fits the terminal, with a few lines to spare.
fn fitting_dots() -> Size {
  if not Terminal.is_terminal(:output) { return default_dots }
  :ok(columns, rows) = Terminal.size(:output) else return default_dots
  Side.of(min(2 * columns, 4 * (rows - 3))) else default_dots
}

fn print_picture(sheet: Canvas) { Console.print(braille.render(sheet)) }

fn save_picture(file: Path, sheet: Canvas) { io.save(file, palette.to_png(sheet)) }

fn save_plot(file: Path, setup: Setup, layers: [Layer]) {
  io.save_with(file, add => svg.write(setup, layers, add))
  for layer in layers { Console.print(layer.summary()) }
}

// Prints the pendulums too, so that the user can draw them again or adjust them.
fn invented_pendulums(seed: Int?) -> List<Pendulum> {
  pendulums = invent.pendulums(seed else Random.below(Int.max_value()))
  Console.print("draw {pendulums.map(one => "{one}").join(" ")}")
  pendulums
}

fn run_draw(options: DrawOptions, plot_options: PlotOptions) {
  claim if succeeds { has_saved(options.out) }

  if options.seed is not none and not options.pendulums.is_empty() {
    refuse("give pendulums or --seed, but not both")
  }

  destination = destination_of(options.out, options.size, plot_options, none)
  pendulums = if options.pendulums.is_empty() {
    invented_pendulums(options.seed)
  } else {
    options.pendulums
  }

  half_life: HalfLife? = if options.undamped { none } else { options.half_life }
  figure = Figure { pendulums, turns: options.turns, half_life }
  match destination {
    :terminal(size) => print_picture(painter.draw(figure, size else fitting_dots(), :braille))
    :png(file, side) => save_picture(file.path(), painter.draw(figure, side, :png))
    :plot(file, setup) => save_plot(file.path(), setup, plotter.figure_layers(figure, setup))
  }
}

fn run_hunt(options: HuntOptions, plot_options: PlotOptions) {
  claim if succeeds { has_saved(options.out) }

  destination = destination_of(options.out, options.size, plot_options, options.dot)
  tunings = if options.shifts.is_empty() { hunt.catalog() } else { Set.of(options.shifts).keys() }
  findings = hunt.hunt(tunings, options.radius, options.budget, options.top)
  Console.print(report.summary(findings, options.budget))
  if findings.best.is_empty() { return draw_nothing(destination) }

  Console.print("")
  captions =
    List.filled_by(findings.best.size, index => report.caption(findings.best[index], index + 1))
  orbits = findings.best.map(one => one.orbit)
  match destination {
    :terminal(size) => {
      side = size else fitting_dots()
      for index, closed in orbits {
        Console.print(captions[index])
        print_picture(portrait.draw(closed, side))
      }
    }
    :png(file, side) => {
      Console.print(captions.join("\n"))
      io.save(file.path(), portrait.gallery(orbits, side))
    }
    :plot(file, setup) => {
      Console.print(captions.join("\n"))
      save_plot(file.path(), setup, plotter.gallery_layers(orbits, setup))
    }
  }
}

fn run_orbit(start: State, options: OrbitOptions, plot_options: PlotOptions) {
  claim if succeeds { has_saved(options.out) }

  destination = destination_of(options.out, options.size, plot_options, options.dot)
  fate = orbit.fate_of(options.shifts, start, options.budget)
  Console.print("{fate}")
  :closed(period) = fate else return draw_nothing(destination)
  closed = ClosedOrbit { tuning: options.shifts, start, period }
  match destination {
    :terminal(size) => print_picture(portrait.draw(closed, size else fitting_dots()))
    :png(file, side) => save_picture(file.path(), portrait.draw(closed, side))
    :plot(file, setup) => save_plot(file.path(), setup, plotter.orbit_layers(closed, setup))
  }
}

fn run_step(start: State, options: StepOptions) {
  var state = start
  for taken in 0..options.count {
    next = if options.back { options.shifts.step_back(state) } else { options.shifts.step(state) }
    state = next else fail LeftRange { steps: taken + 1 }
    Console.print("{state}")
  }
}

spec fn Command.out(self) -> cli.File? {
  match self {
    :draw(options, _) => options.out
    :hunt(options, _) => options.out
    :orbit(_, _, options, _) => options.out
    :step(_, _, _) => none
  }
}

fn run(command: Command) {
  claim if succeeds { has_saved(command.out()) }

  match command {
    :draw(options, plot_options) => run_draw(options, plot_options)
    :hunt(options, plot_options) => run_hunt(options, plot_options)
    :orbit(x, y, options, plot_options) => run_orbit(State { x, y }, options, plot_options)
    :step(x, y, options) => run_step(State { x, y }, options)
  }
}

fn main() -> u8 {
  command = cli.read<Command>("harmonograph") catch e { return cli.report(e) }
  run(command) catch e {
    return match e {
      cli.Error(mistake) => cli.report(mistake)
      LeftRange(left) => io.report(1, "harmonograph: step {left.steps} leaves the 32-bit range")
      NotSaved(unsaved) => io.report(
        1,
        "harmonograph: there's nothing to draw, so nothing was saved to {unsaved.file}",
      )
      plotter.Refusal(reason) => io.report(1, "harmonograph: {reason}")
      io.Error(reason) => io.report(1, "harmonograph: {reason}")
    }
  }

  0
}
