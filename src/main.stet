import cli
import io
import ./oscillator { State, Tuning }

// Draws pendulum figures with shifts and additions, and hunts for ornaments that rounding makes.
type Command =
  | step(x: i32, y: i32, StepOptions)  // print the states that follow a starting point

data StepOptions {
  shifts: Tuning,   // 2,3 is x -= y >> 2, y += x >> 3. 1+4 or 1-4 in place of a shift is two copies
  count: Size = 1,  // how many steps to take
  back: Bool,       // undo steps
}

Command is cli.Cli
StepOptions is cli.Cli { shifts as "-s --shifts A,B", count as "-n --count N" }

type LeftRange { steps: Int }

fn run_step(start: State, options: StepOptions) {
  var state = start
  for taken in 0..options.count {
    next = if options.back { options.shifts.step_back(state) } else { options.shifts.step(state) }
    state = next else fail LeftRange { steps: taken + 1 }
    Console.print("{state}")
  }
}

fn main() -> u8 {
  command = cli.read<Command>("harmonograph") catch e { return cli.report(e) }
  match command {
    :step(x, y, options) => run_step(State { x, y }, options) catch e {
      return io.report(1, "harmonograph: step {e.steps} leaves the 32-bit range")
    }
  }

  0
}
