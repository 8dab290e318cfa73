import ./hunt
import ./oscillator { Tuning }
import ./plain { comparable, tuned }

type SmallRadius = Int where 0 <= it <= 40
type SmallBudget = Int where 1 <= it <= 600
type Rings = Int where 1 <= it <= 4

fn check_plan(plan: Plan, rings: Size) -> Tally? {
  top = 3 * rings - 2
  (tally, best) = try sweep(plan, top, rings)
  expect comparable(hunt.Findings { tunings: 1, tally, best })
    == comparable(hunt.survey_one(plan.tuning, plan.radius, plan.budget, top))
  tally
}

fn check_against_survey(tuning: Tuning, radius: Int, budget: Int, rings: Size) -> Tally? {
  check_plan(Plan(tuning, radius, budget, tick_steps: 32), rings)
}

test "a sweep of the catalog matches the survey" (
  index: u8,
  radius: SmallRadius,
  budget: SmallBudget,
  rings: Rings,
) {
  expect check_against_survey(hunt.catalog()[index % 253], radius, budget, rings) is not none
}

test "any sweep matches the survey, or declines" (
  tuning: Tuning,
  radius: SmallRadius,
  budget: SmallBudget,
  rings: Rings,
) {
  _ = check_against_survey(tuning, radius / 4, budget, rings)
}

test "orbits that outrun the budget cost the steps that the survey takes" {
  tuning = tuned(each("0+1,0+2", "0+3,1+4", "1,0-4", "0,9"))
  tally = check_against_survey(tuning, 36, each(1, 50, 700), each(1, 3))
  expect tally is some(Tally { first_unresolved: some(_), .. })
}

test "with a large budget, every orbit through the window is counted once" {
  tuning = tuned(each("0,0", "0+2,1-5", "0+1,2", "2,0+1", "5,4", "7,0"))
  tally = check_against_survey(tuning, 36, Int.max_value(), each(1, 3))
  expect tally is some(Tally { unresolved_starts: 0, .. })
}

test "pausing lanes changes no answer" (
  index: u8,
  budget: SmallBudget,
  patience: u8,
  rings: Rings,
) {
  plan = Plan(hunt.catalog()[index % 253], 30, 10 * budget, tick_steps: 16, patience: patience)
  expect check_plan(plan, rings) is not none
}

test "paused traces are finished if their orbits meet the window, and dropped if not" {
  plan =
    Plan(tuned(each("0+1,0+2", "3+4,0+1")), 36, each(700, 100_000), tick_steps: 16, patience: 0)
  paused =
    sweep_ring<i32>(plan, 1, Ring { index: 0, count: 1 }).open.filter(one => one.end is :paused(_))
  expect paused.any(one => meets_window(plan, one))
    and not paused.all(one => meets_window(plan, one))
  expect check_plan(plan, each(1, 3)) is not none
}

test "places that are left go to the first orbit of each period, common or rare" {
  (tuning, top, rings) = (tuned(each("0,0", "6,6", "0,12")), each(2, 50), each(1, 3))
  (_, best) = sweep(Plan(tuning, 40, 300, tick_steps: 32), top, rings) else panic("it's in range")
  expect top == 2 or best.any(one => one.score == 0)
  expect best == hunt.survey_one(tuning, 40, 300, top).best
}

test "a sweep gives up before its open traces take too much memory" {
  plan = Plan(tuned("0,14"), 3, 100)
  start = oscillator.State { x: 0, y: 0 }
  stops = List.filled(most_stops(plan), trace.Stop { state: start, after: 1 })
  var found = Sweep(1)
  found.open.push(Trace {
    start,
    end: :given_up,
    steps: 2,
    inside: 1,
    least: 0.0,
    most: 0.0,
    stops,
  })

  expect found.join(plan) fails TooLong {}
}

test "rings that cut orbits into short pieces are given up for a single one" {
  plan = Plan(tuned("10,12"), 1500, 1_000_000)
  expect sweep_ring<i32>(plan, 1, Ring { index: 3, count: 8 }) fails TooRagged {}
}

test "a sweep declines if an orbit leaves the range" {
  expect sweep(Plan(tuned("0,31"), 4000, 1_000_000), 1, 1) is none
}
