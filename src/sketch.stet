// Quick upper bounds on scores, from orbits that are stepped side by side in single precision.
//
// A state that's too near the edge of a cell to place for sure is doubtful. Leaving it out can only
// open more cells, and inking both sides can only add lines, so neither lowers the bound.
import masks
import ./lace { Grid }
import ./lanes { RoughLens, Rule, each_lane }
import ./lens { Lens }
import ./oscillator { State }
import ./trace { Trace }
import ./tracer { Extent, Plan }

pub const lane_count = 16
const run_steps = 8

// A position on the grid counts this many bits of a cell.
const fraction_bits = 16
const one_cell = 1 << fraction_bits

// A grid with a byte for each cell, which is quicker to ink than a bit. The extra cell takes the
// ink of doubtful states.
const no_cell = 64 * 64
type Sheet = [u8; no_cell + 64]

// Puts an orbit on its grid. The true position is from 0 to `doubt` past the one that `lens` gives.
type Fit { lens: RoughLens, doubt: u32, inner: F64, outer: F64 }

// Returns none if the orbit's size is too uncertain for any state to be placed.
inline fn fit(lens: Lens, extent: Extent) -> Fit? {
  least_scale = 1.0 / lace.cell_for(extent.outer)
  most_scale = 1.0 / lace.cell_for(extent.outer - extent.slack)
  error = extent.outer * (most_scale - least_scale) / 2.0
    + lanes.rough_error(lens, extent.outer) * most_scale
    + 2.0 / F64(one_cell)
  if error >= 0.4 { return none }

  scale = (least_scale + most_scale) / 2.0
  Fit {
    lens: RoughLens(lens, scale * F64(one_cell), (lace.middle - error) * F64(one_cell)),
    doubt: u32((2.0 * error * F64(one_cell)).to_int_clamped(0, one_cell) + 1),
    inner: extent.inner * least_scale,
    outer: min(extent.outer * most_scale, lace.cells_in_radius + error),
  }
}

inline fn position(number: F32) -> u32 { u32(number.to_int_clamped(0, 64 * one_cell - 1)) }

inline fn cell_at(column: u32, row: u32) -> u32 {
  ((row >> (fraction_bits - 6)) & 0xfc0) | ((column >> fraction_bits) & 63)
}

// How near a position is to the next row or column.
inline fn overhang(column: u32, row: u32) -> u32 {
  max(column & (one_cell - 1), row & (one_cell - 1))
}

inline fn inked_cells(sheet: Sheet) -> Grid {
  var inked = [u64(0); 64]
  for row in 0..64 {
    inked[row] = masks.bitmask_x64(k => sheet[64 * row + k] != 0)
  }

  inked
}

// Each round follows some of a long orbit's pieces for this many steps.
const round_steps = 128
const most_rounds = 64

// Whether a sample of a long orbit's states shows that it scores under `cutoff`. Such an orbit is
// nearly always a blur, which leaves few open cells, and each has at most two sides on the shore.
pub simd fn is_blur(plan: Plan, whole: Trace, cutoff: Int) -> Bool {
  fitted = fit(plan.lens, plan.extent_of(whole)) else return false
  (rule, rough) = (Rule(plan.tuning), fitted.lens)
  band = lace.band_cells(fitted.inner, fitted.outer)
  pieces = whole.stops.size + 1
  used = min(pieces, lane_count)
  spacing = pieces / used
  var sheet: Sheet = [0; no_cell + 64], cells = [[u32(0); lane_count]; round_steps]
  var x = [whole.start.x; lane_count], y = [whole.start.y; lane_count]
  for round in 0..min(whole.steps / (4 * used * round_steps) + 1, most_rounds) {
    // The lanes move on to pieces that are still untouched, or else go on from where they are.
    if round < spacing {
      for k in 0..used {
        index = k * pieces / used + round
        start = if index == 0 { whole.start } else { whole.stops[index - 1].state }
        (x[k], y[k]) = (start.x, start.y)
      }
    }

    rule.specialized(
      known => for step in 0..round_steps {
        known.step(edit x, edit y)
        for k in 0..lane_count {
          (column, row) = (position(rough.x_of(x[k], y[k])), position(rough.y_of(y[k])))
          is_sure = overhang(column, row) +% fitted.doubt < one_cell
          cells[step][k] = if is_sure { cell_at(column, row) } else { no_cell }
        }
      }
    )

    for k in 0..used {
      for step in 0..round_steps { sheet[cells[step][k]] = 1 }
    }

    var open = 0
    for row in lace.open_cells(inked_cells(sheet), band) { open += row.count_ones() }
    if 2 * open < cutoff { return true }
  }

  false
}

// A closed orbit, by any of its states. The bound is on its score.
pub data Seed { state: State, period: i32, bound: i32 = i32.max_value() }

// Space for a batch to work in. The sheets are blank between batches.
pub type Easel { sheets: List<Sheet>, doubtful: List<Grid> }

pub fn Easel.new() -> Easel {
  Easel {
    sheets: List.filled(lane_count, [0; no_cell + 64]),
    doubtful: List.filled(lane_count, [0; 64]),
  }
}

// The states of a batch's lanes.
type Row { x: [i32; lane_count], y: [i32; lane_count] }

inline fn extents(lens: Lens, rule: Rule, starts: Row, steps: Int) -> [Extent; lane_count] {
  rough = RoughLens(lens)
  var x = starts.x, y = starts.y, least = [F32.infinity(); lane_count], most = [F32(0); lane_count]
  rule.specialized(
    known => for _ in 0..steps {
      known.step(edit x, edit y)
      for k in 0..lane_count {
        squared = rough.squared_radius(x[k], y[k])
        least[k] = if squared < least[k] { squared } else { least[k] }
        most[k] = if squared > most[k] { squared } else { most[k] }
      }
    }
  )

  var found = [Extent { inner: 0.0, outer: 0.0, slack: 0.0 }; lane_count]
  for k in 0..lane_count { found[k] = Extent(lens, least[k], most[k], 0) }
  found
}

// A lens for each lane, and the largest overhang that leaves no doubt.
type Fits {
  x_by_x: [F32; lane_count] = [0.0; lane_count],
  x_by_y: [F32; lane_count] = [0.0; lane_count],
  x_offset: [F32; lane_count] = [0.0; lane_count],
  y_by_y: [F32; lane_count] = [0.0; lane_count],
  y_offset: [F32; lane_count] = [0.0; lane_count],
  doubt: [u32; lane_count] = [0; lane_count],
}

inline fn Fits.set(edit self, k: Int, one: Fit) {
  (@x_by_x[k], @x_by_y[k], @x_offset[k]) = (one.lens.x_by_x, one.lens.x_by_y, one.lens.x_offset)
  (@y_by_y[k], @y_offset[k], @doubt[k]) = (one.lens.y_by_y, one.lens.y_offset, one.doubt)
}

inline fn Fits.lens(self, k: Int) -> RoughLens {
  RoughLens {
    x_by_x: @x_by_x[k],
    x_by_y: @x_by_y[k],
    x_offset: @x_offset[k],
    y_by_y: @y_by_y[k],
    y_offset: @y_offset[k],
  }
}

// What each lane did in a run of steps. A slow orbit enters at most two cells in one, so those
// are all that have to be inked.
type Run {
  columns: [[u32; lane_count]; run_steps] = [[0; lane_count]; run_steps],
  rows: [[u32; lane_count]; run_steps] = [[0; lane_count]; run_steps],
  cells: [[u32; lane_count]; run_steps] = [[0; lane_count]; run_steps],
  last: [u32; lane_count] = [no_cell; lane_count],
  before_last: [u32; lane_count] = [no_cell; lane_count],
  quick: u64 = 0,     // The lanes that entered more cells.
  doubtful: u64 = 0,  // The lanes that had a doubtful state.
}

inline fn Run.take_steps(edit self, rule: Rule, fits: Fits, edit at: Row) {
  var last = copy @last, before_last = copy @last
  var entered = [u32(0); lane_count], worst = [u32(0); lane_count]
  for step in 0..run_steps {
    rule.step(edit at.x, edit at.y)
    for k in 0..lane_count {
      column = position(fits.lens(k).x_of(at.x[k], at.y[k]))
      row = position(fits.lens(k).y_of(at.y[k]))
      cell = cell_at(column, row)
      (@columns[step][k], @rows[step][k], @cells[step][k]) = (column, row, cell)
      worst[k] = max(worst[k], overhang(column, row))
      before_last[k] = if cell != last[k] { last[k] } else { before_last[k] }
      entered[k] = if cell != last[k] { entered[k] +% 1 } else { entered[k] }
      last[k] = cell
    }
  }

  @doubtful = masks.bitmask_x16(k => worst[k] +% fits.doubt[k] >= one_cell)
  @quick = masks.bitmask_x16(k => entered[k] > 2) & ~@doubtful
  for k in 0..lane_count {
    is_sure = worst[k] +% fits.doubt[k] < one_cell
    @last[k] = if is_sure { last[k] } else { no_cell }
    @before_last[k] = if is_sure { before_last[k] } else { no_cell }
  }
}

inline fn Easel.ink_with_care(edit self, lane: Int, column: u32, row: u32, doubt: u32) {
  if overhang(column, row) + doubt < one_cell {
    @sheets[lane][cell_at(column, row)] = 1
    return
  }

  bits = (u64(1) << (column >> fraction_bits)) | (u64(1) << ((column + doubt) >> fraction_bits))
  @doubtful[lane][row >> fraction_bits] |= bits
  @doubtful[lane][(row + doubt) >> fraction_bits] |= bits
}

inline fn Easel.ink(edit self, run: Run, fits: Fits) {
  edit sheets = @sheets[..lane_count]
  for k in 0..lane_count {
    sheets[k][run.last[k]] = 1
    sheets[k][run.before_last[k]] = 1
  }

  each_lane(run.quick, k => for step in 0..run_steps { sheets[k][run.cells[step][k]] = 1 })
  each_lane(
    run.doubtful,
    k => for step in 0..run_steps {
      @ink_with_care(k, run.columns[step][k], run.rows[step][k], fits.doubt[k])
    },
  )
}

inline fn Easel.bound_of(self, lane: Int, fitted: Fit) -> Int {
  sure = inked_cells(@sheets[lane])
  var possible = copy sure
  for row in 0..64 { possible[row] |= @doubtful[lane][row] }
  lace.shore(lace.open_cells(sure, lace.band_cells(fitted.inner, fitted.outer)), possible)
}

// Sets the bounds of a batch. It takes as long as the longest period, since a closed orbit can go
// round again.
pub simd fn Easel.bound(edit self, plan: Plan, edit batch: [Seed]) {
  require 1 <= batch.size <= lane_count

  rule = Rule(plan.tuning)
  var at = Row { x: [batch[0].state.x; lane_count], y: [batch[0].state.y; lane_count] }, steps = 0
  for k, seed in batch {
    (at.x[k], at.y[k]) = (seed.state.x, seed.state.y)
    steps = max(steps, seed.period)
  }

  var fits = Fits {}, fitted: [Fit?; lane_count] = [none; lane_count]
  for k, extent in extents(plan.lens, rule, at, steps)[..batch.size] {
    if lace.is_thin(extent.outer - extent.inner, extent.outer - extent.slack) {
      batch[k].bound = 0
    } else if fit(plan.lens, extent) is some(one) {
      fits.set(k, one)
      fitted[k] = one
    }
  }

  if fitted.all(one => one is none) { return }
  var run = Run {}
  for _ in 0..steps.ceil_div(run_steps) {
    rule.specialized(known => run.take_steps(known, fits, edit at))
    @ink(run, fits)
  }

  for k in 0..lane_count {
    if fitted[k] is some(one) { batch[k].bound = i32(@bound_of(k, one)) }
    @sheets[k].fill(0)
    @doubtful[k].fill(0)
  }
}
