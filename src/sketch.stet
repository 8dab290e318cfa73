// Quick upper bounds on scores, from orbits that are stepped side by side in single precision.
//
// A state that's too near the edge of a cell to place for sure is doubtful. Leaving it out can only
// open more cells, and inking both sides can only add lines, so neither lowers the bound.
import masks
import ./lace { Grid }
import ./lanes { RoughLens, Rule, each_lane }
import ./lens { Lens }
import ./oscillator { State }
import ./trace { Trace }
import ./tracer { Extent, Plan }

const lane_count = 16
const run_steps = 8

// A position on the grid counts this many bits of a cell.
const fraction_bits = 16
const one_cell = 1 << fraction_bits

// Cells are numbered row by row. The first is in a corner that's far from any band, so ink that's
// to be left out can go there.
const no_cell = 0

inline fn ink_cell(edit rows: [u64], cell: u32) { rows[cell >> 6] |= u64(1) << (cell & 63) }

// Puts an orbit on its grid. The true position is from 0 to `doubt` past the one that `lens` gives.
type Fit { lens: RoughLens, doubt: u32, inner: F64, outer: F64 }

// Returns none if the orbit's size is too uncertain for any state to be placed.
inline fn fit(lens: Lens, extent: Extent) -> Fit? {
  least_scale = 1.0 / lace.cell_for(extent.outer)
  most_scale = 1.0 / lace.cell_for(extent.outer - extent.slack)
  error = extent.outer * (most_scale - least_scale) / 2.0
    + lanes.rough_error(lens, extent.outer) * most_scale
    + 3.0 / F64(one_cell)
  if error >= 0.4 { return none }

  scale = (least_scale + most_scale) / 2.0
  Fit {
    lens: RoughLens(
      lens,
      scale * F64(one_cell),
      (lace.middle - error) * F64(one_cell) + float_base,
    ),
    doubt: u32((2.0 * error * F64(one_cell)).to_int_clamped(0, one_cell) + 1),
    inner: extent.inner * least_scale,
    outer: min(extent.outer * most_scale, lace.cells_in_radius + error),
  }
}

// A float from here up to twice as much has no fraction, and its low bits are what it has more.
const float_base = F64(1 << 23)

inline fn whole_cells(position: u32) -> u32 { (position >> fraction_bits) & 63 }

inline fn cell_at(column: u32, row: u32) -> u32 {
  ((row >> (fraction_bits - 6)) & 0xfc0) | whole_cells(column)
}

// How near a position is to the next row or column.
inline fn overhang(column: u32, row: u32) -> u32 {
  max(column & (one_cell - 1), row & (one_cell - 1))
}

// Each round follows some of a long orbit's pieces for this many steps.
const round_steps = 128
const most_rounds = 64

// Whether a sample of a long orbit's states shows that it scores under `cutoff`. Such an orbit is
// nearly always a blur, which leaves few open cells, and each has at most two sides on the shore.
pub simd fn is_blur(plan: Plan, whole: Trace, cutoff: Int) -> Bool {
  fitted = fit(plan.lens, plan.extent_of(whole)) else return false
  (rule, rough) = (Rule(plan.tuning), fitted.lens)
  band = lace.band_cells(fitted.inner, fitted.outer)
  pieces = whole.stops.size + 1
  used = min(pieces, lane_count)
  spacing = pieces / used

  // A byte for each cell is quicker to ink than a bit.
  var sheet = [u8(0); 64 * 64], inked = [u64(0); 64], cells = [u32(0); lane_count * round_steps]
  var x = [whole.start.x; lane_count], y = [whole.start.y; lane_count]
  for round in 0..min(whole.steps / (4 * used * round_steps) + 1, most_rounds) {
    // The lanes move on to pieces that are still untouched, or else go on from where they are.
    if round < spacing {
      for k in 0..used {
        index = k * pieces / used + round
        start = if index == 0 { whole.start } else { whole.stops[index - 1].state }
        (x[k], y[k]) = (start.x, start.y)
      }
    }

    rule.specialized(
      known => for step in 0..round_steps {
        known.step(edit x, edit y)
        for k in 0..lane_count {
          (column, row) = (rough.x_of(x[k], y[k]).bits(), rough.y_of(y[k]).bits())
          is_sure = overhang(column, row) +% fitted.doubt < one_cell
          cells[step * lane_count + k] = if is_sure { cell_at(column, row) } else { no_cell }
        }
      }
    )

    for row in cells.chunks(lane_count) {
      for cell in row[..used] { sheet[cell] = 1 }
    }

    for row in 0..64 {
      inked[row] = masks.bitmask_x64(k => sheet[64 * row + k] != 0)
    }

    var open = 0
    for row in lace.open_cells(inked, band) { open += row.count_ones() }
    if 2 * open < cutoff { return true }
  }

  false
}

// A piece of one of several closed orbits. A lane may run past its end, since it stays on the
// orbit.
pub data Strand { start: State, steps: i32, orbit: i32 }

// The states of n lanes.
type Row<n> { x: [i32; n], y: [i32; n] }

// Any lanes that are left over repeat the first.
inline fn starts_of<n>(batch: [Strand]) -> Row<n> {
  var row = Row { x: [batch[0].start.x; n], y: [batch[0].start.y; n] }
  for k, strand in batch { (row.x[k], row.y[k]) = (strand.start.x, strand.start.y) }
  row
}

// The range of an orbit's rough squared radii.
type Squares { least: F32 = F32.infinity(), most: F32 = 0.0 }

const measured_lanes = 32

// A batch has its longest strand first.
simd fn measure(plan: Plan, batch: [Strand], edit orbits: [Squares]) {
  require 1 <= batch.size <= measured_lanes

  rough = RoughLens(plan.lens)
  var at = starts_of<measured_lanes>(batch)
  var least = [F32.infinity(); measured_lanes], most = [F32(0); measured_lanes]
  Rule(plan.tuning).specialized(
    known => for _ in 0..batch[0].steps {
      for k in 0..measured_lanes {
        squared = rough.squared_radius(at.x[k], at.y[k])
        least[k] = if least[k] < squared { least[k] } else { squared }
        most[k] = if most[k] > squared { most[k] } else { squared }
      }

      known.step(edit at.x, edit at.y)
    }
  )

  for k, strand in batch {
    edit orbit = orbits[strand.orbit]
    orbit = Squares { least: min(orbit.least, least[k]), most: max(orbit.most, most[k]) }
  }
}

// A lens for each lane, and the largest overhang that leaves no doubt.
type Fits {
  x_by_x: [F32; lane_count] = [0.0; lane_count],
  x_by_y: [F32; lane_count] = [0.0; lane_count],
  x_offset: [F32; lane_count] = [0.0; lane_count],
  y_by_y: [F32; lane_count] = [0.0; lane_count],
  y_offset: [F32; lane_count] = [0.0; lane_count],
  doubt: [u32; lane_count] = [0; lane_count],
}

inline fn Fits.set(edit self, k: Int, one: Fit) {
  (@x_by_x[k], @x_by_y[k], @x_offset[k]) = (one.lens.x_by_x, one.lens.x_by_y, one.lens.x_offset)
  (@y_by_y[k], @y_offset[k], @doubt[k]) = (one.lens.y_by_y, one.lens.y_offset, one.doubt)
}

inline fn Fits.lens(self, k: Int) -> RoughLens {
  RoughLens {
    x_by_x: @x_by_x[k],
    x_by_y: @x_by_y[k],
    x_offset: @x_offset[k],
    y_by_y: @y_by_y[k],
    y_offset: @y_offset[k],
  }
}

// What each lane did in a run of steps. A slow orbit enters at most two cells in one, so those
// are all that have to be inked.
type Run {
  columns: [[u32; lane_count]; run_steps] = [[0; lane_count]; run_steps],
  rows: [[u32; lane_count]; run_steps] = [[0; lane_count]; run_steps],
  cells: [[u32; lane_count]; run_steps] = [[0; lane_count]; run_steps],
  last: [u32; lane_count] = [no_cell; lane_count],
  before_last: [u32; lane_count] = [no_cell; lane_count],
  quick: u64 = 0,     // The lanes that entered more cells.
  doubtful: u64 = 0,  // The lanes that had a doubtful state.
}

inline fn Run.take_steps(edit self, rule: Rule, fits: Fits, edit at: Row<lane_count>) {
  var last = copy @last, before_last = copy @last
  var entered = [u32(0); lane_count], worst = [u32(0); lane_count]
  for step in 0..run_steps {
    for k in 0..lane_count {
      column = fits.lens(k).x_of(at.x[k], at.y[k]).bits()
      row = fits.lens(k).y_of(at.y[k]).bits()
      cell = cell_at(column, row)
      (@columns[step][k], @rows[step][k], @cells[step][k]) = (column, row, cell)
      worst[k] = max(worst[k], overhang(column, row))
      before_last[k] = if cell != last[k] { last[k] } else { before_last[k] }
      entered[k] = if cell != last[k] { entered[k] +% 1 } else { entered[k] }
      last[k] = cell
    }

    rule.step(edit at.x, edit at.y)
  }

  @doubtful = masks.bitmask_x16(k => worst[k] +% fits.doubt[k] >= one_cell)
  @quick = masks.bitmask_x16(k => entered[k] > 2) & ~@doubtful
  for k in 0..lane_count {
    is_sure = worst[k] +% fits.doubt[k] < one_cell
    @last[k] = if is_sure { last[k] } else { no_cell }
    @before_last[k] = if is_sure { before_last[k] } else { no_cell }
  }
}

// The grids of the orbits that are inked together, one after another: the cells that each is sure
// to ink, and those that it may.
type Easel {
  sure: [u64; 64 * lane_count] = [0; 64 * lane_count],
  doubtful: [u64; 64 * lane_count] = [0; 64 * lane_count],
}

inline fn Easel.ink_with_care(edit self, base: u32, column: u32, row: u32, doubt: u32) {
  if overhang(column, row) + doubt < one_cell {
    ink_cell(edit @sure, base | cell_at(column, row))
    return
  }

  for across in [column, column + doubt] {
    for up in [row, row + doubt] { ink_cell(edit @doubtful, base | cell_at(across, up)) }
  }
}

// Here a strand's orbit is the index of its grid, and of its fit.
simd fn Easel.ink(edit self, rule: Rule, batch: [Strand], orbits: [Fit]) {
  require 1 <= batch.size <= lane_count

  var at = starts_of<lane_count>(batch), fits = Fits {}, run = Run {}
  var bases = [u32(0); lane_count], lasts = [[u32(0); lane_count]; 2]
  for k in 0..lane_count {
    orbit = (batch.get(k) else batch[0]).orbit
    fits.set(k, orbits[orbit])
    bases[k] = u32(orbit * 64 * 64)
  }

  var unfinished = batch.size
  for done in 0..Int(batch[0].steps) by run_steps {
    while batch[unfinished - 1].steps <= done { unfinished -= 1 }
    live = (u64(1) << unfinished) - 1
    rule.specialized(known => run.take_steps(known, fits, edit at))
    for k in 0..lane_count {
      (lasts[0][k], lasts[1][k]) = (bases[k] | run.last[k], bases[k] | run.before_last[k])
    }

    for cells in lasts {
      for cell in cells { ink_cell(edit @sure, u16.wrap(cell)) }
    }

    each_lane(
      run.quick & live,
      k => for step in 0..run_steps {
        ink_cell(edit @sure, u16.wrap(bases[k] | run.cells[step][k]))
      },
    )

    each_lane(
      run.doubtful & live,
      k => for step in 0..run_steps {
        @ink_with_care(bases[k], run.columns[step][k], run.rows[step][k], fits.doubt[k])
      },
    )
  }
}

simd fn Easel.bound_of(self, grid: Int, fitted: Fit) -> Int {
  require 0 <= grid < lane_count

  var sure = [u64(0); 64], possible = [u64(0); 64]
  for row in 0..64 {
    sure[row] = @sure[64 * grid + row]
    possible[row] = sure[row] | @doubtful[64 * grid + row]
  }

  lace.shore(lace.open_cells(sure, lace.band_cells(fitted.inner, fitted.outer)), possible)
}

fn longest_first(edit strands: [Strand]) { strands.sort_by_int(strand => -strand.steps) }

// Returns a bound on the score of each orbit. The strands cover them, from orbit 0 up.
pub fn bounds(plan: Plan, strands: [Strand]) -> List<i32> {
  count = Int(strands.last()?.orbit else -1) + 1
  var squares = List.filled(count, Squares {}), sorted = copy strands
  longest_first(edit sorted)
  for batch in sorted.chunks(measured_lanes) { measure(plan, batch, edit squares) }

  var found = List.filled(count, i32.max_value()), wide = List<(Fit, [Strand])>()
  for pieces in strands.chunks_by(strand => strand.orbit) {
    orbit = pieces[0].orbit
    extent = Extent(plan.lens, squares[orbit].least, squares[orbit].most, 0)
    if lace.is_thin(extent.outer - extent.inner, extent.outer - extent.slack) {
      found[orbit] = 0
    } else if fit(plan.lens, extent) is some(fitted) {
      wide.push((fitted, pieces))
    }
  }

  for group in wide.chunks(lane_count) {
    sorted.clear()
    for grid, (_, pieces) in group {
      for piece in pieces { sorted.push(Strand { ..piece, orbit: i32(grid) }) }
    }

    longest_first(edit sorted)
    var easel = Easel {}
    fits = group.map(pair => pair.0)
    for batch in sorted.chunks(lane_count) { easel.ink(Rule(plan.tuning), batch, fits) }
    for grid, (fitted, pieces) in group {
      found[pieces[0].orbit] = i32(easel.bound_of(grid, fitted))
    }
  }

  found
}
