// Scores how lacy an orbit looks.
//
// Through a lens, an orbit lies in a band between two circles. A plain ring has no band to speak
// of, and a blur fills its band evenly. An ornament has holes, spikes or petals there. So the score
// is the length of the shore between ink and open space within the band, on a coarse grid.
import ./lens { Band, Lens }
import ./oscillator { State }

// One word for each row, with bit n for column n.
pub type Grid = [u64; 64]

pub const middle = 32.0
pub const cells_in_radius = 30.0

// In states. A finer grid would take the gaps between neighbouring states for holes.
const least_cell = 2.0

// The cells of a row whose centres are within this many cells of the middle.
inline fn disc_row(row: Int, radius: F64) -> u64 {
  height = F64(row) + 0.5 - middle
  squared = radius * radius - height * height
  half = (if squared > 0.0 { squared } else { 0.0 }).sqrt().round().to_int_clamped(0, 31)
  ((u64(1) << (2 * half)) - 1) << (32 - half)
}

// The cells whose centres are between two radii. The lower half mirrors the upper.
pub inline fn band_cells(inner: F64, outer: F64) -> Grid {
  var band = [u64(0); 64]
  for row in 0..32 { band[row] = disc_row(row, outer) & ~disc_row(row, inner) }
  for row in 0..32 { band[63 - row] = band[row] }
  band
}

inline fn inked_cells(lens: Lens, states: [State], cell: F64) -> Grid {
  var inked = [u64(0); 64]
  scale = 1.0 / cell
  for state in states {
    point = lens.view(state)
    row = (middle + point.y * scale).to_int_clamped(0, 63)
    inked[row] |= u64(1) << (middle + point.x * scale).to_int_clamped(0, 63)
  }

  inked
}

// A cell is open if it's part of an empty 2 by 2 block in the band, which a chance gap seldom is.
pub inline fn open_cells(inked: Grid, band: Grid) -> Grid {
  var blocks = [u64(0); 65], open = [u64(0); 64]  // A block's item is that of its lower row.
  for row in 1..64 {
    tall = band[row - 1] & ~inked[row - 1] & band[row] & ~inked[row]
    corners = tall & (tall >> 1)
    blocks[row] = corners | (corners << 1)
  }

  for row in 0..64 { open[row] = blocks[row] | blocks[row + 1] }
  open
}

// Drops the cells that touch no other. Scattered specks have a long shore, but no shape.
inline fn without_dust(inked: Grid) -> Grid {
  var kept = [u64(0); 64]
  for row in 1..63 {
    above_or_below = inked[row - 1] | inked[row + 1]
    near = above_or_below | inked[row]
    kept[row] = inked[row] & (above_or_below | (near <<% 1) | (near >> 1))
  }

  kept
}

// Counts the sides that open cells share with lines of ink. An open cell is part of an open block,
// so ink can't be both above and below it, or on both its left and its right.
pub inline fn shore(open: Grid, inked: Grid) -> Int {
  lines = without_dust(inked)
  var sides = 0
  for row in 1..63 {
    sides += (open[row] & (lines[row - 1] | lines[row + 1])).count_ones()
    sides += (open[row] & ((lines[row] <<% 1) | (lines[row] >> 1))).count_ones()
  }

  sides
}

// The side of a cell, for a band of this outer radius.
pub inline fn cell_for(outer: F64) -> F64 { max(least_cell, outer / cells_in_radius) }

// A band that's under two cells wide scores 0.
pub inline fn is_thin(width: F64, outer: F64) -> Bool { width < 2.0 * cell_for(outer) }

pub simd fn score(lens: Lens, states: [State]) -> Int {
  var band = Band()
  for state in states { band.include(lens.view(state)) }
  if is_thin(band.outer() - band.inner(), band.outer()) { return 0 }

  cell = cell_for(band.outer())
  inked = inked_cells(lens, states, cell)
  shore(open_cells(inked, band_cells(band.inner() / cell, band.outer() / cell)), inked)
}
