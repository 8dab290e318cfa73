// Keeps one tuning's best ornaments.
import ./orbit { ClosedOrbit }
import ./window { row_order }

pub data Ornament { orbit: ClosedOrbit, score: Int }

// A higher score wins, and then the start that's first in the window's rows.
fn Ornament.beats(self, other: Ornament) -> Bool {
  (-@score, row_order(@orbit.start)) < (-other.score, row_order(other.orbit.start))
}

// Many orbits have a mirror image, so only one ornament of each period is kept. The result doesn't
// depend on the order of the offers.
pub type Ranking { pub readonly top: Size, pub readonly best: List<Ornament> = [] }

pub fn Ranking.new(top: Size) -> Ranking { Ranking { top } }

// No lower score can get a place.
pub fn Ranking.cutoff(self) -> Int {
  if @best.size < @top { 0 } else { @best.last()?.score else Int.max_value() }
}

fn Ranking.twin_of(self, ornament: Ornament) -> Int? {
  @best.find_where(kept => kept.orbit.period == ornament.orbit.period)
}

pub fn Ranking.would_keep(self, ornament: Ornament) -> Bool {
  if @best.size == @top and not (@best.last() is some(last) and ornament.beats(last)) {
    return false
  }

  twin = @twin_of(ornament) else return true
  ornament.beats(@best[twin])
}

pub fn Ranking.offer(edit self, ornament: Ornament) {
  claim every kept in @best { kept == ornament or (old @best).has(kept) }

  if not @would_keep(ornament) { return }
  if @twin_of(ornament) is some(twin) { _ = @best.remove(twin) }
  @best.insert(@best.partition_point(kept => kept.beats(ornament)), ornament)
  @best.truncate(@top)
}
