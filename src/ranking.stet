// Keeps one tuning's best ornaments.
import ./orbit { Budget, ClosedOrbit, default_budget }

pub data Ornament { orbit: ClosedOrbit, score: Int }

// A higher score wins, and then the start that's first in the window's rows.
fn Ornament.beats(self, other: Ornament) -> Bool {
  (-@score, @orbit.start.y, @orbit.start.x)
    < (-other.score, other.orbit.start.y, other.orbit.start.x)
}

// Many orbits have a mirror image, so only one ornament of each period is kept. The result doesn't
// depend on the order of the offers.
pub type Ranking { pub readonly top: Size, pub readonly best: List<Ornament> = [] }

pub fn Ranking.new(top: Size) -> Ranking { Ranking { top } }

// No lower score can get a place.
pub fn Ranking.cutoff(self) -> Int {
  if @best.size < @top { 0 } else { @best.last()?.score else Int.max_value() }
}

fn Ranking.twin_of(self, ornament: Ornament) -> Int? {
  @best.find_where(kept => kept.orbit.period == ornament.orbit.period)
}

pub fn Ranking.would_keep(self, ornament: Ornament) -> Bool {
  if @best.size == @top and not (@best.last() is some(last) and ornament.beats(last)) {
    return false
  }

  twin = @twin_of(ornament) else return true
  ornament.beats(@best[twin])
}

pub fn Ranking.offer(edit self, ornament: Ornament) {
  claim every kept in @best { kept == ornament or (old @best).has(kept) }

  if not @would_keep(ornament) { return }
  if @twin_of(ornament) is some(twin) { _ = @best.remove(twin) }
  @best.insert(@best.partition_point(kept => kept.beats(ornament)), ornament)
  @best.truncate(@top)
}

// The text ends with the period, and an `orbit` command whose budget is enough to find it.
spec fn ends_with_command(text: Str, closed: ClosedOrbit) -> Bool {
  ending = ", period {closed.period}: orbit {closed.start} -s {closed.tuning}"
  (text.ends_with(ending) and closed.is_true(default_budget)) or any budget: Budget {
    text.ends_with("{ending} -b {budget}") and closed.is_true(budget)
  }
}

// Ends with the command that draws the ornament by itself.
pub fn Ornament.caption(self, rank: Int) -> Text {
  proved require @orbit.is_true(@orbit.period)
  claim ends_with_command(result, @orbit)

  text = "{rank}. score {@score}, period {@orbit.period}: orbit {@orbit.start} -s {@orbit.tuning}"
  if @orbit.period <= default_budget { text } else { "{text} -b {@orbit.period}" }
}
