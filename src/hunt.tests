import ./plain { tuned }

type Top = Int where 0 <= it <= 40

test "the catalog lists each tuning once, and its default hunt has about a million starts" {
  expect Set.of(catalog()).size == catalog().size
  expect catalog().size * 65 * 65 == 1_068_925
}

test "every tuning's best comes before any second best" {
  dull = tuned("0,0")
  rich = tuned("0-4,0+4")
  best = hunt([dull, rich], 12, 10_000, 4).best
  expect best.map(one => one.orbit.tuning) == [rich, dull, rich, dull]
  expect best[2].score > best[1].score
}

// Surveys each tuning plainly for all the places, and deals the ornaments out in rounds.
fn plain_hunt(tunings: [Tuning], radius: Radius, budget: Budget, top: Size) -> Findings {
  surveys = tunings.map(tuning => survey_one(tuning, radius, budget, top))
  var tally = Tally {}, best = List<Ornament>()
  for one in surveys { tally.add(one.tally) }
  for place in 0..top {
    best.append(surveys.filter_map(one => one.best.get(place)).sorted_by(one => -one.score))
  }

  Findings { tunings: tunings.size, tally, best: best.first_items(top) }
}

test "a hunt matches plain surveys" (first: u8, others: [u8?; 2], top: Top) {
  tunings = Set.of([first].list() + others.filter_map(other => other)).map(n => catalog()[n % 253])
  expect hunt(tunings, 18, 20_000, top) == plain_hunt(tunings, 18, 20_000, top)
}

test "a tuning with too few periods leaves its places to the others" {
  tunings = [tuned("0,0"), tuned("1,2")]
  findings = hunt(tunings, 18, 20_000, 12)
  expect findings.best.size == 12 and findings == plain_hunt(tunings, 18, 20_000, 12)
}
