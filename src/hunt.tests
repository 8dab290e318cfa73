import ./plain { comparable, tuned }

type Top = Int where 0 <= it <= 40

test "the catalog lists each tuning once, and its default hunt has about a million starts" {
  expect Set.of(catalog()).size == catalog().size
  expect catalog().size * 65 * 65 == 1_068_925
}

test "every tuning's best comes before any second best" {
  dull = tuned("0,0")
  rich = tuned("0-4,0+4")
  best = hunt([dull, rich], 12, 10_000, 4).best
  expect best.map(one => one.orbit.tuning) == [rich, dull, rich, dull]
  expect best[2].score > best[1].score
}

// Surveys each tuning plainly for all the places, and deals the ornaments out in rounds.
fn plain_hunt(tunings: [Tuning], radius: Radius, budget: Budget, top: Size) -> Findings {
  surveys = tunings.map(tuning => survey_one(tuning, radius, budget, top))
  var tally = Tally {}, best = List<Ornament>()
  for one in surveys { tally.add(one.tally) }
  for place in 0..top {
    best.append(surveys.filter_map(one => one.best.get(place)).sorted_by(one => -one.score))
  }

  Findings { tunings: tunings.size, tally, best: best.first_items(top) }
}

// The sweeps are compared by themselves too, since a hunt would cover for a wrong one.
fn check_against_surveys(tunings: [Tuning], top: Size) -> Findings {
  expected = plain_hunt(tunings, 18, 20_000, top)
  swept = search(tunings, 18, 20_000, top, :swept(3))
  expect comparable(swept) == comparable(expected) and swept.agrees_with_stepping(20_000)
  expect comparable(hunt(tunings, 18, 20_000, top)) == comparable(expected)
  expect search(tunings, 18, 20_000, top, :plain) == expected
  expected
}

test "a hunt matches plain surveys" (first: u8, others: [u8?; 2], top: Top) {
  tunings = Set.of([first].list() + others.filter_map(other => other)).map(n => catalog()[n % 253])
  _ = check_against_surveys(tunings, top)
}

test "a tuning with too few periods leaves its places to the others" {
  expect check_against_surveys([tuned("0,0"), tuned("1,2")], 12).best.size == 12
}

type Slip = short_caption | doubled_longest | closed_as_unresolved | wrong_reason

test "stepping accepts true findings, and rejects any wrong period or reason" {
  var findings = survey_one(tuned("1,2"), 6, 36, 3)
  expect findings.agrees_with_stepping(36)

  closed = copy findings.best[0].orbit
  edit first = findings.tally.first_unresolved else panic("some orbits are longer")
  match each(Slip.all) {
    :short_caption => findings.best[2].orbit.period -= 1
    :doubled_longest => findings.tally.longest = ClosedOrbit { ..closed, period: 2 * closed.period }
    :closed_as_unresolved => first.start = closed.start
    :wrong_reason => first.fate = :out_of_range(36)
  }

  expect not findings.agrees_with_stepping(36)
}
