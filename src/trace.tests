const here = State { x: 1, y: 0 }
const there = State { x: 2, y: 0 }
const beyond = State { x: 3, y: 0 }

fn stretch(start: State, end: End) -> Trace {
  Trace { start, end, steps: 5, inside: 1, least: 0.0, most: 0.0, stops: [] }
}

test "a joined trace ends as its last part did, or is closed if that came to its start" {
  first = stretch(here, each(End.met(there), End.paused(there)))
  (last_end, joined_end) = each(
    (End.met(here), End.closed),
    (End.met(beyond), End.met(beyond)),
    (End.paused(beyond), End.paused(beyond)),
    (End.given_up, End.given_up),
  )
  expect join([first, stretch(there, last_end)]).map(one => (one.start, one.steps, one.end))
    == [(here, 10, joined_end)]
}
