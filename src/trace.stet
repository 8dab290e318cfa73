// Stretches of orbits, and how to join them end to end.
import ./oscillator { State }

// Where a trace was after some of its steps, so that its pieces can be stepped side by side.
pub data Stop { state: State, after: Int }
pub data Piece { start: State, steps: Int }

// Why a trace goes no further.
pub type End =
  | closed         // It came back to its own start.
  | met(State)     // It came to the start of another trace.
  | paused(State)  // It was long away from the section, and can be resumed from this state.
  | given_up       // Its orbit then stays out of the window for more than a budget.

// The end of a trace that has come to a start, which may be its own.
pub fn arrival(start: State, reached: State) -> End {
  if reached == start { :closed } else { :met(reached) }
}

// It has `steps` states, from the start up to but not including the end.
pub data Trace {
  start: State,
  end: End,
  steps: Int,
  inside: u32,  // How many of its states are in the window.

  // The range of the squared radius, in samples that are a block of steps apart.
  least: F32,
  most: F32,

  stops: List<Stop>,
}

pub fn Trace.is_closed(self) -> Bool { @end is :closed }

pub fn Trace.paused_at(self) -> State? {
  if @end is :paused(state) { state } else { none }
}

// The state after its last, if the orbit is worth following there.
pub fn Trace.next_state(self) -> State? {
  match @end {
    :closed => @start
    :met(state) | :paused(state) => state
    :given_up => none
  }
}

pub fn Trace.add_pieces(self, edit pieces: List<Piece>) {
  var last = Stop { state: @start, after: 0 }
  for stop in @stops {
    pieces.push(Piece { start: last.state, steps: stop.after - last.after })
    last = stop
  }

  pieces.push(Piece { start: last.state, steps: @steps - last.after })
}

pub fn Trace.pieces(self) -> List<Piece> {
  var pieces = List<Piece>()
  @add_pieces(edit pieces)
  pieces
}

fn Trace.append(edit self, next: Trace) {
  @stops.push(Stop { state: next.start, after: @steps })
  for stop in next.stops {
    @stops.push(Stop { state: stop.state, after: @steps + stop.after })
  }

  @end = if next.end is :met(reached) { arrival(@start, reached) } else { next.end }
  @steps += next.steps
  @inside += next.inside
  @least = min(@least, next.least)
  @most = max(@most, next.most)
}

// Joins each trace to the one that starts where it ends.
pub fn join(take traces: List<Trace>) -> List<Trace> {
  var by_start = Map<State, Size>()
  for index, trace in traces { by_start[trace.start] = index }
  successors = traces.map(trace => by_start.get(try trace.next_state()))
  var has_predecessor = List.filled(traces.size, false)
  for successor in successors {
    if successor is some(index) { has_predecessor[index] = true }
  }

  // The open chains are taken from their heads, which leaves only cycles.
  var joined = List<Trace>(), unused = List<Trace?>()
  for trace in take traces { unused.push(trace) }
  for is_cycle in [false, true] {
    for head in 0..unused.size {
      if has_predecessor[head] != is_cycle { continue }
      var chain = unused[head].take() else continue
      var last = head
      while successors[last] is some(index) and unused[index].take() is some(next) {
        chain.append(next)
        last = index
      }

      joined.push(chain)
    }
  }

  joined
}
