// Why no lane overflows between two checks against the fence.
part of tracer

// A block that begins before a tick is run to its end.
spec fn steps_left(now: Int, next_tick: Int) -> Int { next_tick - now + block_steps }

spec fn all_have_room<T: Word, n>(course: Course<T>, x: [T; n], y: [T; n], steps: Int) -> Bool {
  every k in 0..n { course.fence.has_room(state_of(x[k], y[k]), steps) }
}

proof fn room_for_all_to_step<T: Word, n>(course: Course<T>, x: [T; n], y: [T; n], steps: Int) {
  require steps >= 1, all_have_room(course, x, y, steps)
  claim every k in 0..n {
    exact.step(course.fence.tuning, state_of(x[k], y[k])) is some(next)
      and next.x.abs() <= T.largest()
      and next.y.abs() <= T.largest()
      and course.fence.has_room(next, steps - 1)
  } by {
    fence.room_for_a_step(course.fence, state_of(x[k], y[k]), steps)
  }
}

proof fn less_room<T: Word, n>(course: Course<T>, x: [T; n], y: [T; n], steps: Int, fewer: Int) {
  require fewer <= steps, all_have_room(course, x, y, steps)
  claim every k in 0..n { course.fence.has_room(state_of(x[k], y[k]), fewer) }
}
