// A slow and obvious model of the threads that are stacked at one spot on the ball.
import ./maker { Lap }
import ./plans { Plan }
import ./sphere { Vector }

// `lap` is a position in the stitching order. `across` is 0 if the spot is at the thread's inner
// edge, and 1 at its outer.
pub data Thread { lap: Size, band: Size, from: Vector, to: Vector, across: F64 }

// Returns the threads at the spot, from the lowest up. The needle lays each thread on top of the
// stack, or else goes just beneath the lowest thread there that it was asked to pass under.
pub fn stack_at(plan: Plan, laps: [Lap], spot: Vector) -> List<Thread> {
  var stack = List<Thread>()
  for index, lap in laps {
    if not (lap.inner <= lap.polygon.locate(spot).1 < lap.outer) { continue }
    thread = thread_at(laps, index, spot)
    depth = stack.find_where(earlier => {
      is_asked_under(plan, thread.band, earlier.band, is_going_in(thread, earlier))
    })

    stack.insert(depth else stack.size, thread)
  }

  stack
}

pub fn top_thread(plan: Plan, laps: [Lap], spot: Vector) -> Thread? {
  stack_at(plan, laps, spot).last()
}

// Whether an underpass would cut a lap at this spot, which may be just beside it.
pub fn is_at_an_underpass(plan: Plan, laps: [Lap], index: Size, spot: Vector) -> Bool {
  thread = thread_at(laps, index, spot)
  stack_at(plan, laps[..index], spot).any(earlier => {
    is_own = earlier.band == thread.band and laps[earlier.lap].polygon == laps[index].polygon
    not is_own and is_asked_under(plan, thread.band, earlier.band, is_going_in(thread, earlier))
  })
}

fn thread_at(laps: [Lap], index: Size, spot: Vector) -> Thread {
  lap = laps[index]
  (side, apothem) = lap.polygon.locate(spot)
  (from, to) = lap.middle(side)
  across = (apothem - lap.inner) / (lap.outer - lap.inner)
  Thread { lap: index, band: lap.band, from, to, across }
}

fn is_going_in(thread: Thread, earlier: Thread) -> Bool {
  inward = sphere.unit(earlier.from.cross(earlier.to))
  thread.to.dot(inward) > thread.from.dot(inward) + 1e-9
}

fn is_asked_under(plan: Plan, later: Size, earlier: Size, is_inbound: Bool) -> Bool {
  is_woven = plan.bands[later].weave.has(earlier) or plan.bands[earlier].weave.has(later)
  plan.bands[later].under.has(earlier) or (is_woven and is_inbound)
}
