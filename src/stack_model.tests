// A slow and obvious model of the threads that are stacked at one spot on the ball, and generated
// plans to try it on.
import random
import ./division { Division }
import ./maker { Lap }
import ./plans { BandPlan, Plan }
import ./samples { Limit, Motif }
import ./sphere { Vector }

// `lap` is a position in the stitching order. `across` is 0 if the spot is at the thread's inner
// edge, and 1 at its outer.
pub data Thread { lap: Size, band: Size, from: Vector, to: Vector, across: F64 }

// Returns the threads at the spot, from the lowest up. The needle lays each thread on top of the
// stack, or else goes just beneath the lowest thread there that it was asked to pass under.
pub fn stack_at(plan: Plan, laps: [Lap], spot: Vector) -> List<Thread> {
  var stack = List<Thread>()
  for index, lap in laps {
    if not (lap.inner <= lap.polygon.locate(spot).1 < lap.outer) { continue }
    thread = thread_at(laps, index, spot)
    depth = stack.find_where(earlier => {
      is_asked_under(plan, thread.band, earlier.band, is_going_in(thread, earlier))
    })

    stack.insert(depth else stack.size, thread)
  }

  stack
}

pub fn top_thread(plan: Plan, laps: [Lap], spot: Vector) -> Thread? {
  stack_at(plan, laps, spot).last()
}

// Whether an underpass would cut a lap at this spot, which may be just beside it.
pub fn is_at_an_underpass(plan: Plan, laps: [Lap], index: Size, spot: Vector) -> Bool {
  thread = thread_at(laps, index, spot)
  stack_at(plan, laps[..index], spot).any(earlier => {
    is_own = earlier.band == thread.band and laps[earlier.lap].polygon == laps[index].polygon
    not is_own and is_asked_under(plan, thread.band, earlier.band, is_going_in(thread, earlier))
  })
}

fn thread_at(laps: [Lap], index: Size, spot: Vector) -> Thread {
  lap = laps[index]
  (side, apothem) = lap.polygon.locate(spot)
  (from, to) = lap.middle(side)
  across = (apothem - lap.inner) / (lap.outer - lap.inner)
  Thread { lap: index, band: lap.band, from, to, across }
}

fn is_going_in(thread: Thread, earlier: Thread) -> Bool {
  inward = sphere.unit(earlier.from.cross(earlier.to))
  thread.to.dot(inward) > thread.from.dot(inward) + 1e-9
}

fn is_asked_under(plan: Plan, later: Size, earlier: Size, is_inbound: Bool) -> Bool {
  is_woven = plan.bands[later].weave.has(earlier) or plan.bands[earlier].weave.has(later)
  plan.bands[later].under.has(earlier) or (is_woven and is_inbound)
}

pub fn random_spot(edit rng: random.Rng) -> Vector {
  sphere.unit(Vector { x: rng.float() - 0.5, y: rng.float() - 0.5, z: rng.float() - 0.5 })
}

pub type Request = over | under | weave

// `requests` says how the band meets each of the three, as far as itself.
pub data BandChoice {
  motif: Motif,
  limit: Limit,
  start: Start,
  rounds: Rounds,
  has_border: Bool,
  is_together: Bool,
  requests: [Request; 3],
}

// The start is in tenths of the band's room.
pub type Start = Int where 0 <= it <= 9
pub type Rounds = Int where 1 <= it <= 3

// Plans a ball of three bands in thick thread.
pub fn plan_of(division: Division, choices: [BandChoice; 3]) -> Plan {
  var plan = Plan { division }
  for index, choice in choices {
    band = BandPlan { motif: choice.motif, limit: choice.limit }
    room = maker.limit_of(plan, band).1
    others = [0, 1, 2].filter(other => other <= index)
    plan.bands.push(BandPlan {
      ..band,
      start: (room - plan.thread) * choice.start / 9000 * 1000,
      rounds: choice.rounds,
      has_border: choice.has_border,
      is_together: choice.is_together and index > 0,
      under: others.filter(other => choice.requests[other] == :under),
      weave: others.filter(other => choice.requests[other] == :weave),
    })
  }

  plan
}

// Bands that grow far past their neighbors and pass under them, which cuts some rings into dozens
// of patches. The first three are worked together, and the limit stops the last one early.
pub fn tangled_plan(division: Division) -> Plan {
  bands: List<BandPlan> = [
    BandPlan { motif: :pole_to_four, limit: :six, start: 14_000, has_border: true, weave: [0] },
    BandPlan {
      motif: :hexagon,
      limit: :pole,
      start: 9000,
      rounds: 1,
      has_border: true,
      is_together: true,
      weave: [0],
    },
    BandPlan { motif: :diamond, start: 3000, rounds: 3, is_together: true, weave: [1] },
    BandPlan { motif: :pole, limit: :pole, start: 26_000, rounds: 20, under: [1, 2], weave: [3] },
  ]
  Plan { division, circumference: 200_000, thread: 1500, bands }
}
