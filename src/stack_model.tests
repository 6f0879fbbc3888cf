// A slow and obvious model of the threads that are stacked at one spot on the ball, and generated
// patterns to try it on.
import random
import ./division { Division }
import ./samples { Limit, Motif }
import ./sphere { Vector }
import ./temari { Ring, Temari }

data Thread { ring: Size, band: Size, from: Vector, to: Vector }

// Returns the ring that's uppermost at the spot. The needle lays each thread on top of the stack,
// or else goes beneath the lowest thread there that it was asked to pass under.
pub fn top_ring(ball: Temari, spot: Vector) -> Size? {
  var stack = List<Thread>()
  for index, ring in ball.rings {
    (from, to) = side_covering(ring, spot) else continue
    thread = Thread { ring: index, band: ring.turn.band, from, to }
    depth = stack.find_where(earlier => is_asked_under(ball, thread, earlier)) else stack.size
    stack.insert(depth, thread)
  }

  stack.last()?.ring
}

fn is_asked_under(ball: Temari, thread: Thread, earlier: Thread) -> Bool {
  inward = sphere.unit(earlier.from.cross(earlier.to))
  is_going_in = thread.to.dot(inward) > thread.from.dot(inward) + 1e-9
  ball.pattern.underpasses.any(request => {
    is_ours = request.band == thread.band and request.other == earlier.band
    is_theirs = request.band == earlier.band and request.other == thread.band
    match request.style {
      :under => is_ours
      :weave => (is_ours or is_theirs) and is_going_in
    }
  })
}

fn side_covering(ring: Ring, spot: Vector) -> (Vector, Vector)? {
  center = ring.outline.center
  for side in 0..ring.outline.side_count() {
    (from, to) = ring.outline.ends(side, ring.outer)
    if not (is_left_of(center, from, spot) and is_left_of(to, center, spot)) { continue }
    if not is_left_of(from, to, spot) { return none }
    (inner_from, inner_to) = ring.outline.ends(side, ring.inner)
    if ring.inner > 0.0 and is_left_of(inner_from, inner_to, spot) { return none }
    return ring.outline.ends(side, ring.apothem(0.5))
  }

  none
}

fn is_left_of(from: Vector, to: Vector, spot: Vector) -> Bool { from.cross(to).dot(spot) > 0.0 }

pub fn random_spot(edit rng: random.Rng) -> Vector {
  sphere.unit(Vector { x: rng.float() - 0.5, y: rng.float() - 0.5, z: rng.float() - 0.5 })
}

pub type Request = over | under | weave

// `requests` says how the band meets each of the three, as far as itself.
pub data BandChoice {
  motif: Motif,
  limit: Limit,
  start: Start,
  rounds: Rounds,
  is_together: Bool,
  requests: [Request; 3],
}

// The start is in tenths of the band's room.
pub type Start = Int where 0 <= it <= 9
pub type Rounds = Int where 1 <= it <= 3

// Returns a ball of three bands in thick thread, with a color for each round of each.
pub fn ball_of(division: Division, choices: [BandChoice; 3]) -> Temari {
  header = "circumference 200mm; division {division.label}; thread 3mm;"
  var lines = copy header
  for index, choice in choices {
    band = samples.band("b{index}", division, choice.motif, choice.limit)
      + "colors #{index * 4}0c #{index * 4}6c #{index * 4}cc; rounds {choice.rounds};"
    room = samples.stitched(header + band).layouts[0].growth.room
    lines += "{band} start {(room - 3000) * choice.start / 9000}mm;"
    if choice.is_together and index > 0 { lines += "together;" }
    for request in [Request.under, Request.weave] {
      others = [0, 1, 2].filter(other => other <= index and choice.requests[other] == request)
      if not others.is_empty() {
        lines += "{request.name} {others.map(n => "b{n}").join(" ")};"
      }
    }
  }

  samples.stitched(lines)
}
