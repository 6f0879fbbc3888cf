import random
import ./division { Division }
import ./stack_model { BandChoice }

fn contains(part: Patch, spot: Vector) -> Bool {
  for index, from in part.corners {
    to = part.corners[(index + 1) % part.corners.size]
    if sphere.distance(from, to) > 1e-12 and from.cross(to).dot(spot) < 0.0 { return false }
  }

  true
}

test "the last piece at any spot is of the thread that a needle would leave on top" (
  division: Division,
  choices: [BandChoice; 3],
  seed: u64,
) {
  set_time_limit(120s)
  ball = stack_model.ball_of(division, choices)
  pieces = exposed_pieces(ball)
  var rng = random.new(seed)
  for _ in 0..40 {
    spot = stack_model.random_spot(edit rng)
    expect pieces.find_last_where(ring => ring.any(piece => contains(piece.patch, spot)))
      == stack_model.top_ring(ball, spot)
  }
}
