import random
import ./division { Division }
import ./maker
import ./samples { c8, contains, stitched }
import ./stack_model { BandChoice }

test "the last piece at any spot is of the thread that a needle would leave on top" (
  division: Division,
  choices: [BandChoice; 3],
  seed: u64,
) {
  set_time_limit(120s)
  plan = stack_model.plan_of(division, choices)
  (pieces, laps) = (exposed_pieces(stitched(plan.file())), maker.stitch(plan))
  var rng = random.new(seed)
  for _ in 0..40 {
    spot = stack_model.random_spot(edit rng)
    expect pieces.find_last_where(ring => ring.any(piece => contains(piece.patch, spot)))
      == stack_model.top_thread(plan, laps, spot)?.lap
  }
}

test "the tangled plan cuts rings into many pieces, as the tests of its pictures need" {
  pieces = exposed_pieces(stitched(stack_model.tangled_plan(each(Division.all)).file()))
  expect pieces.any(ring => ring.size > 24)
}

test "a band that's stitched along another is whole, or wholly hidden if it passes under" {
  hexagons = "shape hexagon; around 6-way; rounds 3; colors red;"
  pattern = "{c8} band a; {hexagons} band b; {hexagons}"
  expect exposed_pieces(stitched(pattern)).all(pieces => pieces.size == 6)
  expect exposed_pieces(stitched("{pattern} under a"))[24..].all(pieces => pieces.is_empty())
}
