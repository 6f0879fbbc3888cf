import random
import ./division { Division }
import ./maker
import ./sample_plans { BandChoice }
import ./samples { c8, contains, hexagons, stitched }
import ./stack_model

fn patches_of(layer: Layer) -> List<Patch> { layer.flat_map(side => copy side.patches) }

test "the last patch at any spot is of the thread that a needle would leave on top" (
  division: Division,
  choices: [BandChoice; 3],
  seed: u64,
) {
  set_time_limit(120s)
  plan = sample_plans.plan_of(division, choices)
  (layers, laps) = (exposed_layers(stitched(plan.file())), maker.stitch(plan))
  var rng = random.new(seed)
  for _ in 0..40 {
    spot = samples.random_spot(edit rng)
    expect layers.find_last_where(layer => patches_of(layer).any(part => contains(part, spot)))
      == stack_model.top_thread(plan, laps, spot)?.lap
  }
}

test "the tangled plan cuts rings into many patches, as the tests of its pictures need" {
  layers = exposed_layers(stitched(sample_plans.tangled_plan(each(Division.all)).file()))
  expect layers.any(layer => patches_of(layer).size > 24)
}

test "a band that's stitched along another is whole, or wholly hidden if it passes under" {
  same = "{hexagons} rounds 3; colors red;"
  pattern = "{c8} band a; {same} band b; {same}"
  expect exposed_layers(stitched(pattern)).all(layer => patches_of(layer).size == 6)
  expect exposed_layers(stitched("{pattern} under a"))[24..]
    .all(layer => patches_of(layer).is_empty())
}
