import random
import ./division { Division }
import ./layering
import ./maker
import ./plans { Plan }
import ./sample_plans { BandChoice }
import ./samples { contains, stitched }
import ./stack_model

// Stops partway through the ball, or at its end. Then the last thing that's painted at any spot has
// to be a patch of the thread that's on top.
fn expect_only_threads_on_top(plan: Plan, seed: u64, spots: Size) {
  (ball, laps) = (stitched(plan.file()), maker.stitch(plan))
  exposed = layering.exposed_layers(ball)
  var rng = random.new(seed)
  for ring_count in [rng.below(laps.size), laps.size] {
    layers = lined(ball, exposed[..ring_count])
    for _ in 0..spots {
      spot = samples.random_spot(edit rng)
      top = layers.find_last_where(layer => {
        layer.any(side => side.patches.any(part => contains(part, spot)))
      })

      expect top == stack_model.top_thread(plan, laps[..ring_count], spot)?.lap
      for layer in layers[(top else -1) + 1..] {
        expect not layer.any(side => side.lining.any(part => contains(part, spot)))
      }
    }
  }
}

test "no lining shows, and no thread that shows is cut back" (
  division: Division,
  choices: [BandChoice; 3],
  seed: u64,
) {
  set_time_limit(120s)
  expect_only_threads_on_top(sample_plans.plan_of(division, choices), seed, 40)
}

test "a tangled ball's linings change nothing that's on top" {
  set_time_limit(120s)
  expect_only_threads_on_top(sample_plans.tangled_plan(each(Division.all)), 1, 1500)
}
