import random
import vectors { vec2 }
import ./division { Division }
import ./maker { Lap }
import ./plans { Plan }
import ./samples { stitched }
import ./sphere { Vector }
import ./stack_model { BandChoice }
import ./viewer { Pixel }

// The camera is on the x axis.
fn top_lap_at(plan: Plan, laps: [Lap], pixel: Pixel) -> Size? {
  flat = pixel / 400.0
  spot = Vector { x: (1.0 - flat.dot(flat)).sqrt(), y: flat.x, z: -flat.y }
  stack_model.top_thread(plan, laps, spot)?.lap
}

test "the SVG shows the color of the thread that a needle would leave on top" (
  division: Division,
  choices: [BandChoice; 3],
  seed: u64,
) {
  set_time_limit(120s)
  plan = stack_model.plan_of(division, choices)
  (ball, laps) = (stitched(plan.file()), maker.stitch(plan))
  lens = Camera.above(Vector { x: 1.0, y: 0.0, z: 0.0 })
  picture = viewer.open(paint(ball, layering.exposed_pieces(ball), lens).text())
  var rng = random.new(seed)
  for _ in 0..20 {
    pixel = vec2(rng.float() - 0.5, rng.float() - 0.5) * 550.0
    top = top_lap_at(plan, laps, pixel)

    // Coordinates are rounded, so a thread's very edge may go either way.
    nearby = [vec2(0.5, 0.5), vec2(0.5, -0.5), vec2(-0.5, 0.5), vec2(-0.5, -0.5)]
    if nearby.any(offset => top_lap_at(plan, laps, pixel + offset) != top) { continue }

    shown = picture.color_at(pixel)
    dye = top.map(index => plans.dye(laps[index].band, laps[index].round)) else plans.guides
    expect Strip.all.any(strip => shown == hex(strip.tint(dye)))
      or (top is none and shown == plans.hex(plans.wrap))
  }
}
