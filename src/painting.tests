import random
import vectors { Vec2, vec2 }
import ./division { Division }
import ./maker { Lap }
import ./plans { Plan }
import ./samples { stitched }
import ./sphere { Vector }
import ./stack_model { BandChoice }

type Pixel = Vec2<F64>

// What a viewer makes of one closed part of a path.
data Region { color: Text, border: List<Pixel> }

fn read_pixel(text: Str) -> Pixel {
  [x, y] = text.split(',').filter_map(number => number.to_float()) else panic("expected X,Y")
  vec2(x, y)
}

fn read_border(path: Str) -> List<Pixel> {
  var border = List<Pixel>()
  for step in path.replace("Q", "L").split('L') {
    (first, second) = step.cut(' ')
    if second is some(end) {
      (from, control, to) = (border[border.size - 1], read_pixel(first), read_pixel(end))
      for t in [0.125, 0.25, 0.375, 0.5, 0.625, 0.75, 0.875, 1.0] {
        border.push(from.mix(control, t).mix(control.mix(to, t), t))
      }
    } else {
      border.push(read_pixel(first))
    }
  }

  border
}

fn read_regions(svg: Str) -> List<Region> {
  var regions = List<Region>()
  for line in svg.lines().filter(line => line.starts_with("<path ")) {
    [_, color, _, paths, _] = line.split('"').list() else panic("expected a fill and a d")
    for path in paths.replace("Z", "").split('M').filter(path => not path.is_empty()) {
      regions.push(Region { color, border: read_border(path) })
    }
  }

  regions
}

fn Region.contains(self, pixel: Pixel) -> Bool {
  var is_inside = false
  for index, from in @border {
    to = @border[(index + 1) % @border.size]
    if (from.y > pixel.y) != (to.y > pixel.y)
        and from.mix(to, (pixel.y - from.y) / (to.y - from.y)).x > pixel.x {
      is_inside = not is_inside
    }
  }

  is_inside
}

// The camera is on the x axis.
fn top_lap_at(plan: Plan, laps: [Lap], pixel: Pixel) -> Size? {
  flat = pixel / 400.0
  spot = Vector { x: (1.0 - flat.dot(flat)).sqrt(), y: flat.x, z: -flat.y }
  stack_model.top_thread(plan, laps, spot)?.lap
}

test "the SVG shows the color of the thread that a needle would leave on top" (
  division: Division,
  choices: [BandChoice; 3],
  seed: u64,
) {
  set_time_limit(120s)
  plan = stack_model.plan_of(division, choices)
  (ball, laps) = (stitched(plan.file()), maker.stitch(plan))
  lens = Camera.above(Vector { x: 1.0, y: 0.0, z: 0.0 })
  regions = read_regions(paint(ball, layering.exposed_pieces(ball), lens).text())
  var rng = random.new(seed)
  for _ in 0..20 {
    pixel = vec2(rng.float() - 0.5, rng.float() - 0.5) * 550.0
    top = top_lap_at(plan, laps, pixel)

    // Coordinates are rounded, so a thread's very edge may go either way.
    nearby = [vec2(0.5, 0.5), vec2(0.5, -0.5), vec2(-0.5, 0.5), vec2(-0.5, -0.5)]
    if nearby.any(offset => top_lap_at(plan, laps, pixel + offset) != top) { continue }

    shown = regions.last_where(region => region.contains(pixel))?.color
    dye = top.map(index => plans.dye(laps[index].band, laps[index].round)) else plans.guides
    expect Strip.all.any(strip => shown == hex(strip.tint(dye))) or (top is none and shown is none)
  }
}
