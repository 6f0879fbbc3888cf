import random
import vectors { vec2 }
import ./division { Division }
import ./lining
import ./maker { Lap }
import ./plans { BandPlan, Plan }
import ./sample_plans { BandChoice }
import ./samples { stitched }
import ./sphere { Vector }
import ./stack_model
import ./view_model { Sight }
import ./viewer { Picture, Pixel }

// `paint` puts the ball around (0, 0).
const sight = Sight {
  eye: Vector { x: 1.0, y: 0.0, z: 0.0 },
  middle: vec2(0.0, 0.0),
  radius: 400.0,
}

fn picture_from_the_x_axis(ball: Temari) -> Picture {
  lens = Camera.above(sight.eye)
  layers = lining.lined(ball, layering.exposed_layers(ball))
  viewer.open(definitions.xml() + paint(ball, layers, lens).xml())
}

fn top_lap_at(plan: Plan, laps: [Lap], pixel: Pixel) -> Size? {
  spot = sight.spot_at(pixel) else panic("the pixel is on the ball")
  stack_model.top_thread(plan, laps, spot)?.lap
}

// Whether the model has another thread on top within half a pixel. That may be a thin wedge of one.
fn is_at_an_edge(plan: Plan, laps: [Lap], pixel: Pixel) -> Bool {
  top = top_lap_at(plan, laps, pixel)
  [vec2(1.0, 1.0), vec2(1.0, -1.0), vec2(-1.0, 1.0), vec2(-1.0, -1.0)].any(direction => {
    [0.5, 0.1, 0.02].any(step => top_lap_at(plan, laps, pixel + direction * step) != top)
  })
}

fn expect_the_needles_color(plan: Plan, pixels: [Pixel]) {
  (ball, laps) = (stitched(plan.file()), maker.stitch(plan))
  picture = picture_from_the_x_axis(ball)
  for pixel in pixels {
    expect view_model.shows_the_color(picture.tint_at(pixel), pixel.length() / sight.radius)

    // Coordinates are rounded, so a thread's very edge may go either way.
    if is_at_an_edge(plan, laps, pixel) { continue }

    top = top_lap_at(plan, laps, pixel)
    dye = top.map(index => laps[index].dye()) else plans.guides
    var allowed = Strip.all.map(strip => hex(strip.tint(dye)))
    if top is none { allowed.push(plans.hex(plans.wrap)) }
    expect allowed.has(picture.color_at(pixel) else "")
  }
}

test "the SVG shows the color of the thread that a needle would leave on top" (
  division: Division,
  choices: [BandChoice; 3],
  seed: u64,
) {
  set_time_limit(120s)
  var rng = random.new(seed), pixels = List<Pixel>()
  for _ in 0..20 {
    pixels.push(vec2(rng.float() - 0.5, rng.float() - 0.5) * 550.0)
  }

  expect_the_needles_color(sample_plans.plan_of(division, choices), pixels)
}

test "a thread that's stitched between two rounds doesn't show where both cover it" {
  set_time_limit(120s)
  top = BandPlan { motif: :pole_to_four, start: 9000, rounds: 3 }
  low = BandPlan { motif: :pole_to_six, start: 9000, rounds: 3, is_together: true }
  bands: List<BandPlan> = each(
    [top, BandPlan { ..low, under: [0] }],
    [top, BandPlan { ..low, weave: [0] }],
    [top, BandPlan { ..top, is_together: true }],
    // These cross at a shallow angle.
    [
      BandPlan { motif: :square, limit: :pole, rounds: 3 },
      BandPlan { ..low, motif: :six_to_four, limit: :pole, start: 15_000, rounds: 2 },
    ],
    // Here it's only beneath the top band because that lies along another.
    [BandPlan { ..top, rounds: 2 }, top, BandPlan { ..low, under: [0] }],
  )

  plan = Plan { division: :c8, bands }
  picture = picture_from_the_x_axis(stitched(plan.file()))
  expect view_model.leaks(picture, sight, plan, maker.stitch(plan), 3000) == []
}

test "an underpass leaves only a hairline between two patches of one thread" {
  first = BandChoice {
    motif: :diamond,
    limit: :first,
    start: 0,
    rounds: 1,
    has_border: false,
    is_together: false,
    requests: [:over, :over, :over],
  }

  plan = sample_plans.plan_of(:c10, [
    first,
    BandChoice { ..first, motif: :hexagon, limit: :six, start: 1 },
    BandChoice {
      ..first,
      motif: :pole_to_six,
      limit: :pole,
      start: 5,
      requests: [:over, :under, :under],
    },
  ])

  pixel = vec2(218.8864, -180.2774)
  expect not is_at_an_edge(plan, maker.stitch(plan), pixel)
  expect_the_needles_color(plan, [pixel])

  // The hairline runs just beside that pixel. This measures it, in thousandths of a pixel.
  picture = picture_from_the_x_axis(stitched(plan.file()))
  across = List.filled_by(600, step => pixel + vec2(F64(step - 300) / 1000.0, 0.0))
  expect across.count(beside => picture.color_at(beside) != picture.color_at(pixel)) <= 30
}

test "a pixel beside a thin wedge of another thread is at an edge" {
  first = BandChoice {
    motif: :pole_to_four,
    limit: :four,
    start: 4,
    rounds: 1,
    has_border: false,
    is_together: false,
    requests: [:under, :weave, :over],
  }

  plan = sample_plans.plan_of(:c10, [
    first,
    BandChoice {
      ..first,
      motif: :hexagon,
      limit: :pole,
      start: 6,
      rounds: 3,
      requests: [:under; 3],
    },
    BandChoice { ..first, motif: :six_to_four, start: 6 },
  ])
  expect is_at_an_edge(plan, maker.stitch(plan), vec2(206.7624, -189.8693))
}

// Returns the colors at the edge and at the middle of a band's thread, and then of a guide circle.
fn shades_of(dye: Str) -> List<(Color, Color)> {
  ball = stitched(
    "circumference 36cm; division C8; thread 4mm; guides {dye}; band a; shape square;"
      + "around 8-way; toward 6-way; start 30mm; rounds 1; colors {dye}"
  )
  picture = picture_from_the_x_axis(ball)

  // These are degrees east and south of the square's center.
  shades = [(30.2, 0.0), (32.0, 0.0), (20.0, 1.8), (20.0, 0.0)].map(((east, south)) => {
    pixel = vec2(east.to_radians().sin(), south.to_radians().sin()) * sight.radius
    colors.parse(picture.color_at(pixel) else "") else panic("the pixel is on the ball")
  })

  [(shades[0], shades[1]), (shades[2], shades[3])]
}

test "black thread isn't drawn as one flat black" {
  for (edge, middle) in shades_of("black") { expect Int(middle.red()) - Int(edge.red()) >= 32 }
}

// The middle has to be lighter, by an eighth of the screen's range in red, green or blue.
fn expect_visible_edges(dye: Color) {
  for (edge, middle) in shades_of(plans.hex(dye)) {
    expect middle.to_oklab().0 > edge.to_oklab().0
    expect [8, 16, 24].any(shift => {
      Int(u8.wrap(middle.rgba >> shift)) - Int(u8.wrap(edge.rgba >> shift)) >= 32
    })
  }
}

test "a thread of any color has edges that can be seen" (red: u8, green: u8, blue: u8) {
  expect_visible_edges(colors.rgb(red, green, blue))
}

test "the darkest, lightest and purest threads have edges that can be seen" {
  levels: [u8; 4] = [0, 12, 32, 255]
  expect_visible_edges(colors.rgb(each(levels), each(levels), each(levels)))
}
