import ./division { Division }
import ./maker
import ./plans { BandPlan, Plan }
import ./samples { Limit, Motif, c8, encloses, stitched }
import ./sphere

const faces = "band faces; shape square; around 8-way; toward 6-way;"

// A thread that only touches a point, to within this margin, hasn't passed it.
const touching = 1e-9

test "at every center, a band has each round once and stops just short of its limit" {
  (division, motif, limit) = (each(Division.all), each(Motif.all), each(Limit.all))
  ball = stitched(
    "circumference 231mm; division {division.label}; thread 1.9mm;"
      + samples.band("a", division, motif, limit)
      + "start 1.3mm; colors red"
  )
  band = ball.pattern.bands[0]
  last_round = ball.layouts[0].growth.rounds

  for center in ball.guides.centers(band.figure.around) {
    rings = ball.rings.filter(ring => sphere.distance(ring.outline.center, center) < 1e-9)
    expect rings.size == last_round
    for round, ring in rings {
      expect (ring.inner * 231.0 / tau).is_near(1.3 + 1.9 * F64(round), 1e-9)
      expect (ring.outer * 231.0 / tau).is_near(3.2 + 1.9 * F64(round), 1e-9)
    }

    limits = ball.guides.points.filter(point => {
      point.kind == (band.limit else point.kind) and sphere.distance(point.position, center) > 0.01
    })

    last = rings[rings.size - 1]
    one_more = last.apothem(2.0)
    expect not limits.any(point => encloses(last.outline, last.outer, point.position, touching))
    expect one_more > tau / 4.0
      or limits.any(point => encloses(last.outline, one_more, point.position, touching))
  }
}

test "a round that just touches the limit is stitched, whatever the ball's size" {
  size = each(1..40)
  ball = stitched("circumference {size * 8}mm; division C8; thread 1mm; {faces} colors red")
  expect (ball.layouts[0].growth.rounds, ball.layouts[0].growth.gap()) == (size, 0)
}

test "a band with no room for a round is refused" {
  expect stitched("{c8} {faces} colors red; start 44.001mm") fails NoRoom {
    band: "faces",
    limit: :six_way,
    room: 45_000,
  }
}

test "a ball may have 10000 polygons, and rounds that don't fit aren't counted" {
  // Each of the 6 faces has room for 1000 rounds, and there are 8 hexagons.
  bands = "circumference 80cm; division C8; thread 0.1mm; {faces} colors red; rounds 99999;"
    + "band b; shape hexagon; around 6-way; colors red;"
  expect stitched("{bands} rounds 500").rings.size == 10_000
  expect stitched("{bands} rounds 501") fails TooManyPolygons { count: 10_008 }
}

test "billions of polygons are counted without being stitched" {
  bands = List.filled_by(100, index => faces.replace("faces", "b{index}") + "colors red;").join("")
  expect stitched(
    "circumference 10000cm; division C8; thread 0.001mm; {bands}"
  ) fails TooManyPolygons { count: 7_500_000_000 }
}

test "a thread along the edges of a cube's face is as long as those edges" {
  ball = stitched("{c8} {faces} colors red; start 44.5mm; rounds 1; limit 8-way")
  edge = (1.0 / 3.0).acos().to_degrees() * 1000.0
  expect ball.band_length(0).is_near(6.0 * 4.0 * edge, 1e-3)
}

test "each guide circle takes one circumference of thread" {
  (division, circles) = each(("C8", 9.0), ("C10", 15.0))
  skeins = stitched("circumference 30cm; division {division}").skeins()
  expect skeins.map(skein => skein.length) == [circles * 300_000.0]
}

test "each color's length is the sum of its rounds, however it's spelled" {
  ball = stitched("{c8} guides red; {faces} colors blue #f00*2; start 10mm; rounds 4")

  // A spherical square with apothem a has sides of 2 atan(sin a).
  round = [10.5, 11.5, 12.5, 13.5].map(a => 48_000.0 * a.to_radians().sin().atan().to_degrees())
  skeins = ball.skeins()
  expect skeins.map(skein => skein.dye.name) == ["red", "blue"]
  expect skeins[0].length.is_near(9.0 * 360_000.0 + round[1] + round[2], 1e-3)
  expect skeins[1].length.is_near(round[0] + round[3], 1e-3)
  expect ball.band_length(0).is_near(round.sum(), 1e-3)
}

test "any number of bands in a row can be worked together" {
  (togethers, expected) = each(
    ("", "a a b b c c d d"),
    ("b c", "a b c a b c d d"),
    ("c d", "a a b c d b c d"),
    ("b d", "a b a b c d c d"),
    ("b c d", "a b c d a b c d"),
  )

  bands = ["a", "b", "c", "d"].map(name => {
    line = if togethers.contains(name) { "together;" } else { "" }
    "{faces.replace("faces", name)} colors red; rounds 2; {line}"
  })

  ball = stitched(c8 + bands.join(""))
  rounds = ball.rings.filter(ring => ring.turn.center == 0)
  expect rounds.map(ring => ball.pattern.bands[ring.turn.band].name).join(" ") == expected
}

// Returns the colors at one center, from the inside out.
fn colors_of(lines: Str) -> Text {
  stitched(lines).rings.filter(ring => ring.turn.center == 0).map(ring => ring.dye.name).join(" ")
}

test "a border is one more round, outside the others" {
  expect colors_of("{c8} {faces} colors red blue; rounds 3; border gold") == "red blue red gold"
}

test "a band that reaches its limit ends on its border, in the last round that fits" {
  band =
    "{c8} {faces} colors red blue; border gold; {each("", "rounds 3", "rounds 4", "rounds 9")};"
  expect colors_of("{band} start 41mm") == "red blue red gold"
  expect colors_of("{band} start 41.001mm") == "red blue gold"
  expect colors_of("{band} start 44mm") == "gold"
  expect stitched("{band} start 44.001mm") fails NoRoom { band: "faces", room: 45_000, .. }
}

test "a border's polygons count toward the 10000" {
  bands = "circumference 80cm; division C8; thread 0.1mm; {faces} colors red; border gold;"
    + "band b; shape hexagon; around 6-way; colors red; border gold;"
  expect stitched("{bands} rounds 499").rings.size == 10_000
  expect stitched("{bands} rounds 500") fails TooManyPolygons { count: 10_008 }
}

fn expect_the_makers_rings(plan: Plan) {
  (ball, laps) = (stitched(plan.file()), maker.stitch(plan))
  expect ball.rings.size == laps.size
  for index, lap in laps {
    ring = ball.rings[index]
    expect (ring.turn.band, ring.turn.round) == (lap.band, lap.round)
    expect ring.dye.color == lap.dye()
    expect ring.inner.is_near(lap.inner, 1e-12) and ring.outer.is_near(lap.outer, 1e-12)
    expect ball.ring_length(ring).is_near(lap.length(plan), 1e-3)

    // The two may begin at different corners.
    sides = lap.middles()
    expect ring.outline.side_count() == sides.size
    for side in 0..sides.size {
      (from, to) = ring.outline.ends(side, ring.apothem(0.5))
      expect sides.any(ends => (ends.0 - from).length() + (ends.1 - to).length() < 1e-9)
    }
  }
}

test "every figure is stitched as a maker would, out to every limit" {
  band = BandPlan { motif: each(Motif.all), limit: each(Limit.all), start: 1300 }
  expect_the_makers_rings(Plan { division: each(Division.all), bands: [band] })
}

test "a border is stitched as a maker would, whether or not the band has room for its rounds" {
  var band = BandPlan { motif: each(Motif.all), rounds: each(none, 1, 2, 3), has_border: true }
  plan = Plan { division: each(Division.all), thread: 1500 }
  band.start = maker.limit_of(plan, band).1 - each(1..=3) * plan.thread
  expect_the_makers_rings(Plan { ..plan, bands: [band] })
}

test "bands of different lengths are stitched in a maker's order, whichever are together" {
  bands: List<BandPlan> = [
    BandPlan { motif: :pole, rounds: 2 },
    BandPlan { motif: :diamond, rounds: 1, is_together: each(false, true) },
    BandPlan { motif: :hexagon, start: 4000, is_together: each(false, true) },
    BandPlan { motif: :pole_to_six, rounds: 4, is_together: each(false, true) },
  ]
  expect_the_makers_rings(Plan { division: each(Division.all), bands })
}
