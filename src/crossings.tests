import ./crossing_model
import ./division { Division }
import ./maker
import ./plans { BandPlan, Plan }
import ./sample_plans { BandChoice }
import ./samples { Limit, Motif, c8, hexagons, stitched }

// The corners of these squares pass the twelve 4-way points. At each, two squares cross twice.
const squares = "shape square; around 8-way; toward 4-way; limit 6-way; start 40mm; colors red;"

test "neighbors of one band cross over each other, unless an underpass is requested" {
  (request, over, under) = each(("", 216, 0), ("under a", 0, 216), ("weave a", 108, 108))
  expect count(stitched("{c8} band a; {squares} rounds 3; {request}"))
    == [Crossings { later: 0, earlier: 0, over, under }]
}

test "bands that are worked together each lie over the other's earlier rounds" {
  // These two squares make a star, with 8 crossings at each of 6 centers.
  star = "shape square; around 8-way; start 20mm; rounds 2; colors red;"
  bands = "band a; {star} toward 4-way; band b; {star} toward 6-way;"
  expect count(stitched("{c8} {bands}")) == [Crossings { later: 1, earlier: 0, over: 192 }]
  expect count(stitched("{c8} {bands} together"))
    == [Crossings { later: 0, earlier: 1, over: 48 }, Crossings { later: 1, earlier: 0, over: 144 }]
}

test "a band that's stitched along another covers it without crossing it" {
  same = "{hexagons} rounds 3; colors red;"
  expect count(stitched("{c8} band a; {same} band b; {same}")).is_empty()
}

test "a thread is beneath all that lies on the one it passes under, and above all below that" {
  (b_request, c_request, b_with_a, c_with_a, c_with_b) = each(
    ("", "under a", (864, 0), (0, 864), (1344, 384)),
    ("", "weave a", (864, 0), (432, 432), (1536, 192)),
    ("under a", "under a", (0, 864), (0, 864), (1728, 0)),
    ("under a", "under b", (0, 864), (288, 576), (0, 1728)),
  )

  square = "shape square; around 8-way; rounds 6;"
  ball = stitched(
    "{c8} band a; shape triangle; around 6-way; toward 8-way; start 24mm; rounds 3; colors green;"
      + "band b; {square} toward 4-way; start 22mm; colors red; {b_request};"
      + "band c; {square} toward 6-way; start 20mm; colors white; {c_request}"
  )
  expect count(ball).map(pair => (pair.over, pair.under)) == [b_with_a, c_with_a, c_with_b]
}

test "every crossing is counted, for the right bands, and as over or under" (
  division: Division,
  choices: [BandChoice; 3],
) {
  set_time_limit(120s)
  plan = sample_plans.plan_of(division, choices)
  expect count(stitched(plan.file())) == crossing_model.count(plan)
}

// With this limit, only the band's other centers stop it.
fn own_kind(motif: Motif, division: Division) -> Limit {
  match maker.kinds_of(motif, division).0 {
    :four_way => :four
    :six_way => :six
    :eight_way | :ten_way => :pole
  }
}

test "neighbors whose tips barely overlap are found to cross" {
  (division, motif) = (each(Division.all), each(Motif.all))
  var plan = Plan { division, thread: 20 }

  // The band begins at the first guide point.
  start = maker.limit_of(plan, BandPlan { motif }).1
  plan.bands.push(BandPlan { motif, limit: own_kind(motif, division), start, rounds: 2 })
  expect count(stitched(plan.file())) == crossing_model.count(plan)
}

test "threads that cross at their corners are counted" {
  // Each of the 30 pairs of neighbors crosses twice. From a start of 29.6 mm, that's exactly at two
  // 6-way points, where both decagons have a corner. So does a third, and the last of the three
  // always passes under one of the others, which may take it beneath both.
  start = each(29_599, 29_600, 29_601)
  band = BandPlan { motif: :pole, limit: :pole, start, rounds: 1, weave: [0] }
  plan = Plan { division: :c10, circumference: 300_000, thread: 800, bands: [band] }
  counted = count(stitched(plan.file()))
  expect counted == [Crossings { later: 0, earlier: 0, over: 10, under: 50 }]
  expect counted == crossing_model.count(plan)
}

// Returns every band of one round whose thread runs through the nearest guide points of some kind.
fn rounds_through_guide_points(plan: Plan) -> List<BandPlan> {
  Motif.all.flat_map(motif => {
    limit = own_kind(motif, plan.division)
    room = maker.limit_of(plan, BandPlan { motif, limit }).1
    [Limit.pole, Limit.six, Limit.four]
      .map(kind => maker.limit_of(plan, BandPlan { motif, limit: kind }).1)
      .filter(middle => middle < room)
      .map(middle => BandPlan { motif, limit, start: middle - plan.thread / 2, rounds: 1 })
  })
}

// These meet corner to corner, corner to side and side along side, and may cross or only touch.
test "any two threads that run through guide points are counted as a walk along them would" {
  set_time_limit(120s)

  // The ball is so large that a micron is far less than sphere.tolerance.
  division = each(Division.all)
  var plan = Plan { division, circumference: 10_000_000_000_000, thread: 10_000_000_000 }
  rounds = rounds_through_guide_points(plan)
  plan.bands.push(rounds[each(0..rounds.size)])
  plan.bands.push(BandPlan { ..rounds[each(0..rounds.size)], weave: [0] })
  expect count(stitched(plan.file())) == crossing_model.count(plan)
}

test "a crossing on a third band's edge is judged just inside, and its rounds have no gap" {
  // Bands b and c make a star, 20.5 mm out. Band a lies along one of them, with its inner edge, the
  // line between its rounds or its outer edge at that distance.
  toward = each("4-way", "6-way")
  (start, over, under) = each(("20.5mm", 48, 0), ("19.5mm", 0, 48), ("18.5mm", 0, 48))
  square = "shape square; around 8-way; colors red;"
  ball = stitched(
    "{c8} band a; {square} toward {toward}; start {start}; rounds 2;"
      + "band b; {square} toward 4-way; start 20mm; rounds 1;"
      + "band c; {square} toward 6-way; start 20mm; rounds 1; under a"
  )
  expect count(ball).last() == Crossings { later: 2, earlier: 1, over, under }
}

type HalfThreads = Int where -4 <= it <= 4

test "crossings along a third band's edges and middles are counted as the threads lie" (
  division: Division,
  choices: [BandChoice; 3],
  follows_last: Bool,
  shift: HalfThreads,
) {
  set_time_limit(120s)
  var plan = sample_plans.plan_of(division, choices)

  // The first band takes the figure of another, and is stitched along it.
  followed = plan.bands[if follows_last { 2 } else { 1 }]
  last_start = maker.limit_of(plan, followed).1 - plan.thread
  start = (followed.start + shift * plan.thread / 2).clamp(0, last_start)
  plan.bands[0] = BandPlan { ..plan.bands[0], motif: followed.motif, limit: followed.limit, start }
  expect count(stitched(plan.file())) == crossing_model.count(plan)
}

test "crossings on the corner lines of a woven band are counted as the threads lie" {
  // Neighboring octagons cross on the guide circles, which is where other figures have corners.
  var plan = Plan { division: :c8 }
  motif = each(Motif.all)
  plan.bands.push(BandPlan { motif })
  start = each(23_000, 24_000, 27_000)
  plan.bands.push(BandPlan { motif: :pole, limit: :pole, start, rounds: 1, weave: [0] })
  expect count(stitched(plan.file())) == crossing_model.count(plan)
}

test "at a crossing, bands that were worked together are stacked in the order of their rounds" {
  bands: List<BandPlan> = [
    BandPlan { motif: :six_to_pole, start: 24_000, rounds: 3 },
    BandPlan { motif: :pole_to_four, start: 22_000, rounds: 6, is_together: true },
    BandPlan { motif: :pole_to_six, start: 20_000, rounds: 6, under: [each(0, 1)] },
  ]
  plan = Plan { division: :c8, circumference: 360_000, thread: 1000, bands }
  expect count(stitched(plan.file())) == crossing_model.count(plan)
}
