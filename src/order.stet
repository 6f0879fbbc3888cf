// The order in which the maker stitches. Bands, rounds and centers are all counted from 0.

// The stitching that one band needs. Bands of the same stage are worked together.
pub data Work { stage: Size, rounds: Size, centers: Size }

// One round of one band, around one center.
pub data Turn { band: Size, round: Size, center: Size }

spec fn is_needed(bands: [Work], turn: Turn) -> Bool {
  turn.band < bands.size
    and turn.round < bands[turn.band].rounds
    and turn.center < bands[turn.band].centers
}

// Whether the maker takes turn `a` before turn `b`. Stages are finished one by one. Within a stage,
// the bands take turns to add a round, and a round visits all of its band's centers.
pub spec fn comes_before(a: Turn, a_stage: Int, b: Turn, b_stage: Int) -> Bool {
  if a_stage != b_stage { return a_stage < b_stage }
  if a.round != b.round { return a.round < b.round }
  if a.band != b.band { return a.band < b.band }
  a.center < b.center
}

pub fn turn_count(bands: [Work]) -> Int { bands.sum(work => work.rounds * work.centers) }

pub fn stitching_order(bands: [Work]) -> List<Turn> {
  claim result.size == bands.sum(work => work.rounds * work.centers)

  // Each center is stitched exactly once per round, and nothing else is stitched.
  claim every turn: Turn {
    result.count(each => each == turn) == if is_needed(bands, turn) { 1 } else { 0 }
  }

  // This leaves only one order that the turns can be in.
  claim every later in 0..result.size {
    every earlier in 0..later {
      (a, b) = (result[earlier], result[later])
      comes_before(a, bands[a.band].stage, b, bands[b.band].stage)
    }
  }

  // No band goes back to an earlier round.
  claim every later in 0..result.size {
    every earlier in 0..later {
      if result[earlier].band == result[later].band { result[earlier].round <= result[later].round }
    }
  }

  var turns = List<Turn>()
  for band, work in bands {
    spec earlier_turns = turns.size
    for round in 0..work.rounds {
      invariant turns.size == earlier_turns + round * work.centers

      for center in 0..work.centers {
        invariant has_all_before(turns, bands, band, round, center)
        invariant is_band_by_band(turns)

        turns.push(Turn { band, round, center })
      }
    }
  }

  turns.sorted_by(turn => (bands[turn.band].stage, turn.round))
}

// Whether `turns` has each needed turn that comes before this one, once, and no others.
spec fn has_all_before(turns: [Turn], bands: [Work], band: Int, round: Int, center: Int) -> Bool {
  every turn: Turn {
    is_before = (turn.band, turn.round, turn.center) < (band, round, center)
    turns.count(each => each == turn) == if is_needed(bands, turn) and is_before { 1 } else { 0 }
  }
}

// The sort is stable, so turns of the same stage and round stay in this order.
spec fn is_band_by_band(turns: [Turn]) -> Bool {
  every later in 0..turns.size {
    every earlier in 0..later {
      (a, b) = (turns[earlier], turns[later])
      (a.band, a.round, a.center) < (b.band, b.round, b.center)
    }
  }
}

fn summary(bands: [Work]) -> Text {
  stitching_order(bands).map(turn => "{turn.band}{turn.round}{turn.center}").join(" ")
}

test "a band is finished before the next stage begins" {
  bands = [Work { stage: 0, rounds: 2, centers: 2 }, Work { stage: 1, rounds: 1, centers: 3 }]
  expect summary(bands) == "000 001 010 011 100 101 102"
}

test "bands that are worked together take turns, until one runs out" {
  bands = [Work { stage: 0, rounds: 3, centers: 1 }, Work { stage: 0, rounds: 2, centers: 2 }]
  expect summary(bands) == "000 100 101 010 110 111 020"
}
