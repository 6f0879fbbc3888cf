// How a band widens, by one thread in each round, and when it stops. Distances are measured from
// the center to the nearest point of a side, and rounds are counted from 0.
import ./length { Microns, PositiveMicrons }

// `room` is the distance at which the band would touch its limiting guide point.
pub type Growth {
  pub readonly start: Microns,
  pub readonly thread_width: PositiveMicrons,
  pub readonly room: Microns,
  pub readonly rounds: Int,
}
  claim @rounds >= 1 and @start + @rounds * @thread_width <= @room

// Grows a band for the `wanted` number of rounds, or as far as it can. Returns none if there's no
// room for even one round.
pub fn grow(
  start: Microns,
  thread_width: PositiveMicrons,
  room: Microns,
  wanted: i128?,
) -> Growth? {
  require (wanted else 1) >= 1
  claim (result is none) == (start + thread_width > room)
  claim if result is some(growth) {
    growth.start == start and growth.thread_width == thread_width and growth.room == room
  }

  claim if result is some(growth) and wanted is some(count) { growth.rounds <= count }

  // It only stops short when one more thread would pass the limit.
  claim if result is some(growth) and wanted != growth.rounds {
    start + (growth.rounds + 1) * thread_width > room
  }

  if room - start < thread_width { return none }
  fitting = (room - start) / thread_width
  Growth { start, thread_width, room, rounds: Int(min(wanted else fitting, fitting)) }
}

// Returns the inner and outer edges of a round's thread.
pub fn Growth.edges(self, round: Size) -> (Microns, Microns) {
  require round < @rounds
  claim result.0 == @start + round * @thread_width and result.1 == result.0 + @thread_width

  // No part of any thread is past the limit.
  claim result.1 <= @room

  inner = @start + round * @thread_width
  (inner, inner + @thread_width)
}

// Returns the distance that's left between the last round and the limit.
pub fn Growth.gap(self) -> Microns {
  claim @start + @rounds * @thread_width + result == @room

  @room - @edges(@rounds - 1).1
}

// Returns how much of their width two bands have in common.
pub fn Growth.shared_width(self, other: Growth) -> Microns {
  // The microns that are under both bands make one stretch, of just that length.
  claim every micron: Int {
    (@covers(micron) and other.covers(micron)) == (0 <= micron - max(@start, other.start) < result)
  }

  inner = max(@start, other.start)
  outer = min(@edges(@rounds - 1).1, other.edges(other.rounds - 1).1)
  max(outer - inner, 0)
}

// Whether the band lies on the micron that begins this far from its center.
spec fn Growth.covers(self, micron: Int) -> Bool { 0 <= micron - @start < @rounds * @thread_width }

test "a band may touch its limit, but not pass it" {
  expect grow(1000, 500, 3000, none)?.rounds == 4
  expect grow(1000, 500, 2999, none)?.rounds == 3
  expect grow(1000, 500, 2999, none)?.gap() == 499
}

test "a band stops at the round that's wanted, or at its limit if that comes first" {
  expect grow(1000, 500, 3000, 2)?.rounds == 2
  expect grow(1000, 500, 3000, Int.max_value())?.rounds == 4
}

test "a band that starts too far out has no rounds" {
  expect grow(each(2501, 3000, Int.max_value()), 500, 3000, none) is none
}
