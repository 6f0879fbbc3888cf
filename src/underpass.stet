// Decides which of two threads lies on top where they meet.

pub type Style =
  | under  // The band's thread passes under the other's wherever they meet.
  // Each passes under the other on its way into the other's polygon, and over on its way out.
  | weave

// The maker's request that `band` pass under `other`, which may be the same band at other centers.
pub data Underpass { band: Size, other: Size, style: Style }

// Whether a thread of the band `later` passes under one of the band `earlier` that's already on the
// ball. `is_entering` says whether it's heading into the earlier thread's polygon.
pub fn passes_under(requests: [Underpass], later: Size, earlier: Size, is_entering: Bool) -> Bool {
  // Later thread lies on top, unless an underpass was requested between these two bands.
  claim if result {
    any request in requests {
      (request.band == later and request.other == earlier)
        or (request.style == :weave and request.band == earlier and request.other == later)
    }
  }

  // A request is never ignored.
  claim every request in requests {
    if request.band == later and request.other == earlier {
      if request.style == :under or is_entering { result }
    }
  }

  // A weave binds both bands, whichever of them asked for it, and only on the way in.
  claim if is_entering and requests.has(Underpass { band: earlier, other: later, style: :weave }) {
    result
  }

  claim if result and not is_entering {
    requests.has(Underpass { band: later, other: earlier, style: :under })
  }

  requests.has(Underpass { band: later, other: earlier, style: :under })
    or (is_entering and are_woven(requests, later, earlier))
}

fn are_woven(requests: [Underpass], a: Size, b: Size) -> Bool {
  requests.has(Underpass { band: a, other: b, style: :weave })
    or requests.has(Underpass { band: b, other: a, style: :weave })
}

// How a band's thread is to pass the band `other`.
pub data Pass { other: Size, style: Style }

// Lists what was asked of a band's thread, in the order of the other bands.
pub fn passes_of(requests: [Underpass], band: Size) -> List<Pass> {
  // A maker who follows these goes under just where the ball that's drawn does.
  claim every other: Size, is_entering: Bool {
    passes_under(requests, band, other, is_entering)
      == (result.has(Pass { other, style: :under })
        or (is_entering and result.has(Pass { other, style: :weave })))
  }

  var passes = List<Pass>()
  for request in requests {
    if request.band == band {
      passes.push(Pass { other: request.other, style: request.style })
    } else if request.other == band and request.style == :weave {
      passes.push(Pass { other: request.band, style: :weave })
    }
  }

  passes.sorted_by(pass => pass.other)
}

// What `passes_under` says of one pair of bands, kept for code that asks it millions of times.
pub type Meeting { is_under_going_in: Bool, is_under_going_out: Bool }

pub fn Meeting.new(requests: [Underpass], later: Size, earlier: Size) -> Meeting {
  claim every is_entering: Bool {
    result.is_under(is_entering) == passes_under(requests, later, earlier, is_entering)
  }

  Meeting {
    is_under_going_in: passes_under(requests, later, earlier, true),
    is_under_going_out: passes_under(requests, later, earlier, false),
  }
}

pub fn Meeting.is_under(self, is_entering: Bool) -> Bool {
  if is_entering { @is_under_going_in } else { @is_under_going_out }
}

pub fn Meeting.is_always_over(self) -> Bool { not @is_under_going_in and not @is_under_going_out }

// Where two polygons cross, one is entering as the other leaves. If they're woven, the same one is
// on top whichever was stitched first, so two bands that grow together link cleanly.
pub proof fn weaving_ignores_the_order(requests: [Underpass], a: Size, b: Size, a_enters: Bool) {
  require requests.has(Underpass { band: a, other: b, style: :weave })
  require not requests.has(Underpass { band: a, other: b, style: :under })
  require not requests.has(Underpass { band: b, other: a, style: :under })

  claim passes_under(requests, a, b, a_enters) == a_enters
  claim passes_under(requests, b, a, not a_enters) == not a_enters
}

test "a request doesn't affect other bands" {
  requests = [Underpass { band: 2, other: 0, style: :under }]
  is_entering = each(false, true)
  expect passes_under(requests, 2, 0, is_entering)
  expect not passes_under(requests, 0, 2, is_entering)
  expect not passes_under(requests, 2, 1, is_entering)
  expect not passes_under(requests, 2, 2, is_entering)
}
