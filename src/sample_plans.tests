// Plans to try the program and the models on: generated ones, and a tangled one.
import ./division { Division }
import ./maker
import ./plans { BandPlan, Plan }
import ./samples { Limit, Motif }

pub type Request = over | under | weave

// `requests` says how the band meets each of the three, as far as itself.
pub data BandChoice {
  motif: Motif,
  limit: Limit,
  start: Start,
  rounds: Rounds,
  has_border: Bool,
  is_together: Bool,
  requests: [Request; 3],
}

// The start is in tenths of the band's room.
pub type Start = Int where 0 <= it <= 9
pub type Rounds = Int where 1 <= it <= 3

// Plans a ball of three bands in thick thread.
pub fn plan_of(division: Division, choices: [BandChoice; 3]) -> Plan {
  var plan = Plan { division }
  for index, choice in choices {
    band = BandPlan { motif: choice.motif, limit: choice.limit }
    room = maker.limit_of(plan, band).1
    others = [0, 1, 2].filter(other => other <= index)
    plan.bands.push(BandPlan {
      ..band,
      start: (room - plan.thread) * choice.start / 9000 * 1000,
      rounds: choice.rounds,
      has_border: choice.has_border,
      is_together: choice.is_together and index > 0,
      under: others.filter(other => choice.requests[other] == :under),
      weave: others.filter(other => choice.requests[other] == :weave),
    })
  }

  plan
}

// Bands that grow far past their neighbors and pass under them, which cuts some rings into dozens
// of patches. The first three are worked together, and the limit stops the last one early.
pub fn tangled_plan(division: Division) -> Plan {
  bands: List<BandPlan> = [
    BandPlan { motif: :pole_to_four, limit: :six, start: 14_000, has_border: true, weave: [0] },
    BandPlan {
      motif: :hexagon,
      limit: :pole,
      start: 9000,
      rounds: 1,
      has_border: true,
      is_together: true,
      weave: [0],
    },
    BandPlan { motif: :diamond, start: 3000, rounds: 3, is_together: true, weave: [1] },
    BandPlan { motif: :pole, limit: :pole, start: 26_000, rounds: 20, under: [1, 2], weave: [3] },
  ]
  Plan { division, circumference: 200_000, thread: 1500, bands }
}
