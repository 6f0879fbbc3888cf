import ./division { Division }
import ./maker
import ./plans { BandPlan, Plan }
import ./report_model
import ./sample_plans { Rounds }
import ./samples { Motif, stitched }

fn expect_the_makers_overlaps(plan: Plan) {
  told = text(stitched(plan.file())).lines().map(line => Text(line))
  expect told.filter(line => line.contains("along"))
    == report_model.overlap_lines(plan, maker.stitch(plan))
}

// A band starts a few threads from its limit, or a micron more. So two often touch, or all but do,
// and the limit often stops one early.
data Placement {
  has_other_motif: Bool,
  room: Threads,
  nudge: Nudge,
  rounds: Rounds?,
  has_border: Bool,
}

type Threads = Int where 1 <= it <= 6
type Nudge = Int where 0 <= it <= 1

test "two bands of one figure are told just when their widths overlap" (
  division: Division,
  motifs: (Motif, Motif),
  placements: [Placement; 4],
) {
  set_time_limit(120s)
  var plan = Plan { division, thread: 700 }
  for placement in placements {
    band = BandPlan {
      motif: if placement.has_other_motif { motifs.1 } else { motifs.0 },
      rounds: placement.rounds,
      has_border: placement.has_border,
    }

    start = maker.limit_of(plan, band).1 - placement.room * plan.thread - placement.nudge
    plan.bands.push(BandPlan { ..band, start })
  }

  expect_the_makers_overlaps(plan)
}

test "each figure lies along its own kind, and no other" {
  bands = [each(Motif.all), each(Motif.all)].map(motif => BandPlan { motif, rounds: 1 })
  expect_the_makers_overlaps(Plan { division: each(Division.all), bands })
}
