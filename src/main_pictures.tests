// Tests what the saved pictures show.
import vectors { vec2 }
import server/scenarios { read_file, run_command }
import ./division { Division }
import ./main { after_stitching, navy_and_white, saved_picture, two_bands, with_pattern }
import ./maker
import ./plans { BandPlan, Plan }
import ./sample_plans { BandChoice }
import ./samples { starflower }
import ./view_model { Sight, View }

// Compares each saved view with the model, on a grid with this many rows of pixels.
fn expect_true_views(plan: Plan, rows: Size) {
  laps = maker.stitch(plan)
  after_stitching(plan, _ => {
    for view in View.all {
      picture = saved_picture(view.name)
      sight = view.sight(plan.division)
      expect picture.size.x >= 860.0 and picture.size.y >= 920.0
      expect picture.lines().has(view.caption)
      expect (view, view_model.wrong_pixels(picture, sight, plan, laps, rows)) == (view, [])
      expect (view, view_model.leaks(picture, sight, plan, laps, rows * 4)) == (view, [])
    }
  })
}

// Each frame has to show the ball just after the round that its caption names.
fn expect_true_layers(plan: Plan, rows: Size) {
  laps = maker.stitch(plan)

  // In a plan, the color changes with every round.
  var changes: List<(Text, Size)> = [("Guide circles", 0)]
  for run in laps.chunks_by(lap => (lap.band, lap.round)) {
    lap_count = changes[changes.size - 1].1 + run.size
    changes.push(("After b{run[0].band}, round {run[0].round + 1}", lap_count))
  }

  after_stitching(plan, _ => {
    picture = saved_picture("layers")
    captions = picture.labels[2..].sorted_by(label => (label.at.y, label.at.x))
    expect captions.size == min(changes.size, 8)
    for frame, caption in captions {
      change = changes.find_where(((text, _)) => text == caption.text) else panic("unknown caption")
      evenly = F64(frame * (changes.size - 1)) / F64(max(captions.size - 1, 1))
      expect (F64(change) - evenly).abs() < 1.0
      expect 176.0 <= caption.at.x <= picture.size.x - 176.0 and caption.at.y < picture.size.y

      middle = caption.at - vec2(0.0, 222.0)
      sight = Sight { eye: View.tilted.eye(plan.division), middle, radius: 176.0 }
      stitched = laps[..changes[change].1]
      expect (frame, view_model.wrong_pixels(picture, sight, plan, stitched, rows)) == (frame, [])
      expect (frame, view_model.leaks(picture, sight, plan, stitched, rows * 4)) == (frame, [])
    }
  })
}

test "each side's view is different, and has the thread lengths" with scenarios {
  with_pattern(two_bands, () => {
    expect run_command("pattern out/views").exit_code == 0
    views = View.all.filter_map(view => read_file("out/views/{view.name}.svg"))
    expect Set.of(views.map(svg => svg.cut_text("<ellipse").1 else "")).size == 4
    for svg in views {
      expect [">white<", ">2.78 m<", ">9.85 m<", ">3 of 10<"].all(text => svg.contains(text))
    }
  })
}

test "a band's name can't add markup to a picture" with scenarios {
  with_pattern(two_bands.replace("squares", "<b>&"), () => {
    expect run_command("pattern out").exit_code == 0
    expect read_file("out/north.svg") is some(svg) and svg.contains(">&lt;b&gt;&amp;<")
  })
}

test "a thread that's far thicker than the ball doesn't stop the drawing" with scenarios {
  with_pattern("circumference 0.001mm\ndivision C8\nthread 900000000000000cm", () => {
    expect run_command("pattern out").exit_code == 0
  })
}

test "every saved view of a bare ball has all of its guide circles" with scenarios {
  expect_true_views(Plan { division: each(Division.all) }, 60)
}

test "every saved view of a tangled ball shows the thread that's on top" with scenarios {
  set_time_limit(120s)
  expect_true_views(sample_plans.tangled_plan(each(Division.all)), 50)
}

test "every saved view of any ball shows the thread that's on top" (
  division: Division,
  choices: [BandChoice; 3],
) with scenarios {
  set_time_limit(120s)
  expect_true_views(sample_plans.plan_of(division, choices), 12)
}

test "the saved layers show a bare or a tangled ball as it's worked" with scenarios {
  set_time_limit(120s)
  division = each(Division.all)
  expect_true_layers(each(Plan { division }, sample_plans.tangled_plan(division)), 30)
}

test "the saved layers show any ball as it's worked" (division: Division, choices: [BandChoice; 3])
    with scenarios {
  set_time_limit(120s)
  expect_true_layers(sample_plans.plan_of(division, choices), 8)
}

test "no highlight or shadow hides the starflower's colors" with scenarios {
  with_pattern(starflower + "under leaves", () => {
    expect run_command("pattern out").exit_code == 0
    for view in View.all {
      (picture, sight) = (saved_picture(view.name), view.sight(:c10))
      for index in 0..40 * 40 {
        offset = vec2(F64(index % 40) - 19.5, F64(index / 40) - 19.5) / 20.0
        if offset.length() >= 1.0 { continue }
        tint = picture.tint_at(sight.middle + offset * sight.radius)
        expect view_model.shows_the_color(tint, offset.length())
      }
    }
  })
}

test "nothing shows between the rounds of a band that takes turns along another" with scenarios {
  first = BandPlan { motif: :diamond, rounds: 1 }
  second = BandPlan { ..first, has_border: true }
  bands: List<BandPlan> = [first, second, BandPlan { ..second, is_together: true }]
  expect_true_views(Plan { division: :c8, bands }, 12)
}

test "nothing shows where each of two bands comes out from under the other" with scenarios {
  first = BandPlan { motif: :diamond, limit: :pole, start: 4000, rounds: 2 }
  second = BandPlan {
    ..first,
    motif: :six_to_four,
    start: 18_000,
    is_together: true,
    weave: [0, 1],
  }

  third = BandPlan { motif: :pole_to_four, limit: :pole, rounds: 1, has_border: true }
  expect_true_views(Plan { division: :c8, bands: [first, second, third] }, 12)
}

test "a thread that passes under a round's corner doesn't show through the next round"
    with scenarios {
  octagons = BandPlan { motif: :pole, start: 13_000, rounds: 3 }
  beneath = BandPlan {
    motif: :pole_to_six,
    start: 17_000,
    rounds: 2,
    is_together: true,
    under: [0],
  }

  plan = Plan { division: :c8, bands: [octagons, beneath] }
  sight = View.tilted.sight(:c8)
  after_stitching(plan, _ => {
    expect view_model.leaks(saved_picture("tilted"), sight, plan, maker.stitch(plan), 10_000) == []
  })
}

test "no white shows between navy rounds that lie over it" with scenarios {
  set_time_limit(120s)
  is_woven = each(true, false)
  var band = BandPlan { motif: :pole_to_four, limit: :pole, start: 30_000, rounds: 20 }
  if is_woven { band.weave.push(0) }
  plan = Plan { division: :c8, circumference: 280_000, thread: 700, bands: [band] }
  sight = View.south.sight(:c8)
  between_navy =
    view_model.seams(sight, plan, maker.stitch(plan), 2000).filter(seam => seam.inner.round % 6 < 2)
  expect between_navy.size > 100

  with_pattern(navy_and_white(if is_woven { "weave a" } else { "" }), () => {
    expect run_command("pattern out").exit_code == 0
    picture = saved_picture("south")
    for seam in between_navy {
      expect picture.share_at(seam.pixel, color => color is "#ffffff" | "#cecece")
        < view_model.hairline_share
    }
  })
}
