// The worksheet that a maker should be given, worked out slowly from the model's laps.
import math { tau }
import ./division { Division, Kind }
import ./maker { Lap }
import ./plans { Plan }
import ./sample_plans { BandChoice }
import ./solids
import ./sphere { Vector }

// Ways to write a color. The guide circles are #909090.
pub table Spelling | word: Str | color: Str {
  red              | "red"     | "red"
  short_red        | "#F00"    | "red"
  long_red         | "#ff0000" | "red"
  navy             | "navy"    | "navy"
  like_guides      | "#909090" | "gray"
}

// A plan, with colors that its bands may share. `borders` has a color for each band, which is used
// if the plan gives it a border. Lengths are in microns.
pub data Job {
  plan: Plan,
  colors: List<List<Spelling>>,
  borders: List<Spelling>,
  bite: Int,
  tail: Int,
  needleful: Int,
}

pub data JobChoice {
  division: Division,
  bands: [BandChoice; 3],
  colors: [[Spelling; 3]; 3],
  borders: [Spelling; 3],
  bite: u8,
  tail: u8,
  needleful: u8,
}

// Plans three bands of up to nine rounds and a border, with a needleful that may hold none of them
// or several.
pub fn job_of(choice: JobChoice) -> Job {
  var plan = Plan { ..sample_plans.plan_of(choice.division, choice.bands), thread: 700 }
  for index, band in choice.bands { plan.bands[index].rounds = band.rounds * band.rounds }
  Job {
    plan,
    colors: choice.colors.map(spellings => copy spellings[..]),
    borders: copy choice.borders[..],
    bite: Int(choice.bite) * 11,
    tail: Int(choice.tail) * 101,
    needleful: 100_000 + Int(choice.needleful) * 2500,
  }
}

pub fn Job.file(self) -> Text {
  var lines = ""
  for (keyword, microns) in [("bite", @bite), ("tail", @tail), ("needleful", @needleful)] {
    lines += "{keyword} {plans.millimeters(microns)}\n"
  }

  lines + @plan.file_with(
    band => @colors[band].map(spelling => Text(spelling.word)),
    band => @borders[band].word,
  )
}

fn Job.spelling(self, lap: Lap) -> Spelling {
  if lap.is_border { return @borders[lap.band] }
  @colors[lap.band][lap.round % @colors[lap.band].size]
}

// Returns the centimeters of one piece that stitches all of these laps.
pub fn Job.piece_for(self, laps: [Lap]) -> Int {
  allowance = laps.sum(lap => lap.polygon.corners.size) * @bite + 2 * @tail
  ((laps.sum(lap => lap.length(@plan)) + F64(allowance)) / 10_000.0).ceil().to_int()
    else panic("a length is finite")
}

pub fn Job.fits(self, laps: [Lap]) -> Bool { @piece_for(laps) * 10_000 <= @needleful }

// A length of thread in the maker's hand. `laps` are the positions of those that it stitches.
data Thread { spelling: Spelling, centimeters: Int, laps: List<Size> }

// Follows the maker from lap to lap. Each center has a thread of its own, which waits there.
fn Job.threads(self, laps: [Lap]) -> List<Thread> {
  guide = (@plan.circumference + 2 * @tail).ceil_div(10_000)
  var threads = solids.circles(@plan.division)
    .map(_ => Thread { spelling: :like_guides, centimeters: guide, laps: [] })
  for index, lap in laps {
    waiting = threads.find_last_where(thread => thread.laps.any(earlier => {
      laps[earlier].band == lap.band and laps[earlier].polygon.center == lap.polygon.center
    }))

    if waiting is some(at) and threads[at].spelling.color == @spelling(lap).color {
      longer = threads[at].laps.map(earlier => laps[earlier]) + [lap]
      if @fits(longer) {
        threads[at].laps.push(index)
        threads[at].centimeters = @piece_for(longer)
        continue
      }
    }

    threads.push(Thread { spelling: @spelling(lap), centimeters: @piece_for([lap]), laps: [index] })
  }

  threads
}

fn first_spelling(threads: [Thread], color: Str) -> Text {
  threads.filter(thread => thread.spelling.color == color)[0].spelling.word
}

fn kinds(division: Division) -> List<Kind> {
  Kind.all.reversed().filter(kind => not solids.points(division, kind).is_empty())
}

// Returns the distance along the ball as it's printed.
fn Job.distance(self, from: Vector, to: Vector) -> Text {
  microns = 2.0 * ((from - to).length() / 2.0).asin() / tau * F64(@plan.circumference)
  "{((microns / 100.0 + 0.5 + 1e-9).floor() / 10.0).to_fixed(1)} mm"
}

// Walks from the center through a corner, and returns the kind of the first guide point that's met.
fn first_met(division: Division, center: Vector, corner: Vector) -> Kind {
  heading = sphere.unit(center.cross(corner))
  ahead = kinds(division)
    .flat_map(kind => solids.points(division, kind).map(point => (kind, point)))
    .filter(((_, point)) => center.cross(point).dot(heading) > 1e-6)
    .filter(((_, point)) => point.dot(heading).abs() < 1e-6)
  (ahead.max_by(((_, point)) => point.dot(center)) else panic("a corner is on a guide line")).0
}

fn Job.corner_cell(self, lap: Lap, kind: Kind) -> Text {
  center = lap.polygon.center
  var distances = List<Text>()
  for (corner, _) in lap.middles() {
    if first_met(@plan.division, center, corner) == kind {
      distances.push_unique(@distance(center, corner))
    }
  }

  if distances.is_empty() { "-" } else { distances.join(" or ") }
}

fn Job.passes_cell(self, band: Size, stitched: [Lap]) -> Text {
  var passes = List<Text>()
  for other, its in @plan.bands {
    if other != band and not stitched.any(lap => lap.band == other) { continue }
    own = @plan.bands[band]
    if own.under.has(other) { passes.push("under b{other}") }
    if own.weave.has(other) or its.weave.has(band) { passes.push("weave b{other}") }
  }

  if passes.is_empty() { "-" } else { passes.join(", ") }
}

// Returns the cells of the steps, and of what to buy, without their headings.
pub fn Job.steps_and_purchases(self, laps: [Lap]) -> (List<List<Text>>, List<List<Text>>) {
  threads = @threads(laps)
  var steps = List<List<Text>>(), done = 0
  for run in laps.chunks_by(lap => (lap.band, lap.round)) {
    lap = run[run.size - 1]
    begun = threads.filter(thread => thread.laps.first() is some(at) and 0 <= at - done < run.size)
    expect begun.all(thread => thread.centimeters == begun[0].centimeters)

    var row: List<Text> = ["{steps.size + 1}", "b{lap.band}", "{lap.round + 1}"]
    row.push(first_spelling(threads, @spelling(lap).color))
    row.push(if begun.is_empty() { "-" } else { "{begun.size} x {begun[0].centimeters} cm" })
    for kind in kinds(@plan.division) { row.push(@corner_cell(lap, kind)) }
    row.push(@passes_cell(lap.band, laps[..done]))
    steps.push(row)
    done += run.size
  }

  var purchases = List<List<Text>>()
  for thread in threads {
    same = threads.filter(other => other.spelling.color == thread.spelling.color)
    purchases.push_unique(purchase_row(same[0].spelling.word, same))
  }

  (steps, purchases + [purchase_row("Total", threads)])
}

fn purchase_row(name: Str, threads: [Thread]) -> List<Text> {
  meters = F64(threads.sum(thread => thread.centimeters)) / 100.0
  [name, "{threads.size}", "{meters.to_fixed(2)} m"]
}

// Two neighboring points that a maker has pinned.
pub data Pins { north: Vector, home: Vector }

// Lists every way to pin two neighboring points of a kind.
pub fn all_pins(division: Division, kind: Kind) -> List<Pins> {
  points = solids.points(division, kind)
  points.flat_map(north => {
    nearest = points.sorted_by(point => -point.dot(north))[1]
    neighbors = points.filter(point => (point - nearest).dot(north).abs() < 1e-9)
    neighbors.map(home => Pins { north, home })
  })
}

// Turns the ball to have north up the z axis, and home facing a maker who's on the x axis. Then y
// is to the maker's right, which is east.
pub fn Pins.turn_upright(self, point: Vector) -> Vector {
  right = sphere.unit(@north.cross(@home))
  Vector { x: point.dot(right.cross(@north)), y: point.dot(right), z: point.dot(@north) }
}

// Takes the centers from north to south, and then eastward from the line through home.
pub fn Pins.in_order(self, centers: [Vector]) -> List<Vector> {
  centers.sorted_by(center => {
    held = @turn_upright(center)
    east = held.y.atan2(held.x)
    ((1.0 - held.z).round_to(6), if east < -1e-9 { east + tau } else { east })
  })
}
