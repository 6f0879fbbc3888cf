// Reads a pattern file. Each line is a keyword and its value. The ball's lines come first, and then
// each band's, after a line such as "band petals".
import colors { Color }
import ./division { Division, Kind }
import ./length { Microns, PositiveMicrons }
import ./outline { Figure, Shape }
import ./pattern { Band, Dye, Pattern, RoundCount, Stripe, Stripes }
import ./underpass { Style, Underpass }

pub data Mistake { message: Text }

const ball_keywords: List<Text> = [
  "circumference", "division", "thread", "wrap", "guides", "bite", "tail", "needleful",
]

const band_keywords: List<Text> = [
  "shape", "around", "toward", "colors", "border", "start", "rounds", "limit", "together", "under",
  "weave",
]

// Beyond this, a thread's width would be lost in sphere.tolerance.
const max_threads_around = 100_000_000

data Line { number: Int, keyword: Text, value: Text }

// The lines of the ball, which has no heading, or of one band.
data Section { heading: Line?, lines: List<Line> = [] }

pub fn parse(text: Str) -> Pattern { pattern_of(split_sections(text)) }

// The first section is the ball's, and each of the others is a band's.
fn pattern_of(sections: [Section]) -> Pattern {
  claim if succeeds { result.bands.size == sections.size - 1 }
  claim if succeeds { has_stages_as_written(result.bands, sections[1..]) }

  ball = sections[0]
  circumference = ball.required("circumference").positive_length()
  division = ball.required("division").division()
  thread_width = ball.or_default("thread", "0.7mm").positive_length()
  if circumference.ceil_div(thread_width) > max_threads_around {
    fail Mistake { message: "the thread is too fine to tell its edges apart on a ball this large" }
  }

  wrap = ball.or_default("wrap", "#1c2541").dye()
  guides = ball.or_default("guides", "goldenrod").dye()
  bite = ball.or_default("bite", "2mm").length()
  tail = ball.or_default("tail", "5cm").length()
  needleful = ball.or_default("needleful", "100cm").positive_length()

  var bands = List<Band>(), underpasses = List<Underpass>()
  for index, section in sections[1..] {
    invariant bands.size == index and has_stages_as_written(bands, sections[1..])
    invariant every band in bands { band.stage < index }

    bands.push(section.band(division, bands))
    underpasses.append(section.underpasses(bands))
  }

  Pattern {
    circumference,
    division,
    thread_width,
    wrap,
    guides,
    bite,
    tail,
    needleful,
    bands,
    underpasses,
  }
}

// A band that says `together` is in the same stage as the band above it, however many are already
// in that stage. Any other band waits for all of those above it.
spec fn has_stages_as_written(bands: [Band], sections: [Section]) -> Bool {
  bands.size <= sections.size and every index in 1..bands.size {
    if any line in sections[index].lines { line.keyword == "together" } {
      bands[index].stage == bands[index - 1].stage
    } else {
      every above in 0..index { bands[above].stage < bands[index].stage }
    }
  }
}

fn split_sections(text: Str) -> List<Section> {
  var sections: List<Section> = [Section { heading: none }]
  for index, raw_line in text.trim_prefix("\u{feff}").lines() {
    words = raw_line.words().list()
    if words.is_empty() { continue }

    line = Line { number: index + 1, keyword: words[0], value: words[1..].join(" ") }
    if line.keyword.starts_with("#") {
      line.check_comment()
    } else if line.keyword == "band" {
      sections.push(Section { heading: line })
    } else {
      sections[sections.size - 1].add(line)
    }
  }

  sections
}

fn Section.add(edit self, take line: Line) {
  keywords = if @heading is none { ball_keywords } else { band_keywords }
  if not keywords.has(line.keyword) {
    fail line.mistake("{@subject()} has no setting '{line.keyword}', only {keywords.join(", ")}")
  }

  if @find(line.keyword) is not none { fail line.mistake("{line.keyword} is given twice") }
  @lines.push(line)
}

fn Section.subject(self) -> Text {
  if @heading is some(heading) { "band {heading.value}" } else { "the ball" }
}

fn Section.find(self, keyword: Str) -> Line? { @lines.first_where(line => line.keyword == keyword) }

fn Section.required(self, keyword: Str) -> Line {
  @find(keyword) else fail Mistake { message: "{@subject()} needs a line for '{keyword}'" }
}

fn Section.or_default(self, keyword: Str, value: Str) -> Line {
  @find(keyword) else Line { number: 0, keyword, value }
}

fn Section.band(self, division: Division, earlier: [Band]) -> Band {
  heading = @heading else panic("only the first section has no heading")
  name = heading.value
  if name.words().count() != 1 { fail heading.mistake("a band needs a name of one word") }
  if earlier.any(band => band.name == name) { fail heading.mistake("two bands are named {name}") }

  Band {
    name,
    figure: @figure(division),
    stripes: @required("colors").stripes(),
    border: if @find("border") is some(line) { line.dye() } else { none },
    start: @or_default("start", "0mm").length(),
    rounds: if @find("rounds") is some(line) { line.round_count(line.value) } else { none },
    limit: if @find("limit") is some(line) { line.kind(division.kinds()) } else { none },
    stage: @stage(earlier),
  }
}

fn Section.figure(self, division: Division) -> Figure {
  around = @required("around").kind(division.kinds())
  shape = @required("shape").shape(around)
  others = division.kinds().filter(kind => kind != around)
  if outline.skips_lines(shape, around) {
    return Figure { shape, around, toward: [@required("toward").kind(others)] }
  }

  if @find("toward") is some(line) {
    fail line.mistake("this {shape.name} has a corner on every guide line, so leave out 'toward'")
  }

  Figure { shape, around, toward: others }
}

fn Section.stage(self, earlier: [Band]) -> Size {
  line = @find("together") else return earlier.size
  if not line.value.is_empty() { fail line.mistake("together takes no value") }
  previous = earlier.last() else fail line.mistake("there's no band above to work together with")
  previous.stage
}

// `bands` ends with this section's own.
fn Section.underpasses(self, bands: [Band]) -> List<Underpass> {
  var requests = List<Underpass>()
  for style in Style.all {
    line = @find(style.name) else continue
    if line.value.is_empty() { fail line.mistake("{style.name} needs the name of a band") }
    for name in line.value.words() {
      other = bands.find_where(band => band.name == name)
        else fail line.mistake("'{name}' isn't this band, or one above it")
      if requests.any(request => request.other == other) {
        fail line.mistake("this band already passes under {name}")
      }

      requests.push(Underpass { band: bands.size - 1, other, style })
    }
  }

  requests
}

fn Line.mistake(self, message: Str) -> Mistake { Mistake { message: "line {@number}: {message}" } }

// A color can start with # too, and one that was skipped as a comment would vanish from the ball.
fn Line.check_comment(self) {
  (name, _) = @keyword.cut('*')
  if solid_color(name) is none { return }

  advice = "a list of colors goes on one line, and a space after the # makes a comment"
  fail @mistake("'{name}' is a color: {advice}")
}

fn Line.length(self) -> Microns {
  length.parse(@value)
    else fail @mistake("{@keyword} must be a length such as 0.7mm or 28cm, no finer than 0.001mm")
}

fn Line.positive_length(self) -> PositiveMicrons {
  PositiveMicrons.of(@length()) else fail @mistake("{@keyword} can't be zero")
}

fn Line.division(self) -> Division {
  Division.from_name(@value.lower_ascii())
    else fail @mistake("division must be C8 (octahedron) or C10 (icosahedron)")
}

fn Line.kind(self, choices: [Kind]) -> Kind {
  choices.first_where(kind => kind.label == @value)
    else fail @not_one_of(choices.map(kind => kind.label))
}

fn Line.shape(self, around: Kind) -> Shape {
  choices = Shape.all.filter(shape => outline.fits(shape, around))
  choices.first_where(shape => shape.name == @value)
    else fail @not_one_of(choices.map(shape => shape.name))
}

fn Line.not_one_of(self, choices: [Str]) -> Mistake {
  @mistake("here, {@keyword} must be {choices.join(" or ")}")
}

fn Line.round_count(self, digits: Str) -> RoundCount {
  if digits.to_int() is some(number) and RoundCount.of(number) is some(count) { return count }
  fail @mistake("'{digits}' isn't a number of rounds, which starts at 1")
}

fn Line.dye(self) -> Dye { @dye_named(@value) }

fn Line.dye_named(self, name: Str) -> Dye {
  if solid_color(name) is some(color) { return Dye { name, color } }
  fail @mistake("'{name}' isn't a solid color, such as crimson or #f4a6b8")
}

fn solid_color(name: Str) -> Color? {
  color = try colors.parse(name)
  if color.alpha() == 255 { color } else { none }
}

// Reads a list such as "white*3 crimson".
fn Line.stripes(self) -> Stripes {
  var stripes = List<Stripe>()
  for word in @value.words() {
    (name, repeats) = word.cut('*')
    stripes.push(Stripe { dye: @dye_named(name), rounds: @round_count(repeats else "1") })
  }

  Stripes.of(stripes) else fail @mistake("colors needs at least one color")
}
