// Lays out the SVG files.
import markup
import unicode
import ./camera { Camera }
import ./division { Kind }
import ./layering { Layer }
import ./length
import ./lining
import ./painting
import ./report
import ./sphere { Vector }
import ./temari { Temari }

pub data PictureFile { name: Text, svg: Text }

table View | file_name: Str | caption: Str {
  north    | "north.svg"    | "From the north pole"
  equator  | "equator.svg"  | "From a 4-way point on the equator"
  south    | "south.svg"    | "From a 6-way point in the south"
  tilted   | "tilted.svg"   | "From between the guide points"
}

pub fn all(ball: Temari) -> List<PictureFile> {
  exposed = layering.exposed_layers(ball)
  finished = lining.lined(ball, exposed)
  views = View.all.map(view => {
    PictureFile { name: view.file_name, svg: view_picture(ball, finished, view).xml() }
  })

  views + [PictureFile { name: "layers.svg", svg: layers_picture(ball, exposed).xml() }]
}

fn View.camera(self, ball: Temari) -> Camera {
  Camera.above(match self {
    :north => sphere.north
    :equator => nearest_to_height(ball, :four_way, 0.0)
    :south => nearest_to_height(ball, :six_way, -1.0)
    :tilted => sphere.unit(Vector { x: 0.8, y: 0.3, z: 0.45 })
  })
}

// A height is 1 at the north pole, and -1 at the south.
fn nearest_to_height(ball: Temari, kind: Kind, height: F64) -> Vector {
  ball.guides.centers(kind).min_by(point => (point.z - height).abs().round_to(6))
    else panic("both divisions have 4-way and 6-way points")
}

const line_height = 30

// The viewer chooses the font, so this is a generous estimate.
fn text_width(text: Str) -> Int { 13 * unicode.display_width(text) }

fn view_picture(ball: Temari, layers: [Layer], view: View) -> Html {
  width = legend_width(ball)
  lines = legend(ball, width)
  var placed = List<Html>()
  for index, line in lines {
    placed.push("<g transform=\"translate(920 {170 + index * line_height})\">{line}</g>\n")
  }

  content: Html = """
    <text x="50" y="88" fill="#766c60">{view.caption}</text>
    <g transform="translate(460 520)">{painting.paint(ball, layers, view.camera(ball))}</g>
    {placed}
    """
  document(ball, 970 + width, max(980, 200 + lines.size * line_height), content)
}

// A color's name is indented, to leave room for its swatch.
const swatch_width = 30

// The legend widens if a name would reach the number beside it.
fn legend_width(ball: Temari) -> Int {
  var width = 330
  for skein in ball.skeins() {
    line = "{skein.dye.name} {length.in_meters_rounded_up(skein.length)}"
    width = max(width, swatch_width + text_width(line))
  }

  for index, band in ball.pattern.bands {
    width = max(width, text_width("{band.name} {report.last_round(ball, index)}"))
  }

  width
}

// Returns the lines of the tables of thread lengths and last rounds.
fn legend(ball: Temari, width: Int) -> List<Html> {
  skeins = ball.skeins()
  var lines: List<Html> = [heading(width, "Color", "Thread")]
  for skein in skeins {
    color = painting.hex(skein.dye.color)
    lines.push("""
      <circle cx="10" cy="-6" r="10" fill="{color}" stroke="#766c60"/>
      {entry(swatch_width, width, skein.dye.name, length.in_meters_rounded_up(skein.length))}
      """)
  }

  total = length.in_meters_rounded_up(skeins.sum(skein => skein.length))
  lines.push(entry(swatch_width, width, "Total", total))
  lines.push("")
  lines.push(heading(width, "Band", "Last round"))
  for index, band in ball.pattern.bands {
    lines.push(entry(0, width, band.name, report.last_round(ball, index)))
  }

  lines
}

fn heading(width: Int, left: Str, right: Str) -> Html {
  texts = entry(0, width, left, right)
  "<g font-weight=\"bold\">{texts}</g><path d=\"M0,8H{width}\" stroke=\"#cfc5b6\"/>"
}

fn entry(indent: Int, width: Int, left: Str, right: Str) -> Html {
  "<text x=\"{indent}\">{left}</text><text x=\"{width}\" text-anchor=\"end\">{right}</text>"
}

const frame_columns = 4
const max_frames = 8
const min_frame_width = 400
const frame_height = 450

// Shows the ball as it's worked, from the bare guide circles to the last color.
fn layers_picture(ball: Temari, exposed: [Layer]) -> Html {
  lens = View.tilted.camera(ball)
  ring_counts = spread(color_changes(ball), max_frames)
  var frame_width = min_frame_width
  for ring_count in ring_counts {
    frame_width = max(frame_width, text_width(frame_caption(ball, ring_count)))
  }

  var frames = List<Html>()
  for index, ring_count in ring_counts {
    x = 30 + frame_width / 2 + index % frame_columns * frame_width
    y = 300 + index / frame_columns * frame_height
    layers = lining.lined(ball, exposed[..ring_count])
    frames.push("""
      <g transform="translate({x} {y})">
      <g transform="scale(0.44)">{painting.paint(ball, layers, lens)}</g>
      <text y="222" text-anchor="middle">{frame_caption(ball, ring_count)}</text>
      </g>
      """)
  }

  content: Html = "<text x=\"50\" y=\"88\" fill=\"#766c60\">How the colors build up</text>{frames}"
  rows = frames.size.ceil_div(frame_columns)
  document(ball, 60 + frame_columns * frame_width, 120 + rows * frame_height, content)
}

// Returns how many rings are on the ball each time that the maker changes color or band, including
// at the start and the end.
fn color_changes(ball: Temari) -> List<Size> {
  var counts: List<Size> = [0]
  for run in ball.rings.chunks_by(ring => (ring.turn.band, ring.dye.color.rgba)) {
    counts.push(counts[counts.size - 1] + run.size)
  }

  counts
}

// Picks at most `limit` items, evenly from the first to the last.
fn spread(items: [Size], limit: Size) -> List<Size> {
  require limit >= 2

  if items.size <= limit { return copy items }
  List.filled_by(limit, index => items[index * (items.size - 1) / (limit - 1)])
}

fn frame_caption(ball: Temari, ring_count: Size) -> Text {
  last = ball.rings[..ring_count].last() else return "Guide circles"
  "After {ball.pattern.bands[last.turn.band].name}, round {last.turn.round + 1}"
}

fn document(ball: Temari, width: Int, height: Int, content: Html) -> Html {
  """
    <svg xmlns="http://www.w3.org/2000/svg" viewBox="0 0 {width} {height}"
      font-family="Georgia, serif" font-size="19" fill="#2e2923">
    {painting.definitions}
    <rect width="{width}" height="{height}" fill="#f6f1e7"/>
    <text x="50" y="58" font-size="28">{report.title(ball)}</text>
    {content}
    </svg>

    """
}
