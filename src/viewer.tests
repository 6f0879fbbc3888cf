// Reads an SVG as a viewer would, to find a pixel's color and tint, and where each text is. It
// panics at any element or attribute that it doesn't know, since that might change the picture.
import vectors { Vec2, vec2 }

pub type Pixel = Vec2<F64>

// A closed part of a path, with the corners of a box around it.
data Border { points: List<Pixel>, low: Pixel, high: Pixel }

type Area = disk(Pixel, F64) | path(List<Border>)
data Fill { color: Text, area: Area }

// `whiteness` is 1 for white, and 0 for black.
data Stop { offset: F64, whiteness: F64, opacity: F64 }

// `center` and `radius` are fractions of the box around the shape that the gradient fills.
data Gradient { center: Vec2<F64>, radius: F64, stops: List<Stop> = [] }

// An ellipse that's filled with a gradient. It lies over the picture's first `fills_below` fills.
data Glaze { center: Pixel, radii: Pixel, gradient: Gradient, fills_below: Size }

// The fractions of a pixel's color that highlights and shadows replace with white and with black.
pub data Tint { white: F64 = 0.0, black: F64 = 0.0 }

// `left` and `right` are about where the text begins and ends.
pub data Label { text: Text, at: Pixel, left: F64, right: F64 }

// Everything is in the page's own pixels, after any transforms.
pub type Picture {
  pub readonly size: Pixel = vec2(0.0, 0.0),
  pub readonly labels: List<Label> = [],
  fills: List<Fill> = [],
  gradients: List<(Text, Gradient)> = [],
  glazes: List<Glaze> = [],
}

data Transform { offset: Pixel, scale: F64 }

fn Transform.apply(self, point: Pixel) -> Pixel { @offset + point * @scale }

// Adds a transform such as "translate(1 2) scale(3)" inside this one.
fn Transform.then(self, text: Str) -> Transform {
  var inner = self
  for step in text.split(')').filter(step => not step.is_empty()) {
    (name, some(arguments)) = step.trim().cut('(') else panic("expected a transform")
    match name {
      "translate" => inner.offset = inner.apply(read_pixel(arguments.replace(" ", ",")))
      "scale" => inner.scale *= number(arguments)
      else => panic("unknown transform")
    }
  }

  inner
}

const known_attributes = "xmlns viewBox font-family font-size font-weight text-anchor fill stroke"
  + " transform d x y cx cy r rx ry width height id offset stop-color stop-opacity"

data Tag { name: Text, attributes: Map<Text, Text> }

fn read_tag(source: Str) -> Tag {
  (name, rest) = source.cut(' ')
  var attributes = Map<Text, Text>()
  for pair in (rest else "").split('"').list().chunks(2) {
    [before, value] = pair else continue
    key = before.trim().trim_suffix("=")
    if not known_attributes.words().has(key) { panic("unknown attribute") }
    attributes[key] = value
  }

  Tag { name, attributes }
}

fn Tag.text(self, key: Str) -> Text { @attributes.get(key) else "" }

fn Tag.number(self, key: Str, default: Str = "0") -> F64 {
  number(@attributes.get(key) else default)
}

pub fn open(svg: Str) -> Picture {
  var picture = Picture {}
  var groups: List<Transform> = [Transform { offset: vec2(0.0, 0.0), scale: 1.0 }]
  for part in svg.split('<') {
    (source, some(text)) = part.cut('>') else continue
    tag = read_tag(source)
    place = groups[groups.size - 1].then(tag.text("transform"))
    match tag.name {
      "g" => groups.push(place)
      "/g" => groups.truncate(groups.size - 1)
      "radialGradient" => picture.gradients.push((tag.text("id"), read_gradient(tag)))
      "stop" => picture.gradients[picture.gradients.size - 1].1.stops.push(read_stop(tag))
      "defs" | "/defs" | "/radialGradient" | "/text" | "/svg" => {}
      else => picture.add(tag, text, place)
    }
  }

  picture
}

fn Picture.add(edit self, tag: Tag, text: Str, place: Transform) {
  color = tag.text("fill")
  if color.starts_with("url(") { return @add_glaze(tag, place) }
  match tag.name {
    "svg" => @size = read_pixel(tag.text("viewBox").trim_prefix("0 0 ").replace(" ", ","))
    "text" => @labels.push(read_label(tag, text, place))
    "circle" => {
      center = place.apply(vec2(tag.number("cx"), tag.number("cy")))
      @fills.push(Fill { color, area: :disk(center, tag.number("r") * place.scale) })
    }
    "path" => if not color.is_empty() {
      parts = tag.text("d").replace("Z", "").split('M').filter(part => not part.is_empty())
      @fills.push(Fill { color, area: :path(parts.map(part => read_border(part, place))) })
    }
    "rect" => if not @fills.is_empty() { panic("only the background is a rectangle") }
    else => panic("unknown element")
  }
}

fn read_gradient(tag: Tag) -> Gradient {
  center = vec2(tag.number("cx", "0.5"), tag.number("cy", "0.5"))
  Gradient { center, radius: tag.number("r", "0.5") }
}

fn read_stop(tag: Tag) -> Stop {
  whiteness = match tag.text("stop-color") {
    "#fff" => 1.0
    "#000" | "" => 0.0
    else => panic("colored light would change a thread's hue")
  }

  Stop { offset: tag.number("offset"), whiteness, opacity: tag.number("stop-opacity", "1") }
}

fn Picture.add_glaze(edit self, tag: Tag, place: Transform) {
  (_, gradient) = @gradients.first_where(((id, _)) => tag.text("fill") == "url(#{id})")
    else panic("unknown gradient")
  radii = match tag.name {
    "circle" => vec2(tag.number("r"), tag.number("r"))
    "ellipse" => vec2(tag.number("rx"), tag.number("ry"))
    else => panic("only a round shape has a gradient")
  }

  center = place.apply(vec2(tag.number("cx"), tag.number("cy")))
  @glazes.push(Glaze { center, radii: radii * place.scale, gradient, fills_below: @fills.size })
}

// Returns the color and opacity at a pixel, or none if that's outside the ellipse.
fn Glaze.stop_at(self, pixel: Pixel) -> Stop? {
  from_center = vec2((pixel.x - @center.x) / @radii.x, (pixel.y - @center.y) / @radii.y)
  if from_center.length() >= 1.0 { return none }

  in_box = (from_center + vec2(1.0, 1.0)) / 2.0
  offset = (in_box - @gradient.center).length() / @gradient.radius
  before =
    @gradient.stops.last_where(stop => stop.offset <= offset) else return @gradient.stops.first()
  after = @gradient.stops.first_where(stop => stop.offset > offset) else return before
  share = (offset - before.offset) / (after.offset - before.offset)
  Stop {
    offset,
    whiteness: before.whiteness + (after.whiteness - before.whiteness) * share,
    opacity: before.opacity + (after.opacity - before.opacity) * share,
  }
}

// In type of size 19, a Latin letter is about half as wide as that, and a Japanese one is as wide.
fn read_label(tag: Tag, text: Str, place: Transform) -> Label {
  at = place.apply(vec2(tag.number("x"), tag.number("y")))
  width = text.char_list().sum(letter => if letter.utf8_size() == 1 { 9.5 } else { 19.0 })
  left = match tag.text("text-anchor") {
    "end" => at.x - width
    "middle" => at.x - width / 2.0
    else => at.x
  }

  Label { text, at, left, right: left + width }
}

fn number(text: Str) -> F64 { text.to_float() else panic("expected a number") }

fn read_pixel(text: Str) -> Pixel {
  (x, some(y)) = text.cut(',') else panic("expected X,Y")
  vec2(number(x), number(y))
}

fn read_border(path: Str, place: Transform) -> Border {
  var points = List<Pixel>()
  for step in path.replace("Q", "L").split('L') {
    (first, second) = step.cut(' ')
    next = place.apply(read_pixel(first))
    if second is some(end) {
      (from, to) = (points[points.size - 1], place.apply(read_pixel(end)))
      for t in [0.125, 0.25, 0.375, 0.5, 0.625, 0.75, 0.875, 1.0] {
        points.push(from.mix(next, t).mix(next.mix(to, t), t))
      }
    } else {
      points.push(next)
    }
  }

  var low = points[0], high = points[0]
  for point in points {
    low = low.min(point)
    high = high.max(point)
  }

  Border { points, low, high }
}

// Counts how often the border goes around the pixel, with a sign for its direction.
fn Border.winding(self, pixel: Pixel) -> Int {
  if not (@low.x <= pixel.x <= @high.x and @low.y <= pixel.y <= @high.y) { return 0 }

  var turns = 0
  for index, from in @points {
    to = @points[(index + 1) % @points.size]
    if (from.y > pixel.y) != (to.y > pixel.y)
        and from.mix(to, (pixel.y - from.y) / (to.y - from.y)).x > pixel.x {
      turns += if to.y > from.y { 1 } else { -1 }
    }
  }

  turns
}

fn Fill.covers(self, pixel: Pixel) -> Bool {
  match @area {
    :disk(center, radius) => (pixel - center).length() < radius
    :path(borders) => borders.sum(border => border.winding(pixel)) != 0
  }
}

fn Picture.top_fill(self, pixel: Pixel) -> Size? {
  @fills.find_last_where(fill => fill.covers(pixel))
}

// Returns the color before it's tinted, or none where the background shows.
pub fn Picture.color_at(self, pixel: Pixel) -> Text? { @fills[try @top_fill(pixel)].color }

// Returns points that are spread over a pixel's square, with no two in one row or column.
pub fn points_in(pixel: Pixel) -> List<Pixel> {
  List.filled_by(16, index => pixel + vec2(F64(index) - 7.5, F64(index * 5 % 16) - 7.5) / 16.0)
}

// Returns how much of a pixel has certain colors. As in a browser, each shape is blended in by how
// much of the pixel it covers, so two that each cover half leave a quarter of what's beneath.
pub fn Picture.share_at(self, pixel: Pixel, counts: fn(Str) -> Bool) -> F64 {
  points = points_in(pixel)
  var share = 0.0, left = 1.0
  for fill in reverse @fills {
    taken = left * F64(points.count(point => fill.covers(point))) / F64(points.size)
    if taken > 0.0 and counts(fill.color) { share += taken }
    left -= taken
    if left == 0.0 { break }
  }

  share
}

pub fn Picture.tint_at(self, pixel: Pixel) -> Tint {
  var tint = Tint {}
  top = @top_fill(pixel)
  for glaze in @glazes {
    if top is some(fill) and fill >= glaze.fills_below { continue }
    stop = glaze.stop_at(pixel) else continue
    tint.white += (stop.whiteness - tint.white) * stop.opacity
    tint.black += (1.0 - stop.whiteness - tint.black) * stop.opacity
  }

  tint
}

// Returns the texts of each line of the page.
pub fn Picture.lines(self) -> List<Text> {
  in_order = @labels.sorted_by(label => (label.at.y, label.at.x))
  in_order
    .chunks_by(label => label.at.y.bits())
    .map(line => line.map(label => label.text).join(" | "))
}

test "later shapes cover earlier ones, wherever their groups put them" {
  picture = open(
    `<g transform="translate(10 0) scale(2)"><circle r="3" fill="red"/>`
      + `<path fill="blue" d="M0,0L2,0L0,2Z"/></g><text x="1" y="2">a</text>`
  )
  expect [9.0, 11.0, 15.0, 17.0].map(x => picture.color_at(vec2(x, 1.0)) else "nothing")
    == ["red", "blue", "red", "nothing"]
  expect picture.labels == [Label { text: "a", at: vec2(1.0, 2.0), left: 1.0, right: 10.5 }]
}

test "what's beneath shows between two shapes that only meet" {
  picture = open(
    `<circle r="9" fill="red"/><path fill="blue" d="M0,-5L5,0L0,5Z"/>`
      + `<path fill="blue" d="M0,-5L-5,0L0,5Z"/>`
  )
  expect [0.0, 1.0, 7.0].map(x => picture.share_at(vec2(x, 0.0), color => color == "red"))
    == [0.25, 0.0, 1.0]
}

test "a gradient tints what's below it, and not what's painted later" {
  picture = open(
    `<defs><radialGradient id="a"><stop offset="0" stop-color="#fff"/>`
      + `<stop offset="1" stop-opacity="0.5"/></radialGradient></defs><circle r="9" fill="red"/>`
      + `<circle r="4" fill="url(#a)"/><circle cx="-2" r="1" fill="blue"/>`
  )
  expect [0.0, 2.0, 5.0, -2.0].map(x => picture.tint_at(vec2(x, 0.0)))
    == [Tint { white: 1.0 }, Tint { white: 0.375, black: 0.375 }, Tint {}, Tint {}]
}
