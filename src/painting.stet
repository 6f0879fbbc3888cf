// Draws the ball itself, as SVG elements around (0, 0).
import colors { Color }
import markup
import ./camera { Camera }
import ./layering { Layer }
import ./patch { Patch }
import ./temari { Ring, Temari }

// A thread is drawn as three strips, each narrower and lighter than the last, so that it looks
// round. `from` and `to` are fractions of its width, and `light` changes its lightness in Oklab.
// Nothing is darker than black, so such thread shows its edges by the sheen's `min_lightness`.
table Strip | from: F64 | to: F64 | light: F64 | min_lightness: F64 {
  edge      | 0.0       | 1.0     | -0.15      | 0.0
  body      | 0.13      | 0.87    | 0.0        | 0.0
  sheen     | 0.38      | 0.62    | 0.06       | 0.32
}

// A picture has to include these once, for `paint` to use.
pub const definitions: Html = """
  <defs>
  <radialGradient id="shade" cx="0.4" cy="0.36" r="0.68">
  <stop offset="0" stop-color="#fff" stop-opacity="0.14"/>
  <stop offset="0.4" stop-color="#fff" stop-opacity="0"/>
  <stop offset="0.5" stop-color="#000" stop-opacity="0"/>
  <stop offset="0.8" stop-color="#000" stop-opacity="0.18"/>
  <stop offset="1" stop-color="#000" stop-opacity="0.5"/>
  </radialGradient>
  <radialGradient id="shadow">
  <stop offset="0" stop-opacity="0.4"/>
  <stop offset="1" stop-opacity="0"/>
  </radialGradient>
  </defs>
  """

// Paints each ring's layer in stitching order, so that later ones lie over earlier ones.
pub fn paint(ball: Temari, layers: [Layer], lens: Camera) -> Html {
  var threads = List<Html>()
  for index, layer in layers { threads.append(paint_ring(ball.rings[index], layer, lens)) }
  """
    <ellipse cx="20" cy="{camera.radius}" rx="320" ry="42" fill="url(#shadow)"/>
    <circle r="{camera.radius}" fill="{hex(ball.pattern.wrap.color)}"/>
    {paint_guides(ball, lens)}
    {threads}
    <circle r="{camera.radius}" fill="url(#shade)"/>
    """
}

fn paint_guides(ball: Temari, lens: Camera) -> List<Html> {
  thread_width = F64(ball.pattern.thread_width) / temari.radius(ball.pattern)
  Strip.all.flat_map(strip => {
    width = thread_width * (strip.to - strip.from)
    patches = ball.guides.circles.flat_map(pole => patch.belt(pole, width))
    fill(patches, strip.tint(ball.pattern.guides.color), lens)
  })
}

fn paint_ring(ring: Ring, layer: Layer, lens: Camera) -> List<Html> {
  beneath = fill(layer.flat_map(side => copy side.lining), Strip.edge.tint(ring.dye.color), lens)
  beneath + Strip.all.flat_map(strip => {
    var patches = List<Patch>()
    for index, side in layer {
      patches.append(side.patches.filter_map(thread => strip.part_of(thread, ring, index)))
    }

    fill(patches, strip.tint(ring.dye.color), lens)
  })
}

// The patches share one path, so that a viewer blends in nothing where they meet.
fn fill(patches: [Patch], color: Color, lens: Camera) -> List<Html> {
  path = patches.map(part => lens.patch_path(part)).join("")
  if path.is_empty() { return [] }
  ["<path fill=\"{hex(color)}\" d=\"{path}\"/>\n"]
}

fn Strip.part_of(self, thread: Patch, ring: Ring, side: Size) -> Patch? {
  outside_inner_edge = try thread.clip(-ring.outline.pole(side, ring.apothem(@from)))
  outside_inner_edge.clip(ring.outline.pole(side, ring.apothem(@to)))
}

fn Strip.tint(self, color: Color) -> Color {
  (lightness, a, b) = color.to_oklab()
  colors.oklab((lightness + @light).clamp(@min_lightness, 1.0), a, b)
}

// Some programs that read SVG don't know colors with an alpha channel.
pub fn hex(color: Color) -> Text { "#{Int(color.rgba >> 8).hex(6)}" }
