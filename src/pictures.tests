import ./samples { c8, hexagons, stitched }
import ./viewer

fn captions(ball: Temari) -> List<Text> {
  spread(color_changes(ball), max_frames).map(ring_count => frame_caption(ball, ring_count))
}

test "there's a frame for each change of color or band" {
  ball = stitched(
    "{c8} band a; {hexagons} rounds 3; colors red*2 blue; band b; {hexagons} rounds 1; colors blue"
  )
  expect captions(ball)
    == ["Guide circles", "After a, round 2", "After a, round 3", "After b, round 1"]
}

test "another spelling of a color isn't a change" {
  expect captions(stitched("{c8} band a; {hexagons} rounds 2; colors red #f00"))
    == ["Guide circles", "After a, round 2"]
}

test "with more changes than frames, the last frame is still the finished ball" {
  shown = captions(stitched("{c8} band a; {hexagons} rounds 20; colors red blue"))
  expect (shown.size, shown[0], shown[7]) == (8, "Guide circles", "After a, round 20")
}

test "a frame has only the thread that's been stitched so far" {
  ball = stitched("{c8} band a; {hexagons} rounds 2; colors #ff0000 #0000ff")
  svg = layers_picture(ball, layering.exposed_layers(ball)).xml()
  frames = svg.split_text("scale(").list()
  expect frames[1..].map(frame => (frame.contains("#ff0000"), frame.contains("#0000ff")))
    == [(false, false), (true, false), (true, true)]
}

test "a ball with no bands is drawn with just its guide circles" {
  expect captions(stitched(c8)) == ["Guide circles"]
  expect all(stitched(c8)).size == 5
}

test "the page grows to hold a long legend" {
  dyes = List.filled_by(40, index => "#0000{index.hex(2)}").join(" ")
  ball = stitched("{c8} band a; shape octagon; around 8-way; rounds 40; colors {dyes}")
  picture = viewer.open(all(ball)[0].svg)
  expect picture.labels.count(label => label.text.starts_with("#")) == 40
  expect picture.labels.all(label => label.at.y < picture.size.y)
}

test "a long name isn't printed over its band's last round" {
  name = "chrysanthemum-petals-outer-layer-second"
  picture = viewer.open(all(stitched("{c8} band {name}; {hexagons} rounds 80; colors red"))[0].svg)
  [left, right] = picture.labels.last_items(2) else panic("the legend ends with the band")
  expect (left.text, right.text) == (name, "31 of 80")

  // In a browser, these two texts are about 320 and 65 pixels wide.
  expect right.at.x - left.at.x > 385.0
}

type NameSize = Int where 1 <= it <= 80

test "every text is on its page and clear of the next, however long the names" (
  band_size: NameSize,
  dye_size: NameSize,
  is_japanese: Bool,
) {
  name = (if is_japanese { "菊" } else { "n" }).repeat(band_size)
  dye = "rgb(200.{"0".repeat(dye_size)},0,0)"
  for file in all(stitched("{c8} band {name}; {hexagons} rounds 3; colors {dye} blue")) {
    picture = viewer.open(file.svg)
    for index, label in picture.labels {
      expect 0.0 <= label.left and label.right <= picture.size.x
      for other in picture.labels[..index] {
        if other.at.y == label.at.y { expect other.right < label.left }
      }
    }
  }
}
