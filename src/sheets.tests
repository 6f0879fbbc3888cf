import ./samples { c8, stitched }

const hexagons = "shape hexagon; around 6-way;"

fn captions(ball: Temari) -> List<Text> {
  spread(color_changes(ball), max_frames).map(ring_count => frame_caption(ball, ring_count))
}

test "there's a frame for each change of color or band" {
  ball = stitched(
    "{c8} band a; {hexagons} rounds 3; colors red*2 blue; band b; {hexagons} rounds 1; colors blue"
  )
  expect captions(ball)
    == ["Guide circles", "After a, round 2", "After a, round 3", "After b, round 1"]
}

test "with more changes than frames, the last frame is still the finished ball" {
  shown = captions(stitched("{c8} band a; {hexagons} rounds 20; colors red blue"))
  expect (shown.size, shown[0], shown[7]) == (8, "Guide circles", "After a, round 20")
}

test "a frame has only the thread that's been stitched so far" {
  ball = stitched("{c8} band a; {hexagons} rounds 2; colors #ff0000 #0000ff")
  svg = layers_sheet(ball, layering.exposed_pieces(ball)).xml()
  frames = svg.split_text("scale(").list()
  expect frames[1..].map(frame => (frame.contains("#ff0000"), frame.contains("#0000ff")))
    == [(false, false), (true, false), (true, true)]
}

test "a ball with no bands is drawn with just its guide circles" {
  expect captions(stitched(c8)) == ["Guide circles"]
  expect all(stitched(c8)).size == 5
}
