const front = Vector { x: 1.0, y: 0.0, z: 0.0 }
const east = Vector { x: 0.0, y: 1.0, z: 0.0 }

test "north is up, and east is to the right" {
  camera = Camera.above(front)
  expect [front, sphere.north, east].map(point => camera.project(point))
    == ["0,0", "0,-400", "400,0"]
}

test "the back of the ball isn't drawn" {
  octant = Patch { corners: [front, east, sphere.north] }
  expect Camera.above(-front).patch_path(octant) == ""
  expect Camera.above(front).patch_path(octant).starts_with("M0,0Q")
}

test "a long edge bends with the ball" {
  octant = Patch { corners: [front, east, sphere.north] }
  expect Camera.above(front).patch_path(octant).contains(" 282.84,-282.84Q")
}
