const x = Vector { x: 1.0, y: 0.0, z: 0.0 }
const y = Vector { x: 0.0, y: 1.0, z: 0.0 }
const octant = Patch { corners: [x, y, sphere.north] }

test "a circle through a patch cuts it" {
  half = octant.clip(sphere.unit(x - y)) else panic("half is left")
  expect half.corners.size == 3
  for index, corner in [x, sphere.unit(x + y), sphere.north] {
    expect sphere.distance(half.corners[index], corner) < 1e-15
  }
}

test "a circle along an edge leaves all of a patch, or no sliver of it" {
  expect octant.clip(x) == octant
  expect octant.clip(-x) is none
}

test "cutting out a stripe leaves a patch on each side of it" {
  stripe = [sphere.unit(x * 2.0 - y), sphere.unit(y * 2.0 - x)]
  expect octant.without(stripe).size == 2
  expect octant.without([-x, y]) == [octant]
  expect octant.without([x, y]).is_empty()
}

test "a patch's bounds leave out an edge that's along the circle, or has no length" {
  expect octant.bounds_except(sphere.north) == [x, y]
  expect Patch { corners: [x, y, y, sphere.north] }.bounds_except(-x) == [sphere.north, y]
}

test "the part within a stripe is what's cut out" {
  stripe = [sphere.unit(x * 2.0 - y), sphere.unit(y * 2.0 - x)]
  part = octant.within(stripe) else panic("the stripe crosses the octant")
  expect part.without(stripe).is_empty()
  expect octant.within([x, y]) == octant
  expect octant.within([-x, y]) is none
}

test "a belt is as wide as asked, and lies evenly across its circle" {
  for part in belt(sphere.north, 0.02) {
    expect part.corners.map(corner => corner.z.round_to(5)) == [0.01, -0.01, -0.01, 0.01]
  }
}
