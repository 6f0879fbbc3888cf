import ./solids

fn census(division: Division) -> List<Int> {
  guides = Guides(division)
  [guides.circles.size] + division.kinds().map(kind => guides.centers(kind).size)
}

// There's a point for each vertex, face and edge of the solid.
expect census(:c8) == [9, 6, 8, 12]
expect census(:c10) == [15, 12, 20, 30]

test "every guide circle mirrors the centers of each kind onto each other" {
  division = each(Division.all)
  guides = Guides(division)
  for kind in division.kinds() {
    centers = guides.centers(kind)
    for circle in guides.circles {
      for center in centers {
        image = sphere.reflect(center, circle)
        expect centers.count(other => sphere.distance(image, other) < 1e-9) == 1
      }
    }
  }
}

test "neighboring points are as far apart as the geometry books say" {
  (division, from, to, degrees) = each(
    (Division.c8, Kind.eight_way, Kind.four_way, 45.0),
    (Division.c8, Kind.eight_way, Kind.six_way, 54.7356),
    (Division.c8, Kind.six_way, Kind.four_way, 35.2644),
    (Division.c10, Kind.ten_way, Kind.four_way, 31.7175),
    (Division.c10, Kind.ten_way, Kind.six_way, 37.3774),
    (Division.c10, Kind.six_way, Kind.four_way, 20.9052),
  )

  guides = Guides(division)
  for center in guides.centers(from) {
    neighbors = guides.neighbors(center, to)
    expect neighbors.size == from.ways / 2
    expect neighbors.all(
      point => sphere.distance(center, point).to_degrees().is_near(degrees, 1e-4)
    )
  }
}

test "centers run from north to south, and then eastward" {
  centers = Guides(:c8).centers(:eight_way)
  expect centers.map(point => (point.x.round(), point.y.round(), point.z.round())) == [
    (0.0, 0.0, 1.0),
    (1.0, 0.0, 0.0),
    (0.0, 1.0, 0.0),
    (-1.0, 0.0, 0.0),
    (0.0, -1.0, 0.0),
    (0.0, 0.0, -1.0),
  ]
}

test "the centers of every kind are the solid's, in the order that they're stitched" {
  (division, kind) = (each(Division.all), each(Kind.all))
  (found, expected) = (Guides(division).centers(kind), solids.points(division, kind))
  expect found.size == expected.size
  for index, center in found { expect (center - expected[index]).length() < 1e-12 }
}

test "the guide circles are the solid's mirror planes" {
  division = each(Division.all)
  (found, expected) = (Guides(division).circles, solids.circles(division))
  expect found.size == expected.size
  for pole in expected {
    expect found.count(circle => circle.dot(pole).abs().is_near(1.0, 1e-12)) == 1
  }
}
