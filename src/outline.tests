import ./division { Division }
import ./samples { encloses }

// Lists every figure that can be stitched on the division.
fn all_figures(division: Division) -> List<Figure> {
  var figures = List<Figure>()
  for around in division.kinds() {
    others = division.kinds().filter(kind => kind != around)
    for shape in Shape.all.filter(shape => fits(shape, around)) {
      if skips_lines(shape, around) {
        for kind in others { figures.push(Figure { shape, around, toward: [kind] }) }
      } else {
        figures.push(Figure { shape, around, toward: others })
      }
    }
  }

  figures
}

fn for_every_outline(check: fn(Guides, Figure, Outline)) {
  for division in Division.all {
    guides = Guides(division)
    for figure in all_figures(division) {
      for center in guides.centers(figure.around) {
        check(guides, figure, Outline(guides, figure, center))
      }
    }
  }
}

test "corners are on the center's guide circles, and every side is one apothem away" {
  apothem = each(0.01, 0.4, 1.5)
  for_every_outline((guides, figure, outline) => {
    expect outline.side_count() == figure.shape.corners
    circles = guides.circles.filter(circle => sphere.is_on_circle(outline.center, circle))
    var perimeter = 0.0
    for side in 0..outline.side_count() {
      (from, to) = outline.ends(side, apothem)
      pole = sphere.unit(from.cross(to))
      expect circles.any(circle => sphere.is_on_circle(from, circle))
      expect pole.dot(outline.center).asin().is_near(apothem, 1e-9)
      expect sphere.distance(pole, outline.pole(side, apothem)) < 1e-9
      perimeter += from.dot(to).acos()
    }

    expect outline.perimeter(apothem).is_near(perimeter, 1e-9)
  })
}

test "a polygon encloses a limiting point just beyond its reach, and none before" {
  for_every_outline((guides, _, outline) => {
    for kind in Kind.all {
      points = guides.centers(kind).filter(point => sphere.distance(point, outline.center) > 0.01)
      if points.is_empty() { continue }
      reach = outline.reach(guides, kind)
      expect not points.any(point => encloses(outline, reach - 1e-7, point))

      // No polygon is larger than a hemisphere.
      expect reach.to_degrees().is_near(90.0, 1e-9)
        or points.any(point => encloses(outline, reach + 1e-7, point))
    }
  })
}

fn reach_in_degrees(figure: Figure, limit: Kind) -> F64 {
  guides = Guides(:c8)
  outline = Outline(guides, figure, guides.centers(figure.around)[0])
  outline.reach(guides, limit).to_degrees().round_to(2)
}

test "a square that points at the 6-way points grows into a face of the cube" {
  square = Figure { shape: :square, around: :eight_way, toward: [:six_way] }
  expect reach_in_degrees(square, :six_way) == 45.0
  expect reach_in_degrees(square, :four_way) == 45.0
}

test "a square that points at the 4-way points passes them before its sides reach the 6-ways" {
  square = Figure { shape: :square, around: :eight_way, toward: [:four_way] }
  expect reach_in_degrees(square, :four_way) == 35.26
  expect reach_in_degrees(square, :six_way) == 54.74
}

test "a diamond reaches all four of its neighbors at once" {
  diamond = Figure { shape: :diamond, around: :four_way, toward: [:eight_way, :six_way] }
  expect reach_in_degrees(diamond, :eight_way) == 30.0
  expect reach_in_degrees(diamond, :six_way) == 30.0
}
