// Patterns and helpers that several modules' tests share.
import random
import ./division { Division }
import ./outline { Outline }
import ./patch { Patch }
import ./pattern_file
import ./sphere { Vector }
import ./temari { Temari }

// Stitches a pattern whose lines are separated by semicolons.
pub fn stitched(lines: Str) -> Temari {
  temari.stitch(pattern_file.parse(lines.replace(";", "\n")))
}

// Returns the cells of each row of a printed table.
pub fn cells(table_text: Str) -> List<List<Text>> {
  table_text.lines().map(row => {
    row.split_text("  ").filter(cell => not cell.is_empty()).map(cell => Text(cell.trim()))
  })
}

pub fn random_spot(edit rng: random.Rng) -> Vector {
  sphere.unit(Vector { x: rng.float() - 0.5, y: rng.float() - 0.5, z: rng.float() - 0.5 })
}

pub fn contains(part: Patch, spot: Vector) -> Bool {
  for index, from in part.corners {
    to = part.corners[(index + 1) % part.corners.size]
    if sphere.distance(from, to) > 1e-12 and from.cross(to).dot(spot) < 0.0 { return false }
  }

  true
}

// Whether the point is more than `margin` inside every side. This goes by the corners alone, and
// not by the normals that the program uses.
pub fn encloses(outline: Outline, apothem: F64, point: Vector, margin: F64 = 0.0) -> Bool {
  List
    .filled_by(outline.side_count(), side => outline.ends(side, apothem))
    .all(((from, to)) => sphere.unit(from.cross(to)).dot(point) > margin)
}

// On this ball, a millimeter is a degree.
pub const c8 = "circumference 36cm; division C8; thread 1mm;"

pub const hexagons = "shape hexagon; around 6-way;"

// This is examples/starflower.temari. A line that's added to it belongs to the hearts.
pub const starflower = """
  circumference 30cm
  division C10
  thread 0.7mm
  wrap #14213d
  guides goldenrod

  band leaves
    shape triangle
    around 6-way
    toward 10-way
    start 7mm
    colors #2d6a4f*3 #52b788*3 #b7e4c7*2 ivory

  band petals
    shape pentagon
    around 10-way
    toward 4-way
    start 13mm
    colors ivory*2 #f9c5d1*3 #ec7696*3 #b5174b*4

  band hearts
    shape pentagon
    around 10-way
    toward 6-way
    start 9mm
    rounds 6
    colors #e9a820*2 #f7d774*2 ivory*2

  """

// Every figure that can be stitched. POLE stands for the division's 8-way or 10-way points.
pub table Motif | on_c8: Str | on_c10: Str | rest: Str {
  pole_to_six   | "square"   | "pentagon"  | "around POLE; toward 6-way"
  pole_to_four  | "square"   | "pentagon"  | "around POLE; toward 4-way"
  pole          | "octagon"  | "decagon"   | "around POLE"
  six_to_pole   | "triangle" | "triangle"  | "around 6-way; toward POLE"
  six_to_four   | "triangle" | "triangle"  | "around 6-way; toward 4-way"
  hexagon       | "hexagon"  | "hexagon"   | "around 6-way"
  square        | "square"   | "square"    | "around 4-way"
  diamond       | "diamond"  | "diamond"   | "around 4-way"
}

pub table Limit | line: Str {
  first         | ""
  pole          | "limit POLE"
  six           | "limit 6-way"
  four          | "limit 4-way"
}

// Returns the lines of a band.
pub fn band(name: Str, division: Division, motif: Motif, limit: Limit) -> Text {
  shape = if division == :c8 { motif.on_c8 } else { motif.on_c10 }
  "band {name}; shape {shape}; {motif.rest}; {limit.line};".replace("POLE", division.pole.label)
}
