// A ring, with what's needed to compare it with many others.
import ./sphere { Vector }
import ./strand { Strand }
import ./temari { Ring }

// No part of the ring is farther from its center than `extent`, in a straight line.
pub data Laid { band: Size, center: Vector, extent: F64, strands: List<Strand> }

pub fn lay(ring: Ring) -> Laid {
  center = ring.outline.center
  strands = strand.strands_of(ring)
  corners = strands.flat_map(side => copy side.footprint.corners)
  extent = corners.map(corner => (corner - center).length()).max() else panic("a ring has corners")
  Laid { band: ring.turn.band, center, extent, strands }
}

// The rounds of one band around one center lie side by side, so those never overlap.
pub fn Laid.may_overlap(self, other: Laid) -> Bool {
  apart = (@center - other.center).length()
  if apart == 0.0 { @band != other.band } else { apart < @extent + other.extent }
}
