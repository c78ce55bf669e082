// Makes a region from a set of boundaries, and says which points they enclose.

part walks, starts, stars

import math { tau }
import parallel
import random { Rng }
import ./boundaries { Boundary, Point }
import ./boxes { direction_at }
import ./fingerprint { fingerprint_of }
import ./frame { Frame }
import ./influence { Ending, Influence, Insulated, Origin, is_fixed }
import ./insulation { Footing, Insulation }
import ./loose_ends { bridge_gaps, weld }
import ./meetings { max_along_slope }
import ./pieces { outline_bounds, pieces_of }
import ./refusals { RegionProblem, checked_pieces, coarsest_precision, first_far_curve }
import ./slack { Slack }
import ./trails { Mark, trail_from }
import ./tree { Nearest, Survey }
import ./walls { Wall, Walls }

pub type Region {
  pub readonly boundary_count: Size,
  fingerprint: u64,
  frame: Frame,
  walls: Walls,
  // Both of these are none if every boundary is fixed.
  insulated: Insulated,
  insulation: Insulation?,
}

// Where boundaries lie along each other, meet or cross, the latest in the list owns what they
// share. `precision` is how far apart things that are meant to touch may be in the drawing, in its
// own units. For numbers that were rounded to two decimals, that's 0.02.
pub fn Region.new(boundaries: [Boundary], precision: F64 = 0.0) -> Region fails RegionProblem {
  claim if succeeds { result.boundary_count == boundaries.size }
  claim if succeeds {
    (every at, boundary in boundaries { is_fixed(result.insulated, at) != boundary.is_insulated })
      and (result.insulation is none) == boundaries.all(boundary => not boundary.is_insulated)
  }

  spec is_sound = boundaries.any(boundary => boundary.kind is :outline)
    and boundaries.all(boundary => has_finite_length(boundary))
  spec box = outline_bounds(pieces_of(boundaries))

  // These are the only refusals, in the order that they're made.
  claim if not is_sound {
    fails :not_finite(_) or fails :no_length(_) or fails :no_outline
  } else if boundaries.all(boundary => boundary.is_insulated) {
    fails :all_insulated
  } else if first_far_curve(pieces_of(boundaries), box) is some(first) {
    fails :far_curve(named) and named == first
  } else if not (0.0 <= precision <= coarsest_precision(box)) {
    fails :bad_precision(_)
  } else {
    succeeds or fails :open_outline(_)
  }

  var pieces = checked_pieces(boundaries, precision)
  frame = Frame.around(pieces, precision)
  var insulated: Insulated = none
  if boundaries.any(boundary => boundary.is_insulated) {
    insulated = Frozen.of(boundaries.map(boundary => boundary.is_insulated))
  }

  fingerprint = fingerprint_of(pieces, insulated, frame.slack)
  if insulated is not none { weld(edit pieces, frame) }
  var walls = bridge_gaps(pieces, frame)
  for piece in pieces {
    (from, to) = (frame.local(piece.from), frame.local(piece.to))
    walls.push(Wall { from, to, boundary: piece.boundary, kind: piece.kind })
  }

  for edit wall in walls { wall.is_insulated = boundaries[wall.boundary].is_insulated }
  tree = Walls(walls)
  var insulation: Insulation? = none
  if insulated is not none { insulation = Insulation(tree, frame.slack) }

  Region { boundary_count: boundaries.size, fingerprint, frame, walls: tree, insulated, insulation }
}

spec fn has_finite_length(boundary: Boundary) -> Bool {
  boundary.segments.any(segment => segment.from != segment.to)
    and every segment in boundary.segments {
      segment.from.x.is_finite()
        and segment.from.y.is_finite()
        and segment.to.x.is_finite()
        and segment.to.y.is_finite()
    }
}

// Whether a point is inside the outline and not in a hole. One on the outline counts as inside.
pub fn Region.contains(self, point: Point) -> Bool {
  local = @frame.local(point)

  // Nothing this far out is near a wall. The test also turns away infinities and NaNs.
  if not (local.x.abs() <= 1.0 and local.y.abs() <= 1.0) { return false }
  @walls.encloses(local, @frame.slack.width)
}
