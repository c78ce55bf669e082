// The shapes that a region is made from.

import vectors { Vec2 }

pub type Point = Vec2<F64>

pub data Segment { from: Point, to: Point }

// Together, the outline boundaries enclose the region and its holes. A curve encloses nothing: it
// only acts along itself, as a heating wire or a crack inside a plate does.
pub type Kind = outline | curve

// Segments that share one value. They may be in any order and direction, and needn't touch.
pub data Boundary {
  segments: List<Segment>,
  kind: Kind = :outline,
  // No heat crosses an insulated boundary, from either side. Any other is fixed at its value.
  is_insulated: Bool = false,
}

// Returns a part of the outline that runs through these points. To close it, end where it began.
pub fn Boundary.outline(points: [Point]) -> Boundary { Boundary { segments: path_through(points) } }

// Returns a curve that runs through these points.
pub fn Boundary.curve(points: [Point]) -> Boundary {
  Boundary { segments: path_through(points), kind: :curve }
}

// Returns the same boundary, insulated.
pub fn Boundary.insulated(take self) -> Boundary { Boundary { ..self, is_insulated: true } }

fn path_through(points: [Point]) -> List<Segment> {
  var segments = List<Segment>()
  for i in 1..points.size {
    segments.push(Segment { from: points[i - 1], to: points[i] })
  }

  segments
}

internal fn is_finite(point: Point) -> Bool { point.x.is_finite() and point.y.is_finite() }

// Equal points have equal keys. Adding 0 turns -0 into 0.
internal fn key_of(point: Point) -> (u64, u64) { ((point.x + 0.0).bits(), (point.y + 0.0).bits()) }
