// The reasons for refusing a drawing, and the limits behind them.

import ./boundaries { Boundary, Point, is_finite }
import ./bounds { Bounds }
import ./pieces { Piece, outline_bounds, pieces_of }

// An Int is a boundary's position. `bad_precision` holds the coarsest that the outline allows.
pub type RegionProblem =
  | no_outline
  | not_finite(Int)
  | no_length(Int)
  | open_outline(Point)
  | bad_precision(F64)
  | far_curve(Int)
  | all_insulated

RegionProblem is Shown {
  fn text(self) -> Text {
    match self {
      :no_outline => "no boundary is part of an outline, so nothing is enclosed"
      :all_insulated => "every boundary is insulated, so nothing fixes the field's value"
      :not_finite(boundary) => "boundary {boundary} has a coordinate that isn't finite"
      :no_length(boundary) => "boundary {boundary} has no length"
      :open_outline(end) => "the outline has a loose end at ({end.x}, {end.y})"
      :bad_precision(coarsest) =>
        "the precision has to be from 0 to {coarsest}, a hundredth of the outline's longer side"
      :far_curve(boundary) =>
        "boundary {boundary} runs over {max_overhang} times the outline's longer side outside it"
    }
  }
}

// Makes every refusal but that of a loose end, which only shows once the ends have been paired.
internal fn checked_pieces(boundaries: [Boundary], precision: F64) -> List<Piece>
    fails RegionProblem {
  for at, boundary in boundaries {
    if boundary.segments.any(segment => not (is_finite(segment.from) and is_finite(segment.to))) {
      fail :not_finite(at)
    }

    // A true walk never hits a lone point, so its share would depend only on the tolerance.
    if boundary.segments.all(segment => segment.from == segment.to) { fail :no_length(at) }
  }

  if boundaries.all(boundary => boundary.kind is :curve) { fail :no_outline }
  if boundaries.all(boundary => boundary.is_insulated) { fail :all_insulated }

  pieces = pieces_of(boundaries)
  outline = outline_bounds(pieces)
  if first_far_curve(pieces, outline) is some(at) { fail :far_curve(at) }

  coarsest = coarsest_precision(outline)
  if not (0.0 <= precision <= coarsest) { fail :bad_precision(coarsest) }

  pieces
}

// How many of the outline's longer sides a curve may run outside its box. The tolerance and the
// rounding grow with the box around all the boundaries, so a longer curve would spoil the inside.
const max_overhang = 1000.0

// Returns the first boundary that runs further out than that, which can only be a curve.
internal fn first_far_curve(pieces: [Piece], outline: Bounds) -> Int? {
  limit = outline.widened(max_overhang)
  pieces.first_where(piece => not (limit.has(piece.from) and limit.has(piece.to)))?.boundary
}

// A precision that's coarser than this would blur the outline itself.
internal fn coarsest_precision(outline: Bounds) -> F64 {
  parts = outline.parts()
  outline.longer_side(parts) / 100.0 * parts
}
