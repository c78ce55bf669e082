// Lists a drawing's segments, with the boundary that each belongs to.

import ./boundaries { Boundary, Kind, Point }
import ./bounds { Bounds }

// A boundary's segment, in the user's coordinates.
internal data Piece { from: Point, to: Point, boundary: Size, kind: Kind }

// Leaves out the segments that have no length, so that nothing later has to allow for them.
internal fn pieces_of(boundaries: [Boundary]) -> List<Piece> {
  var pieces = List<Piece>()
  for at, boundary in boundaries {
    for segment in boundary.segments {
      if segment.from == segment.to { continue }
      pieces.push(Piece { from: segment.from, to: segment.to, boundary: at, kind: boundary.kind })
    }
  }

  pieces
}

internal fn outline_bounds(pieces: [Piece]) -> Bounds {
  bounds_of(pieces, piece => piece.kind is :outline)
}

internal fn bounds_of(pieces: [Piece], is_counted: fn(Piece) -> Bool) -> Bounds {
  var bounds = Bounds.empty()
  for piece in pieces {
    if not is_counted(piece) { continue }
    bounds.take_in(piece.from)
    bounds.take_in(piece.to)
  }

  bounds
}
