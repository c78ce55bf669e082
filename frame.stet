// A region's own coordinates, in which the box around its boundaries is centered on the origin and
// has a longer side of 1. So squared distances can't overflow, and a small region that's far from
// the user's origin is walked as precisely as any other.

import ./boundaries { Point }
import ./pieces { Piece, bounds_of }
import ./slack { Slack }

internal data Frame {
  center: Point,
  // The longer side is `size` times `parts`, since it may be too large for one F64.
  size: F64,
  parts: F64,
  slack: Slack,
}

internal fn Frame.around(pieces: [Piece], precision: F64) -> Frame {
  bounds = bounds_of(pieces, _ => true)
  (low, high, parts) = (bounds.low, bounds.high, bounds.parts())
  size = bounds.longer_side(parts)
  reach = low.abs().max(high.abs())
  center = low + (high / parts - low / parts) * (parts / 2.0)
  slack = Slack.for_magnitude(max(reach.x, reach.y) / parts / size)
  Frame { center, size, parts, slack: slack.with_precision(precision / size / parts) }
}

internal fn Frame.local(self, point: Point) -> Point { (point - @center) / @size / @parts }
