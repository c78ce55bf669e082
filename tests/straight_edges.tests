// A value that varies along an edge is given as many short boundaries. A point's check mustn't look
// at them all, whichever way the edge runs. If it did, this would use up a test's limit on steps.

import math { pi }
import spherewalk { Boundary, Region, point }
import ../shapes { turned }

const sides = 50_000
const spots = 100_000

test "a point on a long straight edge, or in line with it, is checked without searching it all" {
  // A half turn leaves the edge level only to within rounding.
  (angle, is_curve) = (each(0.0, pi / 2.0, pi, 0.5), each(false, true))

  // The edge runs from 0 to 1. It's a wire in a plate from -1 to 2, or the top of a notch in it.
  plate: List<(F64, F64)> = [(-1.0, -1.0), (-1.0, 1.0), (2.0, 1.0), (2.0, -1.0)]
  notch = [(0.0, 0.0), (0.0, -1.0)] + plate + [(1.0, -1.0), (1.0, 0.0)]
  corners = if is_curve { plate + [plate[0]] } else { notch }
  edge = List.filled_by(sides, i => {
    ends = [i, i + 1].map(k => turned(point(F64(k) / F64(sides), 0.0), angle))
    if is_curve { Boundary.curve(ends) } else { Boundary.outline(ends) }
  })

  region = Region(edge + [Boundary.outline(corners.map(((x, y)) => turned(point(x, y), angle)))])

  // The spots run along the edge's line, from outside one end of the plate to outside the other.
  for i in 0..spots {
    x = 4.0 * (F64(i) + 0.5) / F64(spots) - 1.5
    expect region.contains(turned(point(x, 0.0), angle)) == (-1.0 < x < 2.0)
  }
}
