// The plates and boundaries that several files of tests draw.

import spherewalk { Boundary, Point, point }
import ../shapes { circle, ring }

pub fn points_of(path: [(F64, F64)]) -> List<Point> { path.map(((x, y)) => point(x, y)) }

pub fn edge(path: [(F64, F64)]) -> Boundary { Boundary.outline(points_of(path)) }

pub fn curve(path: [(F64, F64)]) -> Boundary { Boundary.curve(points_of(path)) }

pub fn rectangle(low: Point, high: Point) -> Boundary {
  ring([low, point(high.x, low.y), high, point(low.x, high.y)])
}

// The outline of the bar, as one fixed boundary.
pub fn rim() -> Boundary { rectangle(point(0.0, 0.0), point(30.0, 10.0)) }

// A curve along the bar's bottom edge, or that far above it.
pub fn heater(from: F64, to: F64, y: F64 = 0.0) -> Boundary { curve([(from, y), (to, y)]) }

// The ends are fixed, and the sides are insulated.
pub fn bar() -> List<Boundary> {
  [
    edge([(0.0, 0.0), (0.0, 10.0)]),
    edge([(30.0, 0.0), (30.0, 10.0)]),
    edge([(0.0, 0.0), (30.0, 0.0)]).insulated(),
    edge([(0.0, 10.0), (30.0, 10.0)]).insulated(),
  ]
}

// A closed curve that shuts off a part of the bar.
pub fn insulated_box() -> Boundary {
  curve([(10.0, 3.0), (14.0, 3.0), (14.0, 7.0), (10.0, 7.0), (10.0, 3.0)]).insulated()
}

// An L whose two ends are fixed, and whose sides are insulated.
pub fn elbow() -> List<Boundary> {
  [
    edge([(20.0, 0.0), (20.0, 10.0)]),
    edge([(0.0, 20.0), (10.0, 20.0)]),
    edge([(0.0, 20.0), (0.0, 0.0), (20.0, 0.0)]).insulated(),
    edge([(20.0, 10.0), (10.0, 10.0), (10.0, 20.0)]).insulated(),
  ]
}

pub fn polygon(center: Point, radius: F64, sides: Int) -> Boundary {
  ring(circle(radius, sides).map(corner => center + corner))
}

// Moves each end of each segment by itself.
pub fn moved(take boundary: Boundary, move: fn(Point) -> Point) -> Boundary {
  for edit segment in boundary.segments {
    (segment.from, segment.to) = (move(segment.from), move(segment.to))
  }

  boundary
}

// Cuts each of a boundary's segments into equal parts.
pub fn chopped(boundary: Boundary, parts: Int) -> Boundary {
  segments = boundary.segments.flat_map(whole => {
    cuts = List.filled_by(parts, i => whole.from.mix(whole.to, F64(i) / F64(parts))) + [whole.to]
    Boundary.outline(cuts).segments
  })

  Boundary { ..boundary, segments }
}
