// The plates and boundaries that several files of tests draw.

import spherewalk { Boundary, Point, Region, point }
import ../shapes { circle, ring, turned }

pub fn points_of(path: [(F64, F64)]) -> List<Point> { path.map(((x, y)) => point(x, y)) }

pub fn edge(path: [(F64, F64)]) -> Boundary { Boundary.outline(points_of(path)) }

pub fn curve(path: [(F64, F64)]) -> Boundary { Boundary.curve(points_of(path)) }

pub fn rectangle(low: Point, high: Point) -> Boundary {
  ring([low, point(high.x, low.y), high, point(low.x, high.y)])
}

// The outline of the bar, as one fixed boundary.
pub fn rim() -> Boundary { rectangle(point(0.0, 0.0), point(30.0, 10.0)) }

// A curve along the bar's bottom edge, or that far above it.
pub fn heater(from: F64, to: F64, y: F64 = 0.0) -> Boundary { curve([(from, y), (to, y)]) }

// The ends are fixed, and the sides are insulated.
pub fn bar() -> List<Boundary> {
  [
    edge([(0.0, 0.0), (0.0, 10.0)]),
    edge([(30.0, 0.0), (30.0, 10.0)]),
    edge([(0.0, 0.0), (30.0, 0.0)]).insulated(),
    edge([(0.0, 10.0), (30.0, 10.0)]).insulated(),
  ]
}

// A closed curve that shuts off a part of the bar.
pub fn insulated_box() -> Boundary {
  curve([(10.0, 3.0), (14.0, 3.0), (14.0, 7.0), (10.0, 7.0), (10.0, 3.0)]).insulated()
}

// An L whose two ends are fixed, and whose sides are insulated.
pub fn elbow() -> List<Boundary> {
  [
    edge([(20.0, 0.0), (20.0, 10.0)]),
    edge([(0.0, 20.0), (10.0, 20.0)]),
    edge([(0.0, 20.0), (0.0, 0.0), (20.0, 0.0)]).insulated(),
    edge([(20.0, 10.0), (10.0, 10.0), (10.0, 20.0)]).insulated(),
  ]
}

pub fn polygon(center: Point, radius: F64, sides: Int) -> Boundary {
  ring(circle(radius, sides).map(corner => center + corner))
}

// `fineness` is the precision, in the plate's own units.
pub table Site | unit: F64 | shift: F64 | fineness: F64 {
  origin       | 1.0       | 0.0        | 0.0
  nearby       | 0.1       | -77.7      | 0.0
  map          | 1.0       | 5e6        | 0.0
  tiny         | 1e-200    | 100.0      | 0.0
  huge         | 1e300     | 0.0        | 0.0
  typed        | 1.0       | 3.0        | 0.02
  exported     | 1.0       | 0.0        | 0.000002
}

// Turns and moves a drawing. Where there's a precision, its numbers are rounded to half of that.
pub data Placing { site: Site, degrees: Int where 0 <= it < 360 }

pub fn Placing.place(self, spot: Point) -> Point {
  exact = turned(spot, F64(@degrees).to_radians()) + point(@site.shift, @site.shift)
  last_place = @site.fineness / 2.0
  if last_place == 0.0 {
    exact * @site.unit
  } else {
    exact.map(x => (x / last_place).round() * last_place)
  }
}

pub fn Placing.region(self, boundaries: [Boundary]) -> Region {
  Region(boundaries.map(boundary => moved(boundary, spot => @place(spot))), @site.fineness)
}

// Moves each end of each segment by itself.
pub fn moved(take boundary: Boundary, move: fn(Point) -> Point) -> Boundary {
  for edit segment in boundary.segments {
    (segment.from, segment.to) = (move(segment.from), move(segment.to))
  }

  boundary
}

// Cuts each of a boundary's segments into equal parts.
pub fn chopped(boundary: Boundary, parts: Int) -> Boundary {
  segments = boundary.segments.flat_map(whole => {
    cuts = List.filled_by(parts, i => whole.from.mix(whole.to, F64(i) / F64(parts))) + [whole.to]
    Boundary.outline(cuts).segments
  })

  Boundary { ..boundary, segments }
}
