// Plates and checks that the tests of insulation share.

import math { tau }
import spherewalk { Boundary, Estimate, Options, Point, Region, Values, point }

pub fn points_of(path: [(F64, F64)]) -> List<Point> { path.map(((x, y)) => point(x, y)) }

pub fn edge(path: [(F64, F64)]) -> Boundary { Boundary.outline(points_of(path)) }

pub fn curve(path: [(F64, F64)]) -> Boundary { Boundary.curve(points_of(path)) }

// The ends are fixed, and the sides are insulated.
pub fn bar() -> List<Boundary> {
  [
    edge([(0.0, 0.0), (0.0, 10.0)]),
    edge([(30.0, 0.0), (30.0, 10.0)]),
    edge([(0.0, 0.0), (30.0, 0.0)]).insulated(),
    edge([(0.0, 10.0), (30.0, 10.0)]).insulated(),
  ]
}

pub fn polygon(center: Point, radius: F64, sides: Int) -> Boundary {
  Boundary.outline(List.filled_by(sides + 1, i => {
    angle = tau * F64(i % sides) / F64(sides)
    center + point(angle.cos(), angle.sin()) * radius
  }))
}

pub fn patient(walks: Int = 10_000) -> Options { Options { walks, max_steps: 100_000 } }

// The boundaries that are past the end of `numbers` get 0. No walk may be abandoned.
pub fn estimate_at(region: Region, numbers: [F64], spot: Point, walks: Int = 10_000) -> Estimate {
  values = Values(List.filled_by(region.boundary_count, at => numbers.get(at) else 0.0))
  estimate = values.estimate(region.walk(spot, patient(walks)))
  expect estimate.abandoned == 0
  estimate
}

pub fn expect_about(estimate: Estimate, truth: F64) {
  expect (estimate.value - truth).abs() <= estimate.margin
}

// `fineness` is the precision, in the plate's own units.
pub table Site | unit: F64 | shift: F64 | fineness: F64 {
  origin       | 1.0       | 0.0        | 0.0
  nearby       | 0.1       | -77.7      | 0.0
  map          | 1.0       | 5e6        | 0.0
  tiny         | 1e-200    | 100.0      | 0.0
  huge         | 1e300     | 0.0        | 0.0
  typed        | 1.0       | 3.0        | 0.02
  exported     | 1.0       | 0.0        | 0.000002
}

// Turns and moves a drawing. Where there's a precision, its numbers are rounded to half of that.
pub data Placing { site: Site, degrees: Int where 0 <= it < 360 }

pub fn Placing.place(self, spot: Point) -> Point {
  (cos, sin) = (F64(@degrees).to_radians().cos(), F64(@degrees).to_radians().sin())
  exact =
    point(spot.x * cos - spot.y * sin + @site.shift, spot.x * sin + spot.y * cos + @site.shift)
  last_place = @site.fineness / 2.0
  if last_place == 0.0 {
    exact * @site.unit
  } else {
    exact.map(x => (x / last_place).round() * last_place)
  }
}

pub fn Placing.region(self, boundaries: [Boundary]) -> Region {
  Region(boundaries.map(boundary => moved(boundary, spot => @place(spot))), @site.fineness)
}

// Moves each end of each segment by itself.
pub fn moved(take boundary: Boundary, move: fn(Point) -> Point) -> Boundary {
  for edit segment in boundary.segments {
    (segment.from, segment.to) = (move(segment.from), move(segment.to))
  }

  boundary
}

// Returns the one boundary that every walk from a spot hits.
pub fn only_hit(region: Region, spot: Point, walks: Int = 30) -> Int? {
  influence = region.walk(spot, patient(walks))
  if influence.hits.keys() is [only] and influence.abandoned == 0 { only } else { none }
}

// Cuts each of a boundary's segments into equal parts.
pub fn chopped(boundary: Boundary, parts: Int) -> Boundary {
  segments = boundary.segments.flat_map(whole => {
    cuts = List.filled_by(parts, i => whole.from.mix(whole.to, F64(i) / F64(parts))) + [whole.to]
    Boundary.outline(cuts).segments
  })

  Boundary { ..boundary, segments }
}
