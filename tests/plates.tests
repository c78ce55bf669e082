// Plates and checks that the tests of insulation share.

import math { tau }
import spherewalk { Boundary, Estimate, Options, Point, Region, Values, point }

pub fn points_of(path: [(F64, F64)]) -> List<Point> { path.map(((x, y)) => point(x, y)) }

pub fn edge(path: [(F64, F64)]) -> Boundary { Boundary.outline(points_of(path)) }

pub fn curve(path: [(F64, F64)]) -> Boundary { Boundary.curve(points_of(path)) }

// The ends are fixed, and the sides are insulated.
pub fn bar() -> List<Boundary> {
  [
    edge([(0.0, 0.0), (0.0, 10.0)]),
    edge([(30.0, 0.0), (30.0, 10.0)]),
    edge([(0.0, 0.0), (30.0, 0.0)]).insulated(),
    edge([(0.0, 10.0), (30.0, 10.0)]).insulated(),
  ]
}

pub fn polygon(center: Point, radius: F64, sides: Int) -> Boundary {
  Boundary.outline(List.filled_by(sides + 1, i => {
    angle = tau * F64(i % sides) / F64(sides)
    center + point(angle.cos(), angle.sin()) * radius
  }))
}

pub fn patient(walks: Int = 10_000) -> Options { Options { walks, max_steps: 100_000 } }

// The boundaries that are past the end of `numbers` get 0. No walk may be abandoned.
pub fn estimate_at(region: Region, numbers: [F64], spot: Point, walks: Int = 10_000) -> Estimate {
  values = Values(List.filled_by(region.boundary_count, at => numbers.get(at) else 0.0))
  estimate = values.estimate(region.walk(spot, patient(walks)))
  expect estimate.abandoned == 0
  estimate
}

pub fn expect_about(estimate: Estimate, truth: F64) {
  expect (estimate.value - truth).abs() <= estimate.margin
}
