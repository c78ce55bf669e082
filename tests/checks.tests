// The ways to walk a region and check the answer that several files of tests share.

import spherewalk { Boundary, Estimate, Options, Point, Region, Values }

pub fn patient(walks: Int = 10_000) -> Options { Options { walks, max_steps: 100_000 } }

// The boundaries that are past the end of `numbers` get 0. No walk may be abandoned.
pub fn estimate_at(region: Region, numbers: [F64], spot: Point, walks: Int = 10_000) -> Estimate {
  values = Values(List.filled_by(region.boundary_count, at => numbers.get(at) else 0.0))
  estimate = values.estimate(region.walk(spot, patient(walks)))
  expect estimate.abandoned == 0
  estimate
}

pub fn expect_about(estimate: Estimate, truth: F64) {
  expect (estimate.value - truth).abs() <= estimate.margin
}

// Returns the one boundary that every walk from a spot hits.
pub fn only_hit(region: Region, spot: Point, walks: Int = 30) -> Int? {
  influence = region.walk(spot, patient(walks))
  if influence.hits.keys() is [only] and influence.abandoned == 0 { only } else { none }
}

// Returns the boundary that owns the spot nearest to a point. With so coarse a tolerance, the walk
// stops where it starts.
pub fn owner_near(region: Region, spot: Point) -> Int {
  [boundary] = region.walk(spot, Options { walks: 1, tolerance: 0.99 }).hits.keys()
    else panic("the walk was abandoned")
  boundary
}

pub fn region_problem(boundaries: [Boundary], precision: F64 = 0.0) -> Text {
  _ = Region(boundaries, precision) catch problem { return "{problem}" }
  "none"
}
