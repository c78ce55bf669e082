// The slack is how near two things have to be to count as touching. It's the rounding of the user's
// coordinates, or their stated precision if that's greater. Within it, boundaries lie along each
// other, loose ends are joined, insulation is sealed, and a point is on a wall.

// Both lengths are in the region's own coordinates.
internal type Slack {
  internal readonly width: F64 where 0.0 < it < 0.5,
  // What the width would be with no stated precision.
  internal readonly rounding: Rounding,
}

// This allows for some 45 roundings of the largest coordinate. It's limited so that a region that's
// barely larger than that rounding doesn't take in the points around it.
const rounding_per_magnitude = 1e-14
const max_rounding = 1e-6

internal type Rounding = F64 where 0.0 < it <= max_rounding

// Returns the slack of a drawing that has no stated precision. `magnitude` is its largest
// coordinate, as a multiple of its size.
internal fn Slack.for_magnitude(magnitude: F64) -> Slack {
  Slack.of_rounding(min(magnitude * rounding_per_magnitude, max_rounding))
}

internal fn Slack.of_rounding(rounding: Rounding) -> Slack { Slack { width: rounding, rounding } }

internal fn Slack.with_precision(self, precision: F64) -> Slack {
  if precision <= @rounding { return self }
  Slack { ..self, width: precision + @allowance_for(precision) }
}

// Returns how much is added to a distance to allow for rounding. Typed numbers are often exactly
// the precision apart, and an F64's rounding mustn't part them.
internal fn Slack.allowance_for(self, distance: F64) -> F64 { min(@rounding, distance / 1000.0) }

// Returns how far a hit may drift along a row of walls that are shorter than the slack. Only a
// precision is coarse enough to need a limit.
internal fn Slack.max_drift(self) -> F64 {
  if @width > @rounding { @width } else { F64.infinity() }
}
