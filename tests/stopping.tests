// A walk is a hit just when it has come near enough to a boundary, and is otherwise abandoned.

import math { pi }
import spherewalk { Boundary, Options, Point, Region, point }
import ./plates { edge, rectangle, rim }

expect Options {} == Options { walks: 10_000, max_steps: 1000, tolerance: 1e-9, seed: 0 }

// Checks that walks arrive at `reach` from a level edge, which passes through `foot`.
fn expect_reach(region: Region, foot: Point, tolerance: F64, reach: F64) {
  options = Options { walks: 2000, max_steps: 1, tolerance }
  expect region.walk(foot + point(0.0, 0.98 * reach), options).abandoned == 0

  // From further out, a walk's only jump has to land on the arc that's within reach of the edge.
  for reaches in [1.02, 2.0, 10.0] {
    influence = region.walk(foot + point(0.0, reaches * reach), options)
    chance = (1.0 - 1.0 / reaches).acos() / pi
    deviation = (2000.0 * chance * (1.0 - chance)).sqrt()
    expect (F64(influence.finished()) - 2000.0 * chance).abs() <= 4.0 * deviation
  }
}

test "at the step limit, a walk is a hit only if it's within the tolerance" {
  tolerance = each(1e-3, 1e-5, 1e-9, 1e-13)
  expect_reach(Region([rim()]), point(22.0, 0.0), tolerance, 30.0 * tolerance)
}

test "the tolerance is a fraction of the longer side of the box around all the boundaries" {
  upright = rectangle(point(0.0, 0.0), point(10.0, 30.0))
  beyond = Boundary.curve([point(5.0, 5.0), point(5.0, -70.0)])
  expect_reach(Region([upright]), point(7.0, 0.0), 1e-6, 30e-6)
  expect_reach(Region([upright, beyond]), point(7.0, 0.0), 1e-6, 100e-6)

  widest = rectangle(point(-1.5e308, 0.0), point(1.5e308, 1e308))
  expect_reach(Region([widest]), point(0.0, 0.0), 1e-6, 3e302)
}

test "a tolerance that's finer than twice the rounding acts as twice the rounding" {
  // The last plate is so far out that its rounding is a millionth of its size.
  (left, rounding) = each((0.0, 30e-14), (-1e6, 1e-8), (1e10, 30e-6))
  tolerance = each(5e-324, 1e-300, 1.5 * rounding / 30.0)
  region = Region([rectangle(point(left, 0.0), point(left + 30.0, 10.0))])
  expect_reach(region, point(left + 22.0, 0.0), tolerance, 2.0 * rounding)
}

test "a tolerance that's finer than twice the precision acts as twice the precision" {
  (tolerance, reach) = each((1e-9, 0.04), (0.001, 0.04), (0.002, 0.06))
  expect_reach(Region([rim()], 0.02), point(15.0, 0.0), tolerance, reach)
}

test "the finest tolerance abandons no walks, and lets none out" {
  plate = edge([(0.0, 0.0), (24.0, 18.0), (18.0, 26.0), (-6.0, 8.0), (0.0, 0.0)])
  region = Region([plate, Boundary.curve([point(-9.0, -1.0), point(30.0, -1.0)])])

  // The second start is outside by a rounding.
  start = each(point(9.0, 13.0), point(12.0, 9.0 - 2e-13))
  expect region.walk(start, Options { walks: 1000, tolerance: 5e-324 }).hits_on(0) == 1000
}

test "the rare long walk goes on to the limit that was asked for, alone or among other points" {
  (region, start) = (Region([rim()]), point(15.0, 5.0))
  patient = Options { walks: 50_000, tolerance: 1e-14 }
  hasty = Options { ..patient, max_steps: 150 }
  expect region.walk(start, patient).abandoned == 0

  influence = region.walk(start, hasty)
  expect influence.abandoned > 0 and region.walk_all([start], hasty) == [influence]
}
