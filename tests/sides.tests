// A point that's within the precision of an insulated curve gets the side that it's nearer to.

import spherewalk { Options, Region, Values, point }
import ./plates { bar, curve, estimate_at, expect_about }

test "each face of a baffle has its own value, at any step limit" {
  region = Region(bar() + [curve([(15.0, 0.0), (15.0, 8.0)]).insulated()], 0.02)
  (x, truth) = each((15.01, 39.7), (14.99, 80.3))
  hasty = Values([100.0, 20.0, 0.0, 0.0, 0.0]).estimate(region.walk(point(x, 2.0), Options {}))
  expect_about(hasty, truth)
  expect_about(estimate_at(region, [100.0, 20.0], point(x, 2.0)), truth)
}

test "a point just inside a closed curve gets the value outside, as its own side is shut off" {
  set_time_limit(120s)
  box = curve([(10.0, 3.0), (14.0, 3.0), (14.0, 7.0), (10.0, 7.0), (10.0, 3.0)]).insulated()
  region = Region(bar() + [box], 0.02)
  expect_about(estimate_at(region, [100.0, 20.0], point(each(9.99, 10.01), 5.0)), 80.4)
}
