// A fixed boundary that meets insulation at an angle shares only a point with it.

import spherewalk { Region, point }
import ./plates { bar, chopped, curve, estimate_at, only_hit }

test "a wire that ends on a baffle heats only its own side, though the baffle is in segments" {
  (parts, wire) =
    each((10, curve([(15.0, 5.2), (14.4, 1.2)])), (20, curve([(15.0, 5.1), (14.0, 1.2)])))
  baffle = chopped(curve([(15.0, 0.0), (15.0, 10.0)]).insulated(), parts)
  (pair, values) = each(([baffle, wire], [0.0, 100.0]), ([wire, baffle], [100.0, 0.0]))
  region = Region(bar() + pair, 0.02)
  expect only_hit(region, point(16.0, 5.0), walks: 10_000) == 1
  expect estimate_at(region, [100.0, 20.0, 0.0, 0.0] + values, point(14.0, 5.0)).value == 100.0
}
