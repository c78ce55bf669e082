// Rounding is 1e-14 of the largest coordinate, but at most 1e-6 of the region's size. It decides
// how far outside a point may be, and how far apart an outline's ends may be.

import random
import spherewalk { Boundary, Options, Point, Region, point }
import ../shapes { circle, ring }
import ./plates { rectangle, rim }

// Checks that the region ends at `rounding` from a spot on its outline, in a direction.
fn expect_edge(region: Region, spot: Point, outward: Point, rounding: F64) {
  options = Options { walks: 1 }
  for roundings in [-100.0, -1.1, 0.0, 0.9] {
    start = spot + outward * (roundings * rounding)
    expect region.contains(start) and region.walk(start, options).finished() == 1
  }

  for roundings in [1.1, 1.9, 3.0, 100.0] {
    start = spot + outward * (roundings * rounding)
    expect not region.contains(start)
    expect region.walk(start, options) fails _
    expect region.walk_all([spot, start], options) fails _
  }
}

test "a point is on a side just when it's within rounding of it" {
  // Each plate is 30 by 10 of its units.
  (unit, left, rounding) =
    each((1.0, 0.0, 30e-14), (1.0, -15.0, 15e-14), (1e-200, -30.0, 30e-214), (1e307, -15.0, 15e293))
  (low, high) = (point(left, 0.0) * unit, point(left + 30.0, 10.0) * unit)
  region = Region([rectangle(low, high)])
  middle = low * 0.5 + high * 0.5
  expect_edge(region, point(middle.x, low.y), point(0.0, -1.0), rounding)
  expect_edge(region, point(middle.x, high.y), point(0.0, 1.0), rounding)
  expect_edge(region, point(low.x, middle.y), point(-1.0, 0.0), rounding)
  expect_edge(region, point(high.x, middle.y), point(1.0, 0.0), rounding)
}

test "a point is on a slanted side, a corner or a hole's side just when it's within rounding of it" {
  count = each(3, 5, 40)
  corners = circle(1.0, count)
  region = Region([ring(corners), ring(corners.map(corner => corner * 0.5))])
  for i, corner in corners {
    middle = corner.mix(corners[(i + 1) % count], 0.5)
    outward = middle / middle.length()
    expect_edge(region, corner, corner, 1e-14)
    expect_edge(region, middle, outward, 1e-14)
    expect_edge(region, middle * 0.5, -outward, 1e-14)
  }
}

test "rounding grows with the largest coordinate, up to a millionth of the region's size" {
  (far, rounding) = each((1e6, 1e-8), (-1e6, 1e-8), (1e10, 30e-6))
  beside = Region([rectangle(point(far, 0.0), point(far + 30.0, 10.0))])
  expect_edge(beside, point(far + 22.0, 0.0), point(0.0, -1.0), rounding)

  above = Region([rectangle(point(0.0, far), point(30.0, far + 10.0))])
  expect_edge(above, point(0.0, far + 5.0), point(-1.0, 0.0), rounding)
}

test "a curve's coordinates count toward the rounding" {
  beyond = Boundary.curve([point(5.0, 5.0), point(5.0, 1000.0)])
  region = Region([rim(), beyond])
  expect_edge(region, point(22.0, 0.0), point(0.0, -1.0), 1e-11)
}

test "ends are joined within one rounding, and never beyond three" (shift: (u8, u8)) {
  rounding = 30e-14
  start = point(F64(shift.0), F64(shift.1)) * (rounding / 100.0)
  path = [start, point(30.0, 0.0), point(30.0, 10.0), point(-5.0, 10.0)]
  for miss in circle(rounding, 16) {
    expect Region([Boundary.outline(path + [start + miss * 0.95])]).contains(point(15.0, 5.0))
    expect Region([Boundary.outline(path + [start + miss * 3.0])]) fails :open_outline(_)
  }
}

test "ends within rounding are joined to each other, though another joint is close by" {
  // Two triangles point at each other. Each side is a boundary, and two of them miss at each tip.
  rounding = 30e-14
  (shift, apart) = (F64(each(0..10)) / 10.0, each(1.1, 1.5, 2.5))
  tips = [0.0, 0.9, 0.9 + apart, 1.8 + apart].map(x => point((shift + x) * rounding, 0.0))
  corners = [point(-30.0, 10.0), point(-30.0, -10.0), point(30.0, -10.0), point(30.0, 10.0)]
  var sides = List.filled_by(4, i => Boundary.outline([tips[i], corners[i]]))
    + [Boundary.outline(corners[..2]), Boundary.outline(corners[2..])]

  var rng = random.new(1)
  for _ in 0..30 {
    rng.shuffle(edit sides)
    region = Region(sides)
    expect region.contains(point(-20.0, 0.0)) and region.contains(point(20.0, 0.0))
    expect not region.contains(point(0.0, 5.0))
  }
}
