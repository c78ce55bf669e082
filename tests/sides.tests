// A point that's within the precision of an insulated curve gets the side that it's nearer to.

import spherewalk { Boundary, Options, Region, Values, point }
import ./checks { estimate_at, expect_about, only_hit, patient }
import ./placings { Degrees, Placing }
import ./plates { bar, chopped, curve, insulated_box, moved }

test "each face of a baffle has its own value, at any step limit" {
  region = Region(bar() + [curve([(15.0, 0.0), (15.0, 8.0)]).insulated()], 0.02)
  (x, truth) = each((15.01, 39.7), (14.99, 80.3))
  hasty = Values([100.0, 20.0, 0.0, 0.0, 0.0]).estimate(region.walk(point(x, 2.0), Options {}))
  expect_about(hasty, truth)
  expect_about(estimate_at(region, [100.0, 20.0], point(x, 2.0)), truth)
}

test "a point just inside a closed curve gets the value outside, as its own side is shut off" {
  set_time_limit(120s)
  region = Region(bar() + [insulated_box()], 0.02)
  expect_about(estimate_at(region, [100.0, 20.0], point(each(9.99, 10.01), 5.0)), 80.4)
}

// A baffle runs across the bar, and may bend in the middle. A walk can only hit its own side's end.
data Face {
  // The baffle is on the edges at x = 15, and its middle is this many tenths further right.
  bulge: Int where -140 <= it <= 140,
  parts: Int where 1 <= it <= 60,
  // The point is beside one half of the baffle, near one of that half's ends or further along.
  is_upper: Bool,
  is_near_bend: Bool,
  hundredths_along: Int where 1 <= it <= 400,
  is_close: Bool,
  thousandths_off: Int where 1 <= it <= 20,
  is_right: Bool,
  turn: Degrees,
}

test "a point gets its own side beside a bend or a foot, however the baffle is cut" (
  faces: [Face; 6],
) {
  for face in faces {
    (foot, bend, head) =
      (point(15.0, 0.0), point(15.0 + F64(face.bulge) / 10.0, 5.0), point(15.0, 10.0))
    end = if face.is_upper { head } else { foot }
    (from, to) = if face.is_near_bend { (bend, end) } else { (end, bend) }
    along = F64(face.hundredths_along) / if face.is_close { 4000.0 } else { 100.0 }
    off = F64(face.thousandths_off) / if face.is_right { 1000.0 } else { -1000.0 }
    spot = from + (to - from).normalize_or_zero() * along + point(off, 0.0)

    placing = Placing { site: :origin, degrees: face.turn }
    baffle = chopped(Boundary.curve([foot, bend, head]).insulated(), face.parts)
    boundaries =
      (bar() + [baffle]).map(boundary => moved(boundary, corner => placing.place(corner)))
    expect only_hit(Region(boundaries, 0.02), placing.place(spot), walks: 3) == Int(face.is_right)
  }
}

test "a point keeps its side if even a few of the walks from there arrive" {
  (x, max_steps) = (each(2, 7, 12), each(1..=20) * 3)

  // The hot end is far nearer than the cold one, so far more walks arrive on its side.
  wall = curve([(F64(x) / 10.0, 0.0), (F64(x) / 10.0, 10.0)]).insulated()
  (region, options) = (Region(bar() + [wall], 0.02), Options { walks: 2000, max_steps })
  clear = region.walk(point(F64(x) / 10.0 + 0.021, 5.0), options)
  beside = region.walk(point(F64(x) / 10.0 + 0.01, 5.0), options)
  if clear.finished() >= 30 { expect beside.hits_on(0) == 0 and beside.hits_on(1) > 0 }
}

test "every point along a baffle keeps its side, though only 1 to 5 walks in 100 arrive" {
  region = Region(bar() + [curve([(2.0, 0.0), (2.0, 10.0)]).insulated()], 0.02)
  influence = region.walk(point(2.01, F64(each(1..=9))), Options { max_steps: each(8, 10) })
  expect influence.hits_on(0) == 0 and 100 <= influence.hits_on(1) <= 500
}

test "a point on the face that's behind a wire isn't on the wire, unless it's at its end" {
  (lean, parts) = (each(0.3, 0.6, 4.0), each(1, 20))
  wire = chopped(curve([(15.0, 5.2), (15.0 - lean, 1.2)]), parts)
  wall = chopped(curve([(15.0, 0.0), (15.0, 10.0)]).insulated(), parts)
  (pair, wire_at) = each(([wall, wire], 5), ([wire, wall], 4))
  (region, x) = (Region(bar() + pair, 0.02), each(15.001, 15.01, 15.019))
  expect only_hit(region, point(x, 5.2)) == wire_at
  for i in 3..40 {
    expect only_hit(region, point(x, 5.2 - F64(i) / 100.0), walks: 3) == 1
  }
}

test "a point in a channel that's barely wider than the precision stays in it" {
  (width, x) = (each(0.025, 0.032, 0.05), each(15.001, 15.011))
  wall = curve([(15.0, 0.0), (15.0, 10.0)]).insulated()
  wire = curve([(15.0 + width, 1.0), (15.0 + width, 9.0)])
  expect only_hit(Region(bar() + [wall, wire], 0.02), point(x, 5.0)) == 5
}

test "a point between two curves that lie along each other gets the side that it's nearer to" {
  walls = [15.0, 15.018].map(x => curve([(x, 0.0), (x, 10.0)]).insulated())
  (x, end) = each((15.002, 0), (15.016, 1))
  expect only_hit(Region(bar() + walls, 0.02), point(x, 5.0)) == end
}

test "points on either face of a baffle and on the outline get the same counts in a list as alone" {
  region = Region(bar() + [curve([(15.0, 0.0), (15.0, 8.0)]).insulated()], 0.02)
  spots = [point(15.01, 2.0), point(14.99, 2.0), point(0.0, 0.0), point(7.5, 10.0)]
  influences = region.walk_all(spots, patient())
  expect influences == spots.map(spot => region.walk(spot, patient()))
  expect influences[2].hits_on(0) == 10_000
}
