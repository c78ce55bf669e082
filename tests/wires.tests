// A fixed boundary that meets insulation at an angle shares only a point with it.

import spherewalk { Boundary, Options, Point, Region, point }
import ./checks { estimate_at, only_hit }
import ./placings { Degrees, Placing }
import ./plates { bar, chopped, curve, insulated_box, moved }

test "a wire that ends on a baffle heats only its own side, though the baffle is in segments" {
  (parts, wire) =
    each((10, curve([(15.0, 5.2), (14.4, 1.2)])), (20, curve([(15.0, 5.1), (14.0, 1.2)])))
  baffle = chopped(curve([(15.0, 0.0), (15.0, 10.0)]).insulated(), parts)
  (pair, values) = each(([baffle, wire], [0.0, 100.0]), ([wire, baffle], [100.0, 0.0]))
  region = Region(bar() + pair, 0.02)
  expect only_hit(region, point(16.0, 5.0), walks: 10_000) == 1
  expect estimate_at(region, [100.0, 20.0, 0.0, 0.0] + values, point(14.0, 5.0)).value == 100.0
}

// A baffle runs across the bar, and a wire ends on it. The precision is 0.02, and no segment is
// under five times that.
data Junction {
  baffle_parts: Int where 1 <= it <= 100,
  wire_parts: Int where 1 <= it <= 40,
  // The wire is a tenth long for each of its parts, or longer by this many tenths.
  extra: Int where 0 <= it <= 30,
  tenths_of_degree: Int where 41 <= it <= 300,
  is_steep: Bool,
  // These are in thousandths: how far the wire's end is from the baffle's middle, and through it.
  along: Int where -500 <= it <= 500,
  through: Int where -19 <= it <= 19,
  is_downward: Bool,
  is_wire_first: Bool,
  turn: Degrees,
}

fn Junction.place(self, spot: Point) -> Point {
  Placing { site: :origin, degrees: @turn }.place(spot)
}

fn Junction.end(self) -> Point {
  point(15.0, 5.0) + point(F64(@through), F64(@along)) / 1000.0
}

fn Junction.angle(self) -> F64 {
  (F64(@tenths_of_degree) * if @is_steep { 0.3 } else { 0.1 }).to_radians()
}

fn Junction.length(self) -> F64 { F64(@wire_parts + @extra) / 10.0 }

fn Junction.wire_at(self) -> Int {
  if @is_wire_first { 4 } else { 5 }
}

fn Junction.region(self) -> Region {
  heading = point(-@angle().sin(), if @is_downward { -@angle().cos() } else { @angle().cos() })
  wire = chopped(Boundary.curve([@end(), @end() + heading * @length()]), @wire_parts)
  baffle = chopped(curve([(15.0, 0.0), (15.0, 10.0)]).insulated(), @baffle_parts)
  boundaries = bar() + if @is_wire_first { [wire, baffle] } else { [baffle, wire] }
  Region(boundaries.map(boundary => moved(boundary, spot => @place(spot))), 0.02)
}

// A wire that's nowhere further than the precision from the baffle lies along it.
fn Junction.parts(self) -> Bool { @length() * @angle().sin() - F64(@through) / 1000.0 > 0.021 }

test "a wire that parts from a baffle at over 4° shares only a point, however they're cut" (
  junctions: [Junction; 8],
) {
  for junction in junctions.filter(junction => junction.parts()) {
    region = junction.region()
    behind = point(15.05, junction.end().y)
    expect only_hit(region, junction.place(behind), walks: 20) == 1
    expect only_hit(region, junction.place(junction.end()), walks: 1) == junction.wire_at()
  }
}

test "a wire that ends just short of an insulated box's corner doesn't heat its inside" {
  (y, rise) = (7.0 - F64(each(0..12)) * 0.02, each(0.3, 0.6))
  wire = curve([(10.0, y), (10.0 - rise, y + 2.5)])
  inner = curve([(11.0, 6.0), (13.0, 6.0)])
  region = Region(bar() + [chopped(insulated_box(), each(1, 5, 16)), wire, inner], 0.02)
  expect only_hit(region, point(10.05, 6.9)) == 6
}

test "a heater that runs along an edge to a leaning baffle's foot doesn't heat the far side" {
  top = point(15.0, 0.0) + point(1.0, each(0.08, 0.15, 0.3)) * 10.0
  baffle = chopped(Boundary.curve([point(15.0, 0.0), top, point(25.0, 10.0)]), each(1, 40, 90))
  heater = curve([(15.0, 0.0), (each(15.5, 20.0), 0.0)])
  region = Region(bar() + [baffle.insulated(), heater], 0.02)
  expect only_hit(region, point(14.9, 0.05)) == 0
}

test "a wire that ends on insulation over a fixed boundary doesn't heat the far side" {
  under = curve([(15.0, 0.0), (15.0, 10.0)])
  wire = curve([(15.0, 5.2), (14.4, 1.2)])
  region = Region(bar() + [under, chopped(under, each(10, 50)).insulated(), wire], 0.02)
  expect only_hit(region, point(15.1, 5.1)) == 1
}

test "a short boundary that's all within the precision of a long one lies along it" {
  // It's at 10° to the long one.
  (long, short) = (curve([(15.0, 0.0), (15.0, 10.0)]), curve([(14.982, 4.9), (15.018, 5.1)]))
  pair = each([long.insulated(), short], [short.insulated(), long])
  hasty = Options { walks: 30, max_steps: 1, tolerance: 0.005 }
  expect Region(bar() + pair, 0.02).walk(point(each(14.9, 15.1), 5.0), hasty).hits_on(5) == 30
}
