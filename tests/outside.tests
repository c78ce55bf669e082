// A curve that's further outside the plate than the rounding or the precision gets no hits.

import spherewalk { Boundary, Options, Region, Values, point }
import ./checks { estimate_at, expect_about, patient }
import ./placings { Degrees, Placing }
import ./plates { bar, curve, edge, heater, moved, rectangle, rim }

type Plate = all_fixed | with_baffle | insulated_edge

// Distances are in hundredths of the precision, or of the rounding if there's none.
data Scene {
  plate: Plate,
  is_in_hole: Bool,
  has_precision: Bool,
  is_curve_first: Bool,
  curve_out: Int where 110 <= it <= 300,
  turn: Degrees,
}

test "a curve that's outside gets no hits from any point that's accepted" (scene: Scene) {
  rest = edge([(0.0, 0.0), (0.0, 10.0), (30.0, 10.0), (30.0, 0.0)])
  var boundaries: List<Boundary> = [rest, edge([(0.0, 0.0), (30.0, 0.0)])]
  boundaries[1].is_insulated = scene.plate is :insulated_edge
  if scene.plate is :with_baffle { boundaries.push(curve([(1.0, 4.0), (1.0, 5.0)]).insulated()) }

  // These make the plate an island, in the hole of a larger one.
  if scene.is_in_hole {
    for d in [1.0, 2.0] {
      boundaries.push(rectangle(point(-d, -d), point(30.0 + d, 10.0 + d)))
    }
  }

  // The plate is so far from the origin that a turn hardly changes its rounding of 1e-8.
  placing = Placing { site: :origin, degrees: scene.turn }
  (precision, unit) = if scene.has_precision { (0.02, 0.0002) } else { (0.0, 1e-10) }
  y = -unit * F64(scene.curve_out)
  at = if scene.is_curve_first { 0 } else { boundaries.size }
  boundaries.insert(at, curve([(-0.5, y), (20.0, y)]))
  placed = boundaries.map(boundary => moved(boundary, end => placing.place(end) + point(1e6, 0.0)))
  region = Region(placed, precision)

  for x in [-50.0 * unit, 0.0, 15.0, 20.0] {
    for out in -300..=100 by 20 {
      spot = placing.place(point(x, -unit * F64(out))) + point(1e6, 0.0)
      influence = region.walk(spot, Options { walks: 2 }) catch _ { continue }
      expect influence.hits_on(at) == 0
    }
  }

  expect region.contains(placing.place(point(15.0, -80.0 * unit)) + point(1e6, 0.0))
}

test "a point that's just outside the edge doesn't get the value of a curve that's further out" {
  (plate, outside) = (rim(), Boundary.curve([point(10.0, -0.03), point(20.0, -0.03)]))
  (boundaries, values, curve) =
    each(([plate, outside], [20.0, 100.0], 1), ([outside, plate], [100.0, 20.0], 0))
  influence = Region(boundaries, 0.02).walk(point(15.0, each(-0.016, -0.019)))
  expect influence.hits_on(curve) == 0 and influence.abandoned == 0
  expect Values(values).estimate(influence).value == 20.0
}

// A hit beside a corner goes to the later side. That side's line runs on, out of the plate.
fn past_a_corner(rise: F64, has_baffle: Bool) -> Region {
  floor = edge([(0.0, 0.0), (30.0, 0.0)])
  rest = edge([(30.0, 0.0), (35.0, rise), (0.0, 5.0), (0.0, 0.0)])
  baffle = curve([(1.0, 3.0), (1.0, 4.0)]).insulated()
  outside = curve([(10.0, -0.022), (40.0, -0.022)])
  Region([floor, rest, outside, baffle].first_items(3 + Int(has_baffle)), 0.02)
}

test "a hit isn't passed round a corner of the outline to a curve that's outside" {
  (rise, has_baffle) = (each(2.0, 5.0, 12.0), each(false, true))
  region = past_a_corner(rise, has_baffle)
  for x in 0..20 {
    for y in -10..=if has_baffle { 30 } else { 0 } {
      influence = region.walk(point(29.97 + F64(x) / 500.0, F64(y) / 500.0), Options {
        walks: 2,
      }) catch _ {
        continue
      }

      expect influence.hits_on(2) == 0
    }
  }
}

test "with no insulation, a hit from strictly inside can reach an outside curve round a corner" {
  expect past_a_corner(5.0, has_baffle: false).walk(point(29.985, 0.001)).share(2) == 1.0
}

test "an outside curve takes the hits of an earlier curve that it lies along" {
  (near, far, spot) = (heater(10.0, 20.0, -0.015), heater(10.0, 20.0, -0.03), point(15.0, 1.0))
  influence = Region([rim(), near, far], 0.02).walk(spot, patient())
  expect_about(Values([20.0, 60.0, 100.0]).estimate(influence), 87.9)
  expect influence.hits_on(1) == 0
  expect estimate_at(Region([rim(), far], 0.02), [20.0, 100.0], spot).value == 20.0
}

test "a fixed curve that's outside or covered leaves the value as it is, but widens the margin" {
  (boundaries, at) =
    each((bar() + [curve([(40.0, 0.0), (40.0, 10.0)])], 4), ([heater(10.0, 20.0)] + bar(), 0))
  influence = Region(boundaries).walk(point(7.5, 5.0), patient())
  [mild, extreme] = [50.0, 1e6].map(number => {
    var numbers: List<F64> = [100.0, 20.0, 0.0, 0.0]
    numbers.insert(at, number)
    Values(numbers).estimate(influence)
  }) else panic("there are two")

  expect_about(mild, 80.0)
  expect extreme.value == mild.value and extreme.standard_error == mild.standard_error
  expect mild.margin < 1.2 and extreme.margin > 1000.0
}
