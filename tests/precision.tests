// A stated precision takes rounding's place. The true values are from the rectangle's Fourier
// series.

import spherewalk { Boundary, Estimate, Options, Point, Region, Values, point }
import ../shapes { ring, turned }
import ./checks { expect_about }
import ./plates { heater, points_of, rim }

fn corners() -> List<Point> {
  points_of([(0.0, 0.0), (30.0, 0.0), (30.0, 10.0), (0.0, 10.0)])
}

// The plate is at 20, and the heater that's listed after it is at 100.
fn heated(region: Region, spot: Point) -> Estimate {
  Values([20.0, 100.0]).estimate(region.walk(spot))
}

test "a heater that's typed to six decimals heats a slanted edge, given that precision" {
  plate = ring(points_of([
    (0.0, 0.0),
    (22.981333, 19.283628),
    (16.553457, 26.944073),
    (-6.427876, 7.660444),
  ]))
  curve = Boundary.curve([point(15.320889, 12.855752), point(19.151111, 16.06969)])
  spot = point(16.432515, 15.420277)
  expect_about(heated(Region([plate, curve], 0.000002), spot), 74.93)
  expect Values([100.0, 20.0]).estimate(Region([curve, plate], 0.000002).walk(spot)).value == 20.0
  expect heated(Region([plate, curve]), spot).value == 20.0
}

test "a heater that's typed to two decimals heats the slanted edge that it crosses" {
  plate = ring(points_of([(0.0, 0.0), (27.19, 12.68), (22.96, 21.74), (-4.23, 9.06)]))
  curve = Boundary.curve([point(18.13, 8.45), point(22.66, 10.57)])
  expect_about(heated(Region([plate, curve], 0.02), point(19.86, 10.64)), 75.0)
}

test "a point or a heater is on the edge if it's within the precision, and not if it's further" {
  (plate, spot) = (rim(), point(22.5, 1.25))
  region = Region([plate], 0.02)
  expect region.contains(point(15.0, -0.015))
  expect region.walk(point(15.0, -0.025)) fails _
  expect_about(heated(Region([plate, heater(20.0, 25.0, -0.015)], 0.02), spot), 75.0)
  expect heated(Region([plate, heater(20.0, 25.0, -0.025)], 0.02), spot).value == 20.0
}

test "ends within the precision are joined, and ends that are far apart aren't" {
  ajar = Boundary.outline(corners() + [point(0.0, 0.015)])
  expect Region([ajar]) fails :open_outline(_)
  expect Region([ajar], 0.02).walk(point(0.5, 0.5)).abandoned == 0
  expect Region([Boundary.outline(corners() + [point(0.0, 0.07)])], 0.02) fails :open_outline(_)
}

test "a precision is accepted just from 0 to a hundredth of the outline's longer side" {
  beyond = Boundary.curve([point(5.0, 5.0), point(5.0, 1000.0)])
  boundaries = [rim(), beyond].first_items(each(1, 2))
  for precision in [-0.0, 5e-324, 0.29, 0.3] {
    expect Region(boundaries, precision: precision).contains(point(15.0, 5.0))
  }

  for precision in [0.31, (0.3).nextafter(1.0), -0.01, -5e-324, F64.infinity(), F64.nan()] {
    expect Region(boundaries, precision) fails :bad_precision(_)
  }
}

test "a precision that's no greater than the rounding changes nothing" {
  (boundaries, spot) = ([rim(), heater(20.0, 25.0)], point(22.5, 1.25))
  (region, options) = (Region(boundaries, each(0.0, 1e-20, 2.9e-13)), Options { walks: 1000 })
  expect region == Region(boundaries)
  expect region.walk(spot, options) == Region(boundaries).walk(spot, options)
}

fn far_out(spot: Point) -> Point { turned(spot, (30.0).to_radians()) + point(1e12, 1e12) }

test "a plate that's 1e12 from the origin keeps its heater, given a precision" {
  curve = Boundary.curve([far_out(point(20.0, 0.0)), far_out(point(25.0, 0.0))])
  region = Region([ring(corners().map(far_out)), curve], 0.001)
  expect_about(heated(region, far_out(point(22.5, 1.25))), 74.93)
}
