// Where boundaries lie along each other, the latest in the list has the stretch that they share.
// The true values are from the rectangle's Fourier series.

import random
import spherewalk { Boundary, Estimate, Options, Point, Region, Values, point }
import ../shapes { ring }
import ./checks { expect_about, owner_near }
import ./plates { heater, points_of, rim }

fn field_at(region: Region, values: [F64], spot: Point) -> Estimate {
  Values(values).estimate(region.walk(spot))
}

test "a heater along the plate's edge heats it, and so does its mirror image" {
  from = each(20.0, 5.0)
  region = Region([rim(), heater(from, from + 5.0)])
  expect_about(field_at(region, [20.0, 100.0], point(from + 2.5, 1.25)), 74.93)
}

test "a heater that's listed before the plate gets no hits" {
  (region, spot) = (Region([heater(5.0, 10.0), rim()]), point(7.5, 1.25))
  expect field_at(region, [100.0, 20.0], spot).value == 20.0
  expect region.walk(spot).hits_on(0) == 0
}

test "a point on the heater or at its end has its value, and one beside it has the plate's" {
  (x, value) = each((22.0, 100.0), (20.0, 100.0), (19.0, 20.0))
  expect field_at(Region([rim(), heater(20.0, 25.0)]), [20.0, 100.0], point(x, 0.0)).value == value
}

test "a heater along a slanted edge heats the plate" {
  region = Region([
    ring(points_of([(0.0, 0.0), (24.0, 18.0), (18.0, 26.0), (-6.0, 8.0)])),
    Boundary.curve([point(16.8, 12.6), point(21.6, 16.2)]),
  ])

  expect_about(field_at(region, [20.0, 100.0], point(18.3, 15.6)), 73.91)
}

test "a second heater takes what it shares with the first, which keeps the rest" {
  region = Region([rim(), heater(10.0, 20.0), heater(25.0, 15.0)])
  expect_about(field_at(region, [20.0, 100.0, 60.0], point(15.0, 2.0)), 63.93)
}

test "the later of two outlines has the side that they share" {
  region = Region([
    ring(points_of([(0.0, 0.0), (1.0, 0.0), (1.0, 1.0), (0.0, 1.0)])),
    ring(points_of([(1.0, 0.0), (2.0, 0.0), (2.0, 1.0), (1.0, 1.0)])),
  ])

  expect_about(field_at(region, [0.0, 100.0], point(0.9, 0.5)), 80.17)
  expect field_at(region, [0.0, 100.0], point(1.1, 0.5)).value == 100.0
}

test "a heater that's clear of the edge keeps its hits, though it's listed first" {
  region = Region([heater(20.0, 25.0, 0.001), rim()])
  expect_about(field_at(region, [100.0, 20.0], point(22.5, 1.25)), 75.0)
}

// What counts as rounding on the plate, whose largest coordinate is 30.
const rounding = 30.0 * 1e-14

test "boundaries lie along each other just when they're apart only by rounding" {
  gap = each(-1000.0, -1.1, -0.9, 0.0, 0.9, 1.1, 1000.0) * rounding
  (heater_at, plate_at) = each((0, 1), (1, 0))
  var boundaries = [rim(), rim()]
  boundaries[heater_at] = heater(20.0, 25.0, gap)

  // If they're separate, a heater inside the plate hides the edge, and one outside is hidden.
  owner = if gap.abs() < rounding { 1 } else if gap > 0.0 { heater_at } else { plate_at }
  expect owner_near(Region(boundaries), point(22.0, 1e-8)) == owner
}

test "where ends that miss by rounding are joined, both belong to the later boundary" {
  // These are near enough to be joined, but too far apart to lie along each other.
  ends = [point(30.0, 0.0), point(30.0 - 0.8 * rounding, -0.8 * rounding)]
  upper = [ends[0], point(30.0, 10.0), point(0.0, 10.0)]
  lower = [point(0.0, 10.0), point(0.0, 0.0), ends[1]]
  halves = [upper, lower].map(
    path => Boundary.outline(if each(false, true) { path.reversed() } else { path })
  )
  boundaries = if each(false, true) { halves.reversed() } else { halves }
  for end in ends { expect owner_near(Region(boundaries), end) == 1 }
}

test "a boundary that takes a stretch can lose it in turn to a later one" {
  // Each lies along the next, but the first and the last are too far apart.
  layers = [1.4, 0.7].map(gap => heater(20.0, 25.0, gap * rounding)) + [rim()]
  expect owner_near(Region(layers), point(22.0, 1e-8)) == 2

  // With the middle one first in the list, the inner one loses nothing.
  expect owner_near(Region([layers[1], layers[0], layers[2]]), point(22.0, 1e-8)) == 1
}

test "a hit doesn't travel along a row of boundaries that are shorter than the rounding" {
  step = 0.7 * rounding
  row = List.filled_by(100, i => heater(20.0 + F64(i) * step, 20.0 + F64(i + 1) * step))

  // The point is in the middle of boundary 11, and within rounding of boundary 12.
  expect owner_near(Region([rim()] + row), point(20.0 + 10.5 * step, 0.0)) == 12
}

test "a point gets the latest of a thousand overlapping heaters of all lengths" {
  var rng = random.new(1)
  spans = List.filled_by(1000, _ => {
    (middle, half) = (1.0 + 28.0 * rng.float(), rng.float())
    (middle - half, middle + half)
  })

  region = Region([rim()] + spans.map(((from, to)) => heater(from, to)))
  for i in 0..=300 {
    x = F64(i) / 10.0
    latest = spans.find_last_where(((from, to)) => from <= x <= to).map(at => at + 1) else 0
    expect region.walk(point(x, 0.0), Options { walks: 1 }).hits_on(latest) == 1
  }
}

test "far from the origin, boundaries lie along each other only within a millionth of the size" {
  // Here 1e-14 of the largest coordinate would be 1e-4, and a millionth of the plate is 3e-5.
  (gap, owner) = each((2e-5, 1), (4e-5, 0))
  far = 1e10
  boundaries = [
    heater(20.0, 25.0, far + gap),
    ring(points_of([(0.0, far), (30.0, far), (30.0, far + 10.0), (0.0, far + 10.0)])),
  ]

  expect owner_near(Region(boundaries), point(22.0, far + 6e-5)) == owner
}

test "a walk that stops past the tip where two curves meet counts for the later one" {
  tip = point(15.0, 5.0)
  arms = [point(10.0, 4.0), point(11.0, 7.0)].map(
    end => Boundary.curve(if each(false, true) { [end, tip] } else { [tip, end] })
  )
  boundaries = [rim()] + if each(false, true) { arms.reversed() } else { arms }
  for rise in [-1e-8, 0.0, 1e-8] {
    expect owner_near(Region(boundaries), tip + point(1e-8, rise)) == 2
  }
}
