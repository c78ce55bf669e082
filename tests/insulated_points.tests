// Points that are on insulation.

import spherewalk { Boundary, Options, Region, point }
import ./checks { estimate_at, expect_about, only_hit, patient }
import ./placings { PlatePlacing }
import ./plates { bar, curve, edge, elbow, insulated_box }

test "a point on an insulated edge gets the field's value, and one outside it is refused" {
  region = Region(bar())
  expect_about(estimate_at(region, [100.0, 20.0], point(7.5, each(0.0, 10.0, -2e-13))), 80.0)
  expect estimate_at(region, [100.0, 20.0], point(0.0, 0.0)).value == 100.0
  expect region.walk(point(7.5, -0.001)) fails _
}

test "a point just outside an insulated edge gets the field's value, though a fixed curve is nearer" {
  region = Region(bar() + [curve([(5.0, -0.025), (10.0, -0.025)])], 0.02)
  influence = region.walk(point(7.5, each(-0.02, -0.015, 0.0, 0.01)), patient(2000))
  expect influence.abandoned == 0 and influence.hits_on(4) == 0
  expect (influence.share(0) - 0.75).abs() <= 0.04
}

test "a cut along a line of symmetry leaves the field as it was" {
  region = Region([
    edge([(0.0, 1.0), (0.5, 1.0)]),
    edge([(0.0, 1.0), (0.0, 0.0), (0.5, 0.0)]),
    edge([(0.5, 0.0), (0.5, 1.0)]).insulated(),
  ])

  expect_about(estimate_at(region, [100.0, 20.0], point(0.5, 0.5)), 40.0)
}

test "a point on an inner corner, an outer one or a baffle's tip gets the field's value" {
  bend = Region(elbow())
  baffled = Region(bar() + [curve([(15.0, 0.0), (15.0, 5.0)]).insulated()])
  (region, spot) =
    each((bend, point(10.0, 10.0)), (bend, point(0.0, 0.0)), (baffled, point(15.0, 5.0)))
  expect_about(estimate_at(region, [100.0, 20.0], spot, walks: 4000), 60.0)
}

test "a point on a baffle gets the value on one side, and one beside it gets its own side's" {
  region = Region(bar() + [curve([(15.0, 0.0), (15.0, 10.0)]).insulated()], each(0.0, 0.02))
  y = each(0.0, 5.0)
  expect only_hit(region, point(15.0, y)) is some(0 | 1)
  expect only_hit(region, point(14.99, y)) == 0 and only_hit(region, point(15.01, y)) == 1
}

test "walks from the tip of a sharp corner stay in the plate, wherever that is" (
  placing: PlatePlacing,
) {
  // A walk that got out, or that started in the other plate, would hit that plate or the fence.
  width = each(1.0, 10.0)
  region = placing.region([
    edge([(30.0, 0.0), (30.0, width)]),
    edge([(30.0, 0.0), (0.0, 0.0), (30.0, width)]).insulated(),
    edge([(-0.2, -5.0), (-0.2, 5.0), (-5.0, 0.0), (-0.2, -5.0)]),
    curve([(-9.0, -9.0), (39.0, -9.0), (39.0, 19.0), (-9.0, 19.0), (-9.0, -9.0)]),
  ])

  for spot in [point(0.0, 0.0), point(6.0, 0.0), point(15.0, width / 2.0)] {
    expect only_hit(region, placing.place(spot), walks: 5) == 0
  }
}

test "a point where fixed and insulated boundaries meet or cross gets the fixed value" (
  placing: PlatePlacing,
) {
  slant = each(0.5, 3.0)
  wire = curve([(10.0, 5.0 - slant), (20.0, 5.0 + slant)])
  crack = curve([(each(10.0, 15.0), 5.0), (20.0, 5.0)]).insulated()
  (pair, fixed) = each(([wire, crack], 4), ([crack, wire], 5))
  region = placing.region(bar() + pair)
  expect only_hit(region, placing.place(point(15.0, 5.0))) == fixed
  expect only_hit(region, placing.place(point(30.0, 10.0))) == 1
}

test "a point on an insulated speck that's thinner than the precision is shut off" {
  speck = edge([(40.0, 0.0), (41.0, 0.0), (41.0, 0.01), (40.0, 0.0)]).insulated()
  expect Region(bar() + [speck], 0.02).walk(point(40.5, 0.0), patient(10)).abandoned == 10
}

test "a point on a closed insulated curve gets the value on the side that has one" (
  placing: PlatePlacing,
) {
  spot = placing.place(each(point(10.0, 5.0), point(14.0, 7.0)))
  expect placing.region(bar() + [insulated_box()])
      .walk(spot, Options { walks: 10, max_steps: 5000 })
      .finished()
    > 5
}
