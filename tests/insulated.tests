// Fields among insulated boundaries, whose true values are known.

import math { pi }
import spherewalk { Boundary, Options, Region, Values, point }
import ../shapes { circle, direction }
import ./checks { estimate_at, expect_about, patient }
import ./plates { bar, curve, edge, elbow, insulated_box, polygon }

test "the field in a bar with insulated sides is a straight line, for any values" {
  influence = Region(bar()).walk(point(7.5, 5.0), patient())
  expect influence.abandoned == 0 and influence.shares()[2..] == [0.0, 0.0]

  estimate = Values([100.0, 20.0, 0.0, 0.0]).estimate(influence)
  expect_about(estimate, 80.0)
  expect Values([100.0, 20.0, 1e9, -1e9]).estimate(influence) == estimate
  expect_about(Values([0.0, 40.0, 0.0, 0.0]).estimate(influence), 10.0)
}

test "a number that isn't a boundary's has no hits and no share" {
  (influence, number) = (Region(bar()).walk(point(7.5, 5.0), patient()), each(-1, 4))
  expect influence.hits_on(number) == 0 and influence.share(number) == 0.0
  expect influence.shares().size == 4
}

test "a walk goes round an inner corner" {
  region = Region(elbow())
  (spot, truth) = each((point(15.0, 5.0), 84.4), (point(5.0, 5.0), 60.0))
  expect_about(estimate_at(region, [100.0, 20.0], spot), truth)
}

test "heat flows round an insulated hole, however many sides it has" {
  region = Region(bar() + [polygon(point(15.0, 5.0), 3.0, each(64, 10_000)).insulated()])
  expect_about(estimate_at(region, [100.0, 20.0], point(11.0, 5.0)), 78.3)
  expect region.walk(point(15.0, 5.0)) fails _
}

test "a baffle blocks heat from both sides" {
  region = Region(bar() + [curve([(15.0, 0.0), (15.0, 5.0)]).insulated()])
  (spot, truth) = each((point(14.0, 1.0), 73.05), (point(16.0, 1.0), 46.95))
  expect_about(estimate_at(region, [100.0, 20.0], spot), truth)
}

test "a baffle right across the bar lets nothing by, and may run outside it" {
  overhang = each(0.0, 5.0, 30_000.0)
  region = Region(bar() + [curve([(15.0, -overhang), (15.0, 10.0 + overhang)]).insulated()])
  expect estimate_at(region, [100.0, 20.0], point(14.99, 5.0)).value == 100.0
  expect estimate_at(region, [100.0, 20.0], point(15.01, 5.0)).value == 20.0
}

test "a fixed curve behind insulation gets no hits, though it's within the tolerance" {
  wall = curve([(15.0, 0.0), (15.0, 10.0)]).insulated()
  region = Region(bar() + [wall, curve([(15.1, 2.0), (15.1, 8.0)])])
  influence = region.walk(point(14.9, 5.0), Options { ..patient(1000), tolerance: 0.01 })
  expect influence.hits_on(0) == 1000
}

test "boundaries that are all insulated are refused, just after those with no outline" {
  insulated = bar().map(boundary => boundary.insulated())
  expect Region(insulated) fails :all_insulated
  expect Region([curve([(0.0, 0.0), (1.0, 0.0)]).insulated()]) fails :no_outline

  // This has a far curve, a bad precision and loose ends too.
  far = curve([(0.0, 0.0), (1e9, 0.0)]).insulated()
  expect Region(insulated[1..] + [far], -1.0) fails :all_insulated
  expect Region(bar() + [far]) fails :far_curve(4)
}

test "every walk from a point that's shut off is abandoned" {
  influence = Region(bar() + [insulated_box()])
    .walk(point(12.0, 5.0), Options { walks: 100, max_steps: 1000 })
  expect influence.abandoned == 100
  expect Values([100.0, 20.0, 0.0, 0.0, 0.0]).estimate(influence) fails :maybe_shut_off
}

test "a jump that ends on insulation counts toward the step limit" {
  // A jump of 7.5 arrives if it ends within 0.3 of the hot end. Over half end on the sides instead.
  options = Options { walks: 100_000, max_steps: 1, tolerance: 0.01 }
  influence = Region(bar()).walk(point(7.5, 5.0), options)
  expect (F64(influence.finished()) / 100_000.0 - (7.2 / 7.5).acos() / pi).abs() <= 0.004
}

test "a fixed curve just behind an insulated edge has no effect, and doesn't hold walks up" {
  y = -each(1e-3, 1e-7, 1e-12)
  region = Region(bar() + [curve([(-1.0, y), (31.0, y)])])
  influence = region.walk(point(7.5, 5.0), Options { walks: 2000, max_steps: 10_000 })
  expect influence.abandoned == 0 and influence.hits_on(4) == 0
  expect (influence.share(0) - 0.75).abs() <= 0.04
}

// A quarter of a ring, whose arcs are insulated. Its field is in proportion to the angle.
fn quarter_ring(sides: Int) -> Region {
  arcs = [1.0, 3.0].map(radius => {
    Boundary.outline(circle(radius, 4 * sides)[..sides + 1]).insulated()
  })

  Region([edge([(1.0, 0.0), (3.0, 0.0)]), edge([(0.0, 1.0), (0.0, 3.0)])] + arcs)
}

test "between insulated arcs, the misses over many seeds are as large as the errors say" {
  (region, values) = (quarter_ring(500), Values([0.0, 90.0, 1e6, -1e6]))
  spot = direction((20.0).to_radians()) * 1.1
  var squares = 0.0, total = 0.0, outside_margin = 0
  for seed in 0..200 {
    estimate = values.estimate(region.walk(spot, Options { ..patient(200), seed }))
    miss = estimate.value - 20.0
    (squares, total) = (squares + (miss / estimate.standard_error).powi(2), total + miss)
    if miss.abs() > estimate.margin { outside_margin += 1 }
  }

  // The mean of all 40,000 walks has a standard error of 0.19.
  expect 0.7 < squares / 200.0 < 1.4 and outside_margin <= 10
  expect (total / 200.0).abs() <= 0.6
}

test "any coordinates and precision make a region that can be walked, or are refused" (
  corners: List<(F64, F64)>,
  insulated: u8,
  precision: F64,
) {
  // Each side is drawn twice, as a part of the outline and then as a curve.
  sides = List.filled_by(corners.size, i => [corners[i], corners[(i + 1) % corners.size]])
  var boundaries = sides.map(side => edge(side)) + sides.map(side => curve(side))
  for at, edit boundary in boundaries { boundary.is_insulated = (insulated >> (at % 8)) & 1 == 1 }

  region = Region(boundaries, precision) catch problem {
    :bad_precision(coarsest) = problem else return
    Region(boundaries, each(0.0, coarsest)) catch :open_outline(_) { return }
  }

  for (x, y) in corners {
    influence = region.walk(point(x, y), Options { walks: 2, max_steps: 50 })
    expect influence.hits.all((at, _) => not boundaries[at].is_insulated)
  }
}

test "the README's example of insulation gives the numbers that it shows" {
  (a, b, c, d) = (point(0.0, 0.0), point(30.0, 0.0), point(30.0, 10.0), point(0.0, 10.0))
  region = Region([
    Boundary.outline([a, d]),
    Boundary.outline([b, c]),
    Boundary.outline([a, b]).insulated(),
    Boundary.outline([d, c]).insulated(),
  ])

  estimate = estimate_at(region, [100.0, 20.0, 0.0, 0.0], point(7.5, 5.0))
  expect "{estimate.value.to_fixed(1)} ± {estimate.margin.to_fixed(1)}" == "79.9 ± 1.1"
}
