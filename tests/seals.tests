// Insulation that's within the rounding or the precision of another boundary touches it.

import math { pi }
import spherewalk { Boundary, Region, point }
import ./checks { estimate_at, expect_about, only_hit, patient }
import ./placings { PlatePlacing }
import ./plates { bar, chopped, curve, edge, polygon }

fn baffle(gap: F64) -> Boundary { curve([(15.0, gap), (15.0, 10.0 - gap)]).insulated() }

test "a baffle that's just short of the sides leaks, unless it's within the precision" {
  (boundaries, spot) = (bar() + [baffle(0.015)], point(7.5, 5.0))
  expect_about(estimate_at(Region(boundaries), [100.0, 20.0], spot), 90.64)
  expect estimate_at(Region(boundaries, 0.02), [100.0, 20.0], spot).value == 100.0
}

test "a gap within the slack is sealed, and one that's over three times as wide carries heat" {
  // The last two are within the rounding, at the origin and with the box widened by a far curve.
  (precision, slack, far) =
    each((0.3, 0.3, 20.0), (1e-6, 1e-6, 20.0), (0.0, 2.9e-13, 20.0), (0.0, 2.9e-11, 3000.0))
  (others, spot) = (bar() + [curve([(0.0, far), (1.0, far)])], point(14.0, 1.0))
  expect only_hit(Region(others + [baffle(slack)], precision), spot, walks: 500) == 0
  expect Region(others + [baffle(3.2 * slack)], precision).walk(spot, patient(500)).hits_on(1) > 10
}

test "a gap that's finer than the tolerance carries as much heat as it should" {
  // Narrowing both gaps tenfold adds 2 ln(10) / pi to the resistance, where the bare bar has 3.
  gap = each(1.5e-6, 1.5e-11)
  resistance = 80.0 * 0.75 / (100.0 - 90.64) + 2.0 / pi * (0.015 / gap).ln()
  estimate = estimate_at(Region(bar() + [baffle(gap)]), [100.0, 20.0], point(7.5, 5.0), walks: 4000)
  expect_about(estimate, 100.0 - 80.0 * 0.75 / resistance)
}

type Barrier = straight | slanted | in_two | crossed | corner_on_side | diamond | round_hole

// Each of these reaches right across the bar, between x = 10 and x = 20.
fn Barrier.boundaries(self) -> List<Boundary> {
  match self {
    :straight => [baffle(0.0)]
    :slanted => [curve([(10.3, 0.0), (19.1, 10.0)])]
    :in_two => [curve([(13.0, 0.0), (13.0, 4.1)]), curve([(11.0, 2.1), (18.9, 10.0)])]
    :crossed => [curve([(12.0, 0.0), (17.0, 7.0)]), curve([(18.0, 3.0), (11.0, 10.0)])]
    :corner_on_side => [curve([(11.0, 4.0), (14.0, 0.0), (16.0, 10.0), (19.0, 6.0)])]
    :diamond => [edge([(15.0, 0.0), (19.0, 5.0), (15.0, 10.0), (11.0, 5.0), (15.0, 0.0)])]
    :round_hole => [polygon(point(15.0, 5.0), 5.0, 40)]
  }
}

test "no walk gets past a barrier, however it's turned, moved, typed and cut" (
  placing: PlatePlacing,
) {
  parts = each(1, 7)
  barrier = each(Barrier.all).boundaries().map(boundary => boundary.insulated())
  region = placing.region((bar() + barrier).map(boundary => chopped(boundary, parts)))
  expect only_hit(region, placing.place(point(9.9, 1.0)), walks: 8) == 0
  expect only_hit(region, placing.place(point(20.1, 9.0)), walks: 8) == 1
}

test "a barrier seals though its segments are far shorter than the precision" {
  boundaries = bar() + [polygon(point(15.0, 5.0), 4.985, 20_000).insulated()]
  expect only_hit(Region(boundaries, 0.02), point(11.0, 1.0), walks: 300) == 0
  expect Region(boundaries, 0.004).walk(point(11.0, 1.0), patient(300)).hits_on(1) > 0
}

test "a fixed curve that ends on a baffle isn't hit from the other side" (placing: PlatePlacing) {
  wire = chopped(curve([(15.0, 5.0), each((15.5, 5.0), (15.4, 5.4))]), each(1, 50))
  wall = chopped(baffle(0.0), each(1, 2))
  region = placing.region(bar() + each([wire, wall], [wall, wire]))
  expect only_hit(region, placing.place(point(14.9, 5.0)), walks: 20) == 0
}

test "a fixed curve that ends on an insulated edge from outside isn't hit" (placing: PlatePlacing) {
  region = placing.region(bar() + [baffle(0.0), curve([(7.0, 0.0), (each(7.0, 12.0), -1.0)])])
  expect only_hit(region, placing.place(point(7.0, 0.1)), walks: 20) == 0
}

test "a baffle keeps apart two fixed boundaries that meet at its foot" (placing: PlatePlacing) {
  left = edge([(15.0, 0.0), (0.0, 0.0), (0.0, 10.0), (15.0, 10.0)])
  right = edge([(15.0, 0.0), (30.0, 0.0), (30.0, 10.0), (15.0, 10.0)])
  wall = baffle(each(0.0, 0.25) * placing.site.precision)
  (boundaries, first) = each(([wall, left, right], 1), ([left, right, wall], 0))
  region = placing.region(boundaries)
  expect only_hit(region, placing.place(point(14.95, 0.06)), walks: 100) == first
  expect only_hit(region, placing.place(point(15.05, 0.06)), walks: 100) == first + 1
}
