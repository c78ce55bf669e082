// The latest boundary owns a shared stretch, whether it's fixed or insulated.

import spherewalk { Boundary, Options, Region, Values, point }
import ../shapes { direction }
import ./checks { estimate_at, expect_about, only_hit, patient }
import ./placings { Placing, PlatePlacing }
import ./plates { bar, chopped, curve, edge, heater, polygon, rim }

fn top() -> Boundary { curve([(0.0, 10.0), (30.0, 10.0)]) }

test "a heater along an insulated edge works only if it's listed after the edge" {
  (spot, truth) = each((point(22.5, 5.0), 50.6), (point(10.0, 0.0), 30.7))
  expect_about(
    estimate_at(Region([rim().insulated(), top(), heater(20.0, 25.0)]), [0.0, 20.0, 100.0], spot),
    truth,
  )
  expect estimate_at(
    Region([heater(20.0, 25.0), rim().insulated(), top()]),
    [100.0, 0.0, 20.0],
    spot,
  ).value == 20.0
}

test "a turned and typed heater works along an insulated edge, given a precision" {
  region = Region(
    [
      edge([(0.0, 0.0), (27.19, 12.68), (22.96, 21.74), (-4.23, 9.06), (0.0, 0.0)]).insulated(),
      curve([(22.96, 21.74), (-4.23, 9.06)]),
      curve([(18.13, 8.45), (22.66, 10.57)]),
    ],
    0.02,
  )

  estimate = estimate_at(region, [0.0, 20.0, 100.0], point(18.28, 14.04))
  expect (estimate.value - 50.6).abs() <= estimate.margin + 0.5
}

test "a heater under two precisions long on an insulated edge is only hit from a point on it" {
  region = Region(bar() + [heater(15.0, 15.03)], 0.02)
  influence = region.walk(point(15.0, 1.0), patient())
  expect_about(Values([100.0, 20.0, 0.0, 0.0, 500.0]).estimate(influence), 60.0)
  expect influence.hits_on(4) == 0
  expect only_hit(region, point(15.015, 0.0), walks: 10_000) == 4
}

test "insulated curves cover a fixed edge only if they're listed after it" {
  sides = [curve([(0.0, 0.0), (30.0, 0.0)]).insulated(), top().insulated()]
  (hot, spot) = (curve([(0.0, 0.0), (0.0, 10.0)]), point(7.5, 5.0))
  covered = Region([rim(), sides[0], sides[1], hot])
  expect_about(estimate_at(covered, [20.0, 0.0, 0.0, 100.0], spot), 80.0)
  expect_about(estimate_at(covered, [20.0, 0.0, 0.0, 100.0], point(7.5, 0.0), walks: 2000), 80.0)

  bare = Region([sides[0], sides[1], rim(), hot])
  expect_about(estimate_at(bare, [0.0, 0.0, 20.0, 100.0], spot), 29.6)
}

test "every walk is abandoned if all that's fixed is covered" {
  region = Region([heater(20.0, 25.0), rim().insulated()])
  expect region.walk(point(22.0, each(0.0, 5.0)), patient()).abandoned == 10_000
}

test "a heater along a baffle heats both sides" (placing: PlatePlacing) {
  wall = curve([(15.0, 0.0), (15.0, 10.0)]).insulated()
  region = placing.region(bar() + [wall, curve([(15.0, 2.0), (15.0, 8.0)])])
  influence = region.walk(placing.place(point(each(14.5, 15.5), 5.0)), patient(50))
  expect influence.hits_on(5) > 30 and influence.abandoned == 0
}

test "a heater that ends at a baffle's foot heats only its own side" (placing: PlatePlacing) {
  wall = curve([(15.0, 0.0), (15.0, 0.5)]).insulated()
  rest = curve([(15.0, 0.5), (15.0, 10.0)]).insulated()
  region =
    placing.region(bar() + [chopped(wall, each(1, 50)), rest, curve([(15.0, 0.0), (20.0, 0.0)])])
  expect only_hit(region, placing.place(point(14.9, 0.1)), walks: 20) == 0
}

// A strip runs between two whole numbers along the bar's bottom edge.
type Mark = Int where 0 <= it <= 10
data Strip { from: Mark, to: Mark, is_insulated: Bool }

test "the latest strip has each stretch, however they're turned, moved, typed and cut" (
  drawn: [Strip; 4],
  placing: PlatePlacing,
  is_chopped: Bool,
) {
  // The edge itself is listed among the strips, and the rest of the outline comes first.
  strips = [drawn[0], Strip { ..drawn[1], from: 0, to: 10 }, drawn[2], drawn[3]].filter(
    strip => strip.from != strip.to
  )
  edge_at = Int(drawn[0].from != drawn[0].to)
  var boundaries: List<Boundary> = [edge([(0.0, 0.0), (0.0, 3.0), (10.0, 3.0), (10.0, 0.0)])]
  for at, strip in strips {
    ends = [(F64(strip.from), 0.0), (F64(strip.to), 0.0)]
    whole = Boundary {
      ..if at == edge_at { edge(ends) } else { curve(ends) },
      is_insulated: strip.is_insulated,
    }

    boundaries.push(chopped(whole, if is_chopped { 3 + 20 * at } else { 1 }))
  }

  // A walk that got out would reach this fence.
  boundaries.push(curve([(-1.0, -1.0), (11.0, -1.0), (11.0, 4.0), (-1.0, 4.0), (-1.0, -1.0)]))
  region = placing.region(boundaries)

  // This is the fixed boundary that owns each unit of the edge, if a fixed one does.
  owners: List<Int?> = List.filled_by(10, x => {
    latest = strips.find_last_where(
      strip => min(strip.from, strip.to) <= x < max(strip.from, strip.to)
    ) else panic("the edge is there")
    if strips[latest].is_insulated { none } else { latest + 1 }
  })

  for x, owner in owners {
    on_edge = region.walk(placing.place(point(F64(x) + 0.5, 0.0)), patient(10))
    expect on_edge.abandoned == 0 and on_edge.hits_on(boundaries.size - 1) == 0

    // This spot is within the tolerance of the edge, so all its walks arrive just if that's fixed.
    hasty = Options { walks: 30, max_steps: 1, tolerance: 0.005 }
    beside = region.walk(placing.place(point(F64(x) + 0.5, 0.04)), hasty)
    if owner is some(fixed) {
      expect on_edge.hits_on(fixed) == 10 and beside.hits_on(fixed) == 30
    } else {
      expect beside.abandoned > 15
      expect region.walk(placing.place(point(F64(x) + 0.5, 0.0)), hasty).abandoned > 15
    }

    // Where a fixed stretch meets an insulated one, the point gets the fixed value.
    if x > 0 and (owner is none) != (owners[x - 1] is none) {
      expect only_hit(region, placing.place(point(F64(x), 0.0))) == (owner else owners[x - 1])
    }
  }
}

test "an arc that's drawn twice with different corners belongs to the later one" {
  // The sides of the coarsest are almost a precision from the circle.
  (first, second) = each((28, 29), (29, 28), (28, 3000), (3000, 28), (3000, 2999))
  center = point(15.0, 5.0)
  insulated = polygon(center, 3.0, first).insulated()
  fixed = Boundary { ..polygon(center, 3.0, second), kind: :curve }
  spots = List.filled_by(200, i => center + direction(F64(i)) * 3.1)
  options = Options { walks: 1, max_steps: 1, tolerance: 0.005 }

  heated = Region(bar() + [insulated, fixed], 0.02).walk_all(spots, options)
  expect heated.all(influence => influence.hits_on(5) == 1)

  covered = Region(bar() + [fixed, insulated], 0.02).walk_all(spots, options)
  expect covered.all(influence => influence.abandoned == 1)
}

test "boundaries that part slowly lie along each other for as far as they're within the precision" {
  // The curve is within 0.02 of the edge up to x = 6, and the spot is within the tolerance of it.
  // So all its walks arrive if that's fixed, and otherwise only the few that jump to a fixed
  // stretch.
  slanted = curve([(0.0, 0.0), (30.0, -0.1)])
  (spot, hasty) = (point(4.0, 0.1), Options { walks: 30, max_steps: 1, tolerance: 0.005 })
  expect Region([slanted.insulated(), rim()], 0.02).walk(spot, hasty).hits_on(1) == 30
  expect Region([rim().insulated(), slanted], 0.02).walk(spot, hasty).hits_on(1) == 30
  expect Region([rim(), slanted.insulated()], 0.02).walk(spot, hasty).abandoned > 20
  expect Region([rim().insulated(), slanted], 0.02).walk(point(8.0, 0.1), hasty).abandoned > 20
}

test "a fixed curve that meets a baffle at the slightest angle still only shares a point" {
  wall = curve([(15.0, 0.0), (15.0, 10.0)]).insulated()
  wire = curve([(15.0, 5.0), (15.0 + each(0.1, 1e-4, 1e-8), 9.0)])
  expect only_hit(Region(bar() + [wall, wire]), point(14.9, 5.0), walks: 300) == 0
}

test "a thousand fixed and insulated curves may lie along each other" {
  // A test has a limited number of steps, which sealing each end to each curve would use up.
  placing = Placing { site: each(:origin, :typed), degrees: 40 }
  strips = List.filled_by(1000, i => {
    ends = [(1.0 + F64(i) / 250.0, 0.0), (20.0 + F64(i * 7 % 1000) / 250.0, 0.0)]
    Boundary { ..curve(ends), is_insulated: i % 2 == 0 }
  })

  expect only_hit(placing.region(bar() + strips), placing.place(point(10.0, 0.0))) == 1003
}

test "a fixed boundary that's all covered doesn't get the corner where it ends" (
  placing: PlatePlacing,
) {
  under = edge([(0.0, 0.0), (30.0, 0.0)])
  over = curve([(0.0, 0.0), (30.0, 0.0)]).insulated()
  region = placing.region([bar()[0], bar()[1], under, bar()[3], over])
  expect only_hit(region, placing.place(point(0.0, 0.0))) == 0
}
