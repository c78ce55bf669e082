// Adding walks to an earlier result.

import spherewalk { Boundary, Influence, Options, OtherRegion, Region, Values, point }
import ../shapes { circle, sides_of }
import ./checks { expect_about, patient }
import ./plates { bar, curve, edge, insulated_box }

// The top is the first boundary, and the other three sides are the second.
fn square(corner: F64 = 1.0) -> List<Boundary> {
  [edge([(1.0, 1.0), (0.0, 1.0)]), edge([(0.0, 1.0), (0.0, 0.0), (corner, 0.0), (1.0, 1.0)])]
}

fn from_center() -> Influence { Region(square()).walk(point(0.5, 0.5), Options { seed: 1 }) }

test "added walks narrow the errors, and leave the earlier result as it was" {
  (values, earlier) = (Values([100.0, 20.0]), from_center())
  before = values.estimate(earlier)
  more = Region(square()).walk_more(earlier, Options { walks: 30_000, seed: 2 })
  expect more.walks == 40_000 and more.abandoned == 0
  expect more.hits_on(0) >= earlier.hits_on(0) and more.hits_on(1) >= earlier.hits_on(1)

  estimate = values.estimate(more)
  expect_about(estimate, 40.0)
  expect 0.17 <= estimate.standard_error <= 0.18 and 0.52 <= estimate.margin <= 0.55
  expect_about(Values([300.0, 20.0]).estimate(more), 90.0)
  expect earlier.walks == 10_000 and values.estimate(earlier) == before
}

test "one of a list's results gets more walks from its own point" {
  region = Region(square())
  results = region.walk_all([point(0.5, 0.5), point(0.5, 0.75)], Options { seed: 1 })
  more = region.walk_more(results[1], Options { seed: 2 })
  expect more.walks == 20_000 and more.abandoned == 0
  expect_about(Values([100.0, 20.0]).estimate(more), 63.24)
}

test "abandoned walks stay abandoned, and the added ones have their own step limit" {
  (region, values) = (Region(square()), Values([100.0, 20.0]))
  earlier = region.walk(point(0.5, 0.5), Options { walks: 100, max_steps: 1 })
  expect earlier.abandoned == 100
  expect values.estimate(earlier) fails :all_abandoned

  more = region.walk_more(earlier, Options { walks: 900, seed: 1, max_steps: 1000 })
  expect more.walks == 1000 and more.abandoned == 100 and more.finished() == 900
  estimate = values.estimate(more)
  expect_about(estimate, 40.0)
  expect 9.5 <= estimate.margin <= 11.5
}

test "the added walks have their own tolerance" {
  // With this tolerance, a walk from there has arrived before it jumps.
  (region, coarse) = (Region(square()), Options { walks: 20, max_steps: 1, tolerance: 0.2 })
  earlier = region.walk(point(0.5, 0.9), coarse)
  more = region.walk_more(earlier, Options { walks: 7, max_steps: 1 })
  expect more.hits_on(0) == 20 and more.abandoned == 7
  expect region.walk_more(more, coarse).hits_on(0) == 40
}

test "walks that are added on a boundary all hit it" {
  region = Region(square())
  earlier = region.walk(point(0.5, 1.0), Options { walks: 10, seed: 1 })
  more = region.walk_more(earlier, Options { walks: 5, seed: 2 })
  expect more.hits_on(0) == 15 and more.abandoned == 0
  expect Values([100.0, 20.0]).estimate(more).value == 100.0
}

test "walks can be added again and again, among insulation" {
  (region, options) = (Region(bar()), Options { walks: 5000, max_steps: 100_000 })
  first = region.walk(point(7.5, 5.0), Options { ..options, seed: 1 })
  second = region.walk_more(first, Options { ..options, seed: 2 })
  third = region.walk_more(second, Options { ..options, walks: 1, seed: 3 })
  expect third.walks == 10_001 and third.abandoned == 0
  expect third.share(2) == 0.0 and third.share(3) == 0.0

  estimate = Values([100.0, 20.0, 0.0, 0.0]).estimate(third)
  expect_about(estimate, 80.0)
  expect estimate == Values([100.0, 20.0, -1e9, 1e9]).estimate(third)
}

test "a result from a different region is refused" {
  (top, rest) = (square()[0], square()[1])
  other = each(
    Region(bar()),
    Region(square(corner: 1.1)),
    Region([top, rest.insulated()]),
    Region([rest, top]),
    Region(square(), precision: 0.001),
  )

  _ = other.walk_more(from_center(), Options { walks: 100, seed: 2 }) catch problem {
    expect "{problem}".starts_with("the earlier result came from a different region")
    return
  }

  expect false
}

test "a region that's made again is the same region, and a new result remembers it too" {
  more = Region(square()).walk_more(from_center(), Options { walks: 100, seed: 2 })
  expect more.walks == 10_100 and more.abandoned == 0
  expect Region(square()).walk_more(more).walks == 20_100
  expect Region(square(corner: 1.1)).walk_more(more) fails OtherRegion {}
}

test "a reversed segment makes a different region, and a precision under the rounding doesn't" {
  earlier = Region(bar()).walk(point(7.5, 5.0), patient())
  var reversed = bar()
  reversed[0] = edge([(0.0, 10.0), (0.0, 0.0)])
  expect Region(reversed).walk_more(earlier, patient(100)) fails OtherRegion {}
  expect Region(bar(), 1e-15).walk_more(earlier, patient(100)).walks == 10_100
}

test "a point on an insulated curve keeps its side, whatever the step limits are" {
  // The wall parts the two ends, so all the walks from one side of it hit the same end.
  x = each(2.0, 15.0, 28.0)
  region = Region(bar() + [curve([(x, 0.0), (x, 10.0)]).insulated()])
  for max_steps in 1..60 {
    (hasty, slow) = (Options { walks: 10, max_steps }, patient(10))
    for (first, second) in [(hasty, slow), (slow, hasty)] {
      more = region.walk_more(region.walk(point(x, 5.0), first), second)
      expect more.hits.size == 1
      expect region.walk_more(more, first).hits.size == 1
    }
  }
}

test "added walks aren't held to a side that's shut off, if the earlier ones were all abandoned" {
  region = Region(bar() + [insulated_box()], 0.02)
  earlier = region.walk(point(10.01, 5.0), Options { walks: 10, max_steps: 1 })
  expect earlier.abandoned == 10

  more = region.walk_more(earlier, Options { walks: 10, max_steps: 5000 })
  expect more.finished() == 10

  // One jump is too few for a trial walk to tell the sides apart, but the side is settled by now.
  hasty = Options { walks: 200, max_steps: 1, tolerance: 0.3 }
  expect region.walk_more(more, hasty).finished() > 10
}

test "the same addition gives the same answer, and another seed has other luck" {
  (region, earlier) = (Region(square()), from_center())
  more = region.walk_more(earlier, Options { seed: 2 })
  expect more == region.walk_more(earlier, Options { seed: 2 })
  expect more.hits != region.walk_more(earlier, Options { seed: 3 }).hits
}

test "if walks are added until the margin is narrow, the misses are as large as the errors say" {
  (region, values) = (Region(square()), Values([100.0, 20.0]))
  var squares = 0.0, outside_margin = 0
  for seed in 0..200 {
    options = Options { walks: 20, tolerance: 1e-4, seed }
    var influence = region.walk(point(0.5, 0.5), options)
    while values.estimate(influence).margin > 10.0 {
      influence = region.walk_more(influence, options)
    }

    estimate = values.estimate(influence)
    miss = estimate.value - 40.0
    squares += (miss / estimate.standard_error).powi(2)
    if miss.abs() > estimate.margin { outside_margin += 1 }
  }

  expect 0.7 < squares / 200.0 < 1.4
  expect outside_margin <= 10
}

test "walks can be added one at a time, among many boundaries" {
  count = 50_000
  var sides = sides_of(circle(1.0, count))
  sides[0].is_insulated = each(false, true)
  (region, one) = (Region(sides), Options { walks: 1, tolerance: 0.01 })
  var influence = region.walk(point(0.5, 0.0), one)
  for _ in 1..20_000 { influence = region.walk_more(influence, one) }
  expect influence.finished() == 20_000 and influence.hits.size > 10_000
}

test "the README's example of adding walks gives the numbers that it shows" {
  plate = Region(square())
  rough = plate.walk(point(0.5, 0.5))
  finer = plate.walk_more(rough, Options { walks: 30_000 })
  (influence, shown) = each((rough, "10000: 40.0 ± 1.1"), (finer, "40000: 39.9 ± 0.5"))
  estimate = Values([100.0, 20.0]).estimate(influence)
  expect "{influence.walks}: {estimate.value.to_fixed(1)} ± {estimate.margin.to_fixed(1)}" == shown
}
