// Uses the package as another program would, on fields whose true values are known.

import spherewalk { Boundary, Influence, Options, Region, Values, point }
import ../shapes { full_turn, steps_of }

// A unit square, whose top side is the second boundary. By symmetry, its share at the center is
// 1/4.
fn plate() -> Region {
  (a, b, c, d) = (point(0.0, 1.0), point(0.0, 0.0), point(1.0, 0.0), point(1.0, 1.0))
  Region([Boundary.outline([a, b, c, d]), Boundary.outline([d, a])])
}

test "over many seeds, the misses are as large as the errors say" {
  (region, values) = (plate(), Values([0.0, 100.0]))
  var squares = 0.0, outside_margin = 0
  for seed in 0..200 {
    estimate = values.estimate(region.walk(point(0.5, 0.5), Options { walks: 200, seed }))
    miss = estimate.value - 25.0
    squares += (miss / estimate.standard_error).powi(2)
    if miss.abs() > estimate.margin { outside_margin += 1 }
  }

  expect 0.7 < squares / 200.0 < 1.4
  expect outside_margin <= 10
}

test "the margin covers the bias from a step limit that's far too low" {
  (region, values) = (plate(), Values([0.0, 100.0]))
  spot = point(0.5, 0.9)
  truth = 80.17  // This is from the square's Fourier series.
  estimate = values.estimate(region.walk(spot, Options { max_steps: 6 }))
  expect estimate.abandoned > 5000
  expect 4.0 * estimate.standard_error < (estimate.value - truth).abs() < estimate.margin
}

test "one set of walks gives any field, in a shape with a notch" {
  // An L, cut into short boundaries. Each takes the field's value at its middle.
  corners =
    [(0, 0), (2, 0), (2, 1), (1, 1), (1, 2), (0, 2), (0, 0)].map(((x, y)) => point(F64(x), F64(y)))
  var points = copy corners[..1]
  for i in 1..corners.size {
    for k in 1..=32 { points.push(corners[i - 1].mix(corners[i], F64(k) / 32.0)) }
  }

  region = Region(steps_of(points))
  middles = List.filled_by(points.size - 1, i => points[i].mix(points[i + 1], 0.5))
  spot = point(0.8, 1.2)
  influence = region.walk(spot, Options { walks: 4000 })
  for field in 0..3 {
    estimate = Values(middles.map(p => harmonic(field, p.x, p.y))).estimate(influence)
    expect (estimate.value - harmonic(field, spot.x, spot.y)).abs() < 4.0 * estimate.standard_error
    expect estimate.standard_error < 0.03
  }
}

// Each of these obeys Laplace's equation.
fn harmonic(field: Int, x: F64, y: F64) -> F64 {
  match field {
    0 => x - 2.0 * y
    1 => x * x - y * y
    else => x.exp() * y.sin()
  }
}

test "the README's example gives the numbers that it shows" {
  (a, b, c, d) = (point(0.0, 1.0), point(0.0, 0.0), point(1.0, 0.0), point(1.0, 1.0))
  region = Region([Boundary.outline([d, a]), Boundary.outline([a, b, c, d])])
  influence = region.walk(point(0.5, 0.5), Options { walks: 100_000 })
  expect influence.share(0).to_fixed(2) == "0.25" and influence.abandoned == 0

  (top, shown) = each((100.0, "40.0 ± 0.3"), (300.0, "89.9 ± 1.2"))
  estimate = Values([top, 20.0]).estimate(influence)
  expect "{estimate.value.to_fixed(1)} ± {estimate.margin.to_fixed(1)}" == shown
}

test "trying new values gives just what walking again with them does" (tries: [[i16; 2]; 3]) {
  (spot, options) = (point(0.3, 0.6), Options { walks: 40, max_steps: 35 })
  kept = plate().walk(spot, options)
  for numbers in tries {
    values = Values(numbers.map(number => F64(number)))
    estimate = values.estimate(kept)
    expect estimate == values.estimate(plate().walk(spot, options))

    // The shares alone give the same value.
    by_shares = kept.share(0) * values.items[0] + kept.share(1) * values.items[1]
    expect (estimate.value - by_shares).abs() <= 1e-10
  }
}

test "a field is found inside a hundred thousand boundaries, and none of them is lost" {
  count = 100_000
  corners = full_turn(count, angle => 1.0 + 0.3 * (7.0 * angle).cos())
  region = Region(steps_of(corners))
  middles = List.filled_by(count, i => corners[i].mix(corners[i + 1], 0.5))
  for i, influence in region.walk_all(middles, Options { walks: 1 }) {
    expect influence.hits_on(i) == 1
  }

  // A corner belongs to the later of its two sides.
  for i, influence in region.walk_all(corners[1..count], Options { walks: 1 }) {
    expect influence.hits_on(i + 1) == 1
  }

  values = Values(middles.map(p => harmonic(2, p.x, p.y)))
  estimate = values.estimate(region.walk(point(0.2, 0.4), Options { walks: 2000 }))
  expect estimate.abandoned == 0 and estimate.standard_error < 0.02
  expect (estimate.value - harmonic(2, 0.2, 0.4)).abs() < 4.0 * estimate.standard_error
}

// Each side of this circle is a boundary, and has the same share at the center.
fn walk_from_center(sides: Int) -> Influence {
  region = Region(steps_of(full_turn(sides, _ => 1.0)))
  region.walk(point(0.0, 0.0), Options { tolerance: 1e-4 })
}

test "the margin holds for values that are large and close together" {
  // These are clock readings in seconds, and every other one is a millisecond late.
  values = Values(List.filled_by(10_000, i => 1.8e9 + 0.001 * F64(i % 2)))
  estimate = values.estimate(walk_from_center(10_000))
  expect (estimate.value - (1.8e9 + 0.0005)).abs() <= estimate.margin < 0.00002
}

test "points along a level edge of many boundaries don't each search the whole edge" {
  // A test has a limited number of steps, which searching the whole edge would use up.
  count = 50_000
  edge = List.filled_by(count + 1, i => point(F64(i), 0.0))
  rest = Boundary.outline([edge[count], point(0.0, 1000.0), edge[0]])
  region = Region(steps_of(edge) + [rest])
  middles = List.filled_by(count, i => point(F64(i) + 0.5, 0.0))
  for i, influence in region.walk_all(middles, Options { walks: 1 }) {
    expect influence.hits_on(i) == 1
  }
}
