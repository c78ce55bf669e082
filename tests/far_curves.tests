// A curve may run outside the region, but mustn't spoil what's inside. So one that goes further
// than 1,000 of the outline's longer sides is refused.

import spherewalk { Boundary, Options, Point, Region, Segment, Values, point }
import ./checks { expect_about, region_problem }
import ./plates { rectangle }

fn square() -> Boundary { rectangle(point(0.0, 0.0), point(1.0, 1.0)) }

fn wire_to(end: Point) -> Boundary { Boundary.curve([point(0.75, 0.5), end]) }

fn too_far(boundary: Int) -> Text {
  "boundary {boundary} runs over 1000 times the outline's longer side outside it"
}

fn expect_true_value(wire: Boundary) {
  estimate = Values([0.0, 100.0]).estimate(Region([square(), wire]).walk(point(0.5, 0.5)))
  expect_about(estimate, 23.8)
}

test "a curve that ends on the limit gives the true value" {
  expect_true_value(wire_to(point(1001.0, 0.5)))
}

test "a curve that runs past the limit is refused" {
  end = each(point(1e9, 0.5), point(1e15, 0.5), point(1002.0, 0.5), point(0.75, -1001.0))
  expect region_problem([square(), wire_to(end)]) == too_far(1)
}

test "a curve's segment with no length is ignored, though it's past the limit" {
  dot = Segment { from: point(1e15, 0.0), to: point(1e15, 0.0) }
  expect_true_value(Boundary { segments: wire_to(point(1.0, 0.5)).segments + [dot], kind: :curve })
}

test "a curve's part outside is refused, or leaves the inside as it was" (x: F64, y: F64) {
  wire = Boundary.curve([point(0.75, 0.5), point(2.0, 0.5), point(2.0 + x.abs(), y)])
  region = Region([square(), wire]) catch _ {
    expect not (x.abs() <= 999.0 and -1000.0 <= y <= 1001.0)
    return
  }

  expect not region.contains(point(5.0, 5.0)) and not region.contains(point(0.5, -1e-10))

  // With the same start and seed, a lone walk takes the same path in both regions.
  clipped = Region([square(), wire_to(point(1.0, 0.5))])
  for seed in 0..100 {
    (start, options) = (point(0.5, 0.5), Options { walks: 1, seed })
    (whole, cut) = (region.walk(start, options), clipped.walk(start, options))
    expect whole.boundary_count == cut.boundary_count and whole.walks == cut.walks
    expect whole.hits == cut.hits and whole.abandoned == cut.abandoned
  }
}

// The outline is two plates, and the box around them runs from (-2, 1) to (6, 4). So the limit is
// 8,000 beyond that.
table Place | x: F64  | y: F64 {
  inside    | 0.0     | 2.0
  low       | -8002.0 | -7999.0
  high      | 8006.0  | 8004.0
  too_low   | -8003.0 | -8000.0
  too_high  | 8007.0  | 8005.0
}

// A stray curve runs between the plate and a spot, whose x and y are chosen apart.
data Stray { x: Place, y: Place, is_reversed: Bool }

test "the first curve that passes the limit is named, on any side and at any scale" (
  strays: List<Stray>,
  plates_at: u8,
) {
  // These are powers of two, so every coordinate is exact.
  unit = each(1.0, 5e-324, (2.0).powi(1011))
  is_upright = each(false, true)
  strays_before = Int(plates_at) % (strays.size + 1)
  var boundaries = strays.map(stray => {
    ends = [point(0.0, 3.0), point(stray.x.x, stray.y.y)].map(end => placed(end, unit, is_upright))
    Boundary.curve(if stray.is_reversed { ends.reversed() } else { ends })
  })

  for (low, high) in [(point(-2.0, 1.0), point(1.0, 4.0)), (point(5.0, 2.0), point(6.0, 3.0))] {
    plate = rectangle(placed(low, unit, is_upright), placed(high, unit, is_upright))
    boundaries.insert(strays_before, plate)
  }

  first =
    strays.find_where(stray => stray.x is :too_low | :too_high or stray.y is :too_low | :too_high)
  expect region_problem(boundaries)
    == (first.map(at => too_far(if at < strays_before { at } else { at + 2 })) else "none")
}

fn placed(spot: Point, unit: F64, is_upright: Bool) -> Point {
  (if is_upright { point(spot.y, spot.x) } else { spot }) * unit
}

test "the limit holds where the distance to it is too large for an F64" {
  // The limit is 2.5e308 from this plate's right side, at 1e308.
  plate = rectangle(point(-1.5025e308, 0.0), point(-1.5e308, 1e305))
  (x, problem) = each((0.99e308, "none"), (1.01e308, too_far(1)))
  expect region_problem([plate, wire_to(point(x, 0.0))]) == problem

  widest = rectangle(point(-1e308, 0.0), point(1e308, 1e308))
  expect region_problem([widest, wire_to(point(F64.max_value(), -F64.max_value()))]) == "none"
}

test "a far curve is named after the plain faults, and before a bad precision or a loose end" {
  far = wire_to(point(1e9, 0.5))
  expect region_problem([square(), far, wire_to(point(F64.nan(), 0.5))])
    == "boundary 2 has a coordinate that isn't finite"
  expect region_problem([square(), far, Boundary.curve([])]) == "boundary 2 has no length"
  expect region_problem([far]) == "no boundary is part of an outline, so nothing is enclosed"
  expect region_problem([square(), far], -1.0) == too_far(1)
  expect region_problem([Boundary.outline([point(0.0, 0.0), point(1.0, 1.0)]), far]) == too_far(1)
}
