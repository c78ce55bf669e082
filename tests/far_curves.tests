// A curve may run outside the region, but mustn't spoil what's inside. So one that goes further
// than 1,000 of the outline's longer sides is refused.

import spherewalk { Boundary, Point, Region, Segment, Values, point }

fn rectangle(low: Point, high: Point) -> Boundary {
  Boundary.outline([low, point(high.x, low.y), high, point(low.x, high.y), low])
}

fn square() -> Boundary { rectangle(point(0.0, 0.0), point(1.0, 1.0)) }

fn wire_to(end: Point) -> Boundary { Boundary.curve([point(0.75, 0.5), end]) }

fn problem_with(boundaries: [Boundary], precision: F64 = 0.0) -> Text {
  _ = Region(boundaries, precision) catch problem { return "{problem}" }
  "none"
}

fn too_far(boundary: Int) -> Text {
  "boundary {boundary} runs outside the outline's box by more than 1000 times its longer side"
}

fn expect_true_value(wire: Boundary) {
  estimate = Values([0.0, 100.0]).estimate(Region([square(), wire]).walk(point(0.5, 0.5)))
  expect (estimate.value - 23.8).abs() <= estimate.margin
}

test "a curve that ends on the limit gives the true value" {
  expect_true_value(wire_to(point(1001.0, 0.5)))
}

test "a curve that runs past the limit is refused" {
  end = each(point(1e9, 0.5), point(1e15, 0.5), point(1002.0, 0.5), point(0.75, -1001.0))
  expect problem_with([square(), wire_to(end)]) == too_far(1)
}

test "a curve's segment with no length is ignored, though it's past the limit" {
  dot = Segment { from: point(1e15, 0.0), to: point(1e15, 0.0) }
  expect_true_value(Boundary { segments: wire_to(point(1.0, 0.5)).segments + [dot], kind: :curve })
}
