// Boxes at any angle, stored four together so that a point is measured against them all at once.
//
// A slanted box hugs a run of a smooth curve far more closely than an upright one, and a single
// segment is just a box with no width.

import vectors { vec2 }
import ./boundaries { Point }

internal const lanes = 4

// `axis` is a unit vector. `half` is half the box's size along that axis and across it.
internal data Rectangle { center: Point, axis: Point, half: Point }

// Returns a small box around the points: the upright one or the one that follows their trend.
internal fn Rectangle.around(points: [Point]) -> Rectangle {
  require not points.is_empty()

  upright = Rectangle.along(vec2(1.0, 0.0), points)
  slanted = Rectangle.along(trend(points), points)
  if slanted.half.x * slanted.half.y < upright.half.x * upright.half.y { slanted } else { upright }
}

internal fn Rectangle.of_segment(from: Point, to: Point) -> Rectangle {
  along = to - from

  // Dividing by the length wouldn't give a unit vector if the length were tiny or 0.
  axis = direction_at(along.y.atan2(along.x))
  Rectangle { center: (from + to) * 0.5, axis, half: vec2(along.length() * 0.5, 0.0) }
}

fn Rectangle.along(axis: Point, points: [Point]) -> Rectangle {
  var low = vec2(F64.infinity(), F64.infinity()), high = -low
  for point in points {
    turned = vec2(axis.dot(point), axis.cross(point))
    low = low.min(turned)
    high = high.max(turned)
  }

  middle = (low + high) * 0.5
  center = axis * middle.x + vec2(-axis.y, axis.x) * middle.y
  Rectangle { center, axis, half: (high - low) * 0.5 }
}

// Returns the direction in which the points are most spread out.
fn trend(points: [Point]) -> Point {
  var mean = vec2(0.0, 0.0)
  for point in points { mean += point }
  mean = mean / F64(points.size)

  var wider = 0.0, slant = 0.0
  for point in points {
    offset = point - mean
    wider += offset.x * offset.x - offset.y * offset.y
    slant += 2.0 * offset.x * offset.y
  }

  direction_at(slant.atan2(wider) * 0.5)
}

internal fn direction_at(angle: F64) -> Point { vec2(angle.cos(), angle.sin()) }

// Returns how far the box reaches to either side of a line through its center.
internal inline fn Rectangle.half_across(self, direction: Point) -> F64 {
  direction.cross(@axis).abs() * @half.x + direction.dot(@axis).abs() * @half.y
}

// `direction` is a unit vector.
internal data Ray { from: Point, direction: Point }

internal fn Ray.at(self, distance: F64) -> Point { @from + @direction * distance }

// A range of distances along a ray. It's empty if it ends before it starts.
internal data Span { start: F64, end: F64 }

internal inline fn Span.within(self, other: Span) -> Span {
  Span {
    start: if other.start > @start { other.start } else { @start },
    end: if other.end < @end { other.end } else { @end },
  }
}

// Returns where a coordinate that changes at a steady rate is from -half to half.
internal inline fn Span.of_band(initial: F64, rate: F64, half: F64) -> Span {
  ahead = if rate < 0.0 { initial } else { -initial }
  Span { start: (ahead - half) / rate.abs(), end: (ahead + half) / rate.abs() }
}

// Returns the ray as it's seen from the box's center, with the box's axis as x.
internal inline fn Rectangle.view(self, ray: Ray) -> Ray {
  offset = ray.from - @center
  Ray {
    from: vec2(@axis.dot(offset), @axis.cross(offset)),
    direction: vec2(@axis.dot(ray.direction), @axis.cross(ray.direction)),
  }
}

// A lane that hasn't been set is infinitely far from every point.
internal type Boxes {
  center_x: [F64; lanes] = [0.0; lanes],
  center_y: [F64; lanes] = [0.0; lanes],
  axis_x: [F64; lanes] = [1.0; lanes],
  axis_y: [F64; lanes] = [0.0; lanes],
  half_along: [F64; lanes] = [0.0; lanes],
  half_across: [F64; lanes] = [-F64.infinity(); lanes],
}

internal fn Boxes.new() -> Boxes { Boxes {} }

internal fn Boxes.set(edit self, lane: Int, box: Rectangle) {
  require 0 <= lane < lanes

  (@center_x[lane], @center_y[lane]) = (box.center.x, box.center.y)
  (@axis_x[lane], @axis_y[lane]) = (box.axis.x, box.axis.y)
  (@half_along[lane], @half_across[lane]) = (box.half.x, box.half.y)
}

internal inline fn Boxes.squared_distances(self, point: Point) -> [F64; lanes] {
  var squares = [0.0; lanes]
  for k in 0..lanes {
    (x, y) = (point.x - @center_x[k], point.y - @center_y[k])
    along = (x * @axis_x[k] + y * @axis_y[k]).abs() - @half_along[k]
    across = (y * @axis_x[k] - x * @axis_y[k]).abs() - @half_across[k]
    past_end = if along > 0.0 { along } else { 0.0 }
    past_side = if across > 0.0 { across } else { 0.0 }
    squares[k] = past_end * past_end + past_side * past_side
  }

  squares
}

internal inline fn Boxes.get(self, lane: Int) -> Rectangle {
  require 0 <= lane < lanes

  Rectangle {
    center: vec2(@center_x[lane], @center_y[lane]),
    axis: vec2(@axis_x[lane], @axis_y[lane]),
    half: vec2(@half_along[lane], @half_across[lane]),
  }
}

// Returns how far a ray goes before it's in each box, once that's padded. A miss is infinite.
internal inline fn Boxes.entries(self, ray: Ray, padding: F64) -> [F64; lanes] {
  var entries = [0.0; lanes]
  for k in 0..lanes {
    box = @get(k)
    seen = box.view(ray)
    span = Span { start: 0.0, end: F64.infinity() }
      .within(Span.of_band(seen.from.x, seen.direction.x, box.half.x + padding))
      .within(Span.of_band(seen.from.y, seen.direction.y, box.half.y + padding))
    entries[k] = if span.start <= span.end { span.start } else { F64.infinity() }
  }

  entries
}
