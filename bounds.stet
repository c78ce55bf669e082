// An upright box in the user's coordinates, whose sides may be too long for one F64.

import vectors { vec2 }
import ./boundaries { Point }

internal data Bounds { low: Point, high: Point }

internal fn Bounds.empty() -> Bounds {
  furthest = vec2(F64.max_value(), F64.max_value())
  Bounds { low: furthest, high: -furthest }
}

internal fn Bounds.take_in(edit self, point: Point) {
  (@low, @high) = (@low.min(point), @high.max(point))
}

// Returns how many equal parts the longer side has to be cut into, for one to fit in an F64.
internal fn Bounds.parts(self) -> F64 {
  if @longer_side(1.0).is_finite() { 1.0 } else { 2.0 }
}

// Returns the length of one of the longer side's equal parts.
internal fn Bounds.longer_side(self, parts: F64) -> F64 {
  sides = @high / parts - @low / parts
  max(sides.x, sides.y)
}

// Moves every side out by a multiple of the longer side. One that goes past every F64 is infinite.
internal fn Bounds.widened(self, times: F64) -> Bounds {
  // A move may be too large for an F64 though the side ends up in range. Then it's made in halves.
  parts = if (@longer_side(1.0) * times).is_finite() { 1.0 } else { 2.0 }
  distance = @longer_side(parts) * times
  move = vec2(distance, distance)
  Bounds { low: (@low / parts - move) * parts, high: (@high / parts + move) * parts }
}

internal fn Bounds.has(self, point: Point) -> Bool {
  @low.x <= point.x <= @high.x and @low.y <= point.y <= @high.y
}
