// An upright box in the user's coordinates, whose sides may be too long for one F64.

import vectors { vec2 }
import ./boundaries { Point }

internal data Bounds { low: Point, high: Point }

internal fn Bounds.empty() -> Bounds {
  furthest = vec2(F64.max_value(), F64.max_value())
  Bounds { low: furthest, high: -furthest }
}

internal fn Bounds.take_in(edit self, point: Point) {
  (@low, @high) = (@low.min(point), @high.max(point))
}

// Returns how many equal parts the longer side has to be cut into, for one to fit in an F64.
internal fn Bounds.parts(self) -> F64 {
  if @longer_side(1.0).is_finite() { 1.0 } else { 2.0 }
}

// Returns the length of one of the longer side's equal parts.
internal fn Bounds.longer_side(self, parts: F64) -> F64 {
  sides = @high / parts - @low / parts
  max(sides.x, sides.y)
}
