// Finds the walls along a ray, and the first that stops it.

part of walls

// A ray stops this far short of a wall. That's several times what rounding can move either of them,
// so nothing slips through a wall or a joint, and two skins are still thinner than any slack.
internal const skin = 2e-15

// Where a ray stopped. `normal` is a unit vector that points away from the wall.
internal data Stop { distance: F64, wall: Wall, normal: Point }

// Returns where a ray first meets a wall's skin, if it does within `length`.
internal fn Walls.first_stop(self, ray: Ray, length: F64) -> Stop? {
  var first: Stop? = none, limit = length
  @tree.trace(ray, length, skin, (wall, box) => {
    if stop_at(wall, box, ray) is some(stop) and stop.distance <= limit {
      (first, limit) = (stop, stop.distance)
    }

    limit
  })

  first
}

// Returns where the way from one spot to another first meets a wall's skin, if it does.
internal fn Walls.stop_between(self, from: Point, to: Point) -> Stop? {
  @first_stop(Ray { from, direction: try (to - from).normalize() }, (to - from).length())
}

inline fn stop_at(wall: Wall, box: Rectangle, ray: Ray) -> Stop? {
  seen = box.view(ray)
  half = box.half + vec2(skin, skin)
  outside = seen.from.abs() - half

  // Rounding may leave a ray's start just inside the skin. From there it may only head out.
  if outside.x <= 0.0 and outside.y <= 0.0 {
    normal = face_of(box, seen.from, outside.x > outside.y)
    return if normal.dot(ray.direction) < 0.0 { Stop { distance: 0.0, wall, normal } } else { none }
  }

  along = Span.of_band(seen.from.x, seen.direction.x, half.x)
  across = Span.of_band(seen.from.y, seen.direction.y, half.y)
  span = along.within(across)
  if not (0.0 <= span.start <= span.end) { return none }
  Stop { distance: span.start, wall, normal: face_of(box, seen.from, along.start > across.start) }
}

// Returns the normal of a box's end or side, whichever of the two faces a point in its view.
inline fn face_of(box: Rectangle, seen: Point, is_end: Bool) -> Point {
  if is_end {
    box.axis * (1.0).copysign(seen.x)
  } else {
    vec2(-box.axis.y, box.axis.x) * (1.0).copysign(seen.y)
  }
}
