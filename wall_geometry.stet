// The geometry of a single wall.

part of walls

internal fn Wall.distance_to(self, point: Point) -> F64 {
  along = @to - @from
  offset = point - @from
  ahead = offset.dot(along)
  if ahead <= 0.0 { return offset.length() }
  if ahead >= along.length_squared() { return (point - @to).length() }
  (offset - along * (ahead / along.length_squared())).length()
}

internal fn Wall.spot_nearest(self, point: Point) -> Point {
  along = @to - @from
  if (point - @from).dot(along) <= 0.0 { return @from }
  if (point - @to).dot(along) >= 0.0 { return @to }
  @spot_on_line(point)
}

// Returns the nearest spot on the wall's line, which may be past either of its ends.
fn Wall.spot_on_line(self, point: Point) -> Point {
  axis = (@to - @from).normalize() else return point  // It's too short to have a line.
  @from + axis * (point - @from).dot(axis)
}

// Returns the angles at which the wall crosses a circle.
internal fn Wall.angles_on_circle(self, center: Point, radius: F64) -> List<F64> {
  box = Rectangle.of_segment(@from, @to)
  offset = box.center - center
  (middle, across) = (box.axis.dot(offset), box.axis.cross(offset))
  half_chord = (radius * radius - across * across).sqrt()
  [-half_chord, half_chord]
    .filter(along => (along - middle).abs() <= box.half.x)
    .map(along => box.axis * along + vec2(-box.axis.y, box.axis.x) * across)
    .map(crossing => crossing.y.atan2(crossing.x))
}

// The ray runs toward greater x. An end that's level with it counts as below it, so a ray through a
// corner crosses once if the outline passes through there, and twice or never if it turns back.
fn Wall.crosses_ray_from(self, point: Point) -> Bool {
  if (@from.y > point.y) == (@to.y > point.y) { return false }
  fraction = (point.y - @from.y) / (@to.y - @from.y)
  point.x < @from.x + fraction * (@to.x - @from.x)
}
