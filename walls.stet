// The geometry that a walk needs: which wall is nearest, and whether a point is enclosed.

import ./boundaries { Kind, Point }

// A boundary's segment, in the region's own coordinates.
internal data Wall { from: Point, to: Point, boundary: Size, kind: Kind }

internal data Nearest { distance: F64, boundary: Size }

internal type Walls { all: List<Wall> }

internal fn Walls.new(take all: List<Wall>) -> Walls {
  require not all.is_empty()

  Walls { all }
}

internal fn Walls.nearest(self, point: Point) -> Nearest {
  wall = @all.min_by(wall => wall.distance_to(point)) else panic("there's at least one wall")
  Nearest { distance: wall.distance_to(point), boundary: wall.boundary }
}

// Whether the point is within `slack` of the outline, or a ray from it crosses the outline an odd
// number of times.
internal fn Walls.encloses(self, point: Point, slack: F64) -> Bool {
  var is_inside = false
  for wall in @all {
    if wall.kind is :curve { continue }
    if wall.distance_to(point) <= slack { return true }
    if wall.crosses_ray_from(point) { is_inside = not is_inside }
  }

  is_inside
}

fn Wall.distance_to(self, point: Point) -> F64 {
  along = @to - @from
  offset = point - @from
  ahead = offset.dot(along)
  if ahead <= 0.0 { return offset.length() }
  if ahead >= along.length_squared() { return (point - @to).length() }
  (offset - along * (ahead / along.length_squared())).length()
}

// The ray runs toward greater x. An end that's level with it counts as below it, so a ray through a
// corner crosses once if the outline passes through there, and twice or never if it turns back.
fn Wall.crosses_ray_from(self, point: Point) -> Bool {
  if (@from.y > point.y) == (@to.y > point.y) { return false }
  fraction = (point.y - @from.y) / (@to.y - @from.y)
  point.x < @from.x + fraction * (@to.x - @from.x)
}
