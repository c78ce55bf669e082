import random
import ./shapes { at, circle }
import ./walls { Wall, skin }

// No plate has a finer slack.
fn finest() -> Slack { Slack.of_rounding(5e-15) }

fn walls_through(path: [Point]) -> List<Wall> {
  List.filled_by(path.size - 1, i => Wall {
    from: path[i],
    to: path[i + 1],
    boundary: 0,
    kind: :curve,
  })
}

fn distance_among(walls: [Wall], point: Point) -> F64 {
  Corners.of(Walls(copy walls), finest())?.distance(point, 9.0) else 9.0
}

fn sine(a: Point, b: Point) -> F64 { a.cross(b) / a.length() / b.length() }

// A corner counts if it's an end of the path, or both of its neighbors are on one side of the view.
// A neighbor that's within `doubt` radians of the view may be on either side.
fn plain_distance(path: [Point], point: Point, doubt: F64) -> F64 {
  var least = min((path[0] - point).length(), (path[path.size - 1] - point).length())
  for i in 1..path.size - 1 {
    view = path[i] - point
    (a, b) = (sine(view, path[i - 1] - path[i]), sine(view, path[i + 1] - path[i]))
    if a * b >= 0.0 or min(a.abs(), b.abs()) <= doubt { least = min(least, view.length()) }
  }

  least
}

test "the nearest corner is the one that a look at them all finds, on smooth and rough paths" {
  (count, roughness) = (each(3, 6, 30, 700), each(0.0, 0.001, 0.9))
  var rng = random.new(count)
  path = circle(0.5, count).map(corner => corner * (1.0 - roughness * rng.float()))
  walls = walls_through(path)
  corners = Corners.of(Walls(walls), finest()) else panic("a path has ends")
  for i in 0..200 {
    // Half of the points are where a ray would stop, on either side of a wall.
    wall = walls[rng.below(walls.size)]
    along = (wall.to - wall.from).normalize_or_zero() * (skin * F64(i % 4 - 1))
    on_skin = wall.from.mix(wall.to, rng.float()) + at(-along.y, along.x)
    point = if i % 2 == 0 { on_skin } else { at(rng.float() - 0.5, rng.float() - 0.5) }
    found = corners.distance(point, 9.0)
    expect found <= plain_distance(path, point, 0.0) + 1e-15
    expect found >= plain_distance(path, point, 2.0 * angle_rounding) - 1e-15
  }
}

test "an end that's on another wall, and a joint in a straight one, hide nothing" {
  turn = each(0.0, 0.4, 2.0, pi)
  place = [0.0, 0.1, 0.2, 0.5].map(distance => direction_at(turn) * distance)
  upright = [place[1], place[1] + direction_at(turn + 1.0) * 0.4]
  walls = walls_through([-place[3], place[each(0, 2)], place[3]]) + walls_through(upright)
  expect distance_among(walls, direction_at(turn + 0.3) * 0.15) > 0.3
}
