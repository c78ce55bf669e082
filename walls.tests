import random
import ./boxes { direction_at }
import ./shapes { at, circle }

// The plain versions look at every wall, and share no geometry with the tree.
fn plain_distance(wall: Wall, point: Point) -> F64 {
  along = wall.to - wall.from
  if along.length_squared() == 0.0 { return (point - wall.from).length() }
  fraction = ((point - wall.from).dot(along) / along.length_squared()).clamp(0.0, 1.0)
  (point - wall.from.mix(wall.to, fraction)).length()
}

fn plain_encloses(walls: [Wall], point: Point) -> Bool {
  var angle = 0.0
  for wall in walls {
    (a, b) = (wall.from - point, wall.to - point)
    angle += a.cross(b).atan2(a.dot(b))
  }

  (angle / 2.0).cos() < 0.0  // The outline winds around the point an odd number of times.
}

// Each wall is a boundary of its own.
fn loop_through(corners: [Point]) -> List<Wall> {
  List.filled_by(corners.size, i => {
    Wall { from: corners[i], to: corners[(i + 1) % corners.size], boundary: i, kind: :outline }
  })
}

fn expect_nearest(walls: [Wall], tree: Walls, point: Point) {
  expect_found(walls, tree, point, tree.nearest(point))
}

fn expect_found(walls: [Wall], tree: Walls, point: Point, nearest: Nearest) {
  least = walls.map(wall => plain_distance(wall, point)).min() else panic("there's a wall")
  expect (nearest.distance - least).abs() <= 1e-15

  found = tree.all[nearest.wall].boundary
  expect plain_distance(walls[found], point) - least <= 1e-15
  expect walls.all(
    wall => wall.boundary == found or plain_distance(wall, point) >= nearest.clearance - 1e-15
  )
}

type Cell = Int where -4 <= it <= 4

test "the nearest wall is found among ties, overlaps and points" (cells: List<(Cell, Cell)>) {
  walls = loop_through((cells + [(0, 0)]).map(((x, y)) => at(F64(x), F64(y)) / 8.0))
  tree = Walls(walls)
  for i in 0..49 {
    expect_nearest(walls, tree, at(F64(i % 7 - 3), F64(i / 7 - 3)) * 0.1875)
  }
}

test "trees of many sizes agree with the plain versions" {
  count = each(3, 4, 5, 8, 9, 16, 17, 33, 64, 65, 257, 1500)
  var rng = random.new(count)
  corners = match each(0..3) {
    0 => circle(0.5, count)
    1 => circle(0.5, count).map(corner => corner * rng.float())
    else => List.filled_by(count, _ => at(rng.float() - 0.5, rng.float() - 0.5))
  }

  walls = loop_through(corners)
  tree = Walls(walls)
  for _ in 0..40 {
    wall = walls[rng.below(count)]
    near_wall = wall.from.mix(wall.to, rng.float()) + at(rng.normal(), rng.normal()) * 1e-7
    for point in [near_wall, at(rng.float() - 0.5, rng.float() - 0.5)] {
      expect_nearest(walls, tree, point)
      expect tree.encloses(point, 5e-15) == plain_encloses(walls, point)
    }
  }
}

test "a wall that's too short to square is still the right distance away" {
  walls = loop_through([at(0.0, 0.0), at(5e-324, 5e-324)])
  expect_nearest(walls, Walls(walls), at(0.3, 0.4))
}

test "every jump of a walk is on the largest circle that fits" {
  count = each(3, 7, 60)
  var rng = random.new(count), searches_saved = 0
  walls = loop_through(circle(0.5, count).map(corner => corner * (0.5 + 0.5 * rng.float())))
  tree = Walls(walls)
  for _ in 0..100 {
    var point = at(0.0, 0.0), nearest = tree.nearest(point)
    while nearest.distance > 1e-9 {
      point += direction_at(7.0 * rng.float()) * nearest.distance
      nearest = tree.nearest_after_jump(point, nearest)
      expect_found(walls, tree, point, nearest)
      if nearest.clearance != tree.nearest(point).clearance { searches_saved += 1 }
    }
  }

  expect searches_saved > 1000
}
