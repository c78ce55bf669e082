import math { tau }
import random
import ./boxes { direction_at }
import ./shapes { at, circle }

// The plain versions look at every wall, and share no geometry with the tree.
fn plain_distance(wall: Wall, point: Point) -> F64 {
  along = wall.to - wall.from
  if along.length_squared() == 0.0 { return (point - wall.from).length() }
  fraction = ((point - wall.from).dot(along) / along.length_squared()).clamp(0.0, 1.0)
  (point - wall.from.mix(wall.to, fraction)).length()
}

fn plain_encloses(walls: [Wall], point: Point) -> Bool {
  var angle = 0.0
  for wall in walls {
    (a, b) = (wall.from - point, wall.to - point)
    angle += a.cross(b).atan2(a.dot(b))
  }

  (angle / 2.0).cos() < 0.0  // The outline winds around the point an odd number of times.
}

// Each wall is a boundary of its own.
fn loop_through(corners: [Point]) -> List<Wall> {
  List.filled_by(corners.size, i => {
    Wall { from: corners[i], to: corners[(i + 1) % corners.size], boundary: i, kind: :outline }
  })
}

fn expect_nearest(walls: [Wall], tree: Walls, point: Point) {
  expect_found(walls, tree, point, tree.survey(point))
}

fn expect_found(walls: [Wall], tree: Walls, point: Point, survey: Survey) {
  Survey { nearest, clearance } = survey
  least = walls.map(wall => plain_distance(wall, point)).min() else panic("there's a wall")
  expect (nearest.distance - least).abs() <= 1e-15

  found = tree.wall_of(nearest).boundary
  expect plain_distance(walls[found], point) - least <= 1e-15
  expect walls.all(
    wall => wall.boundary == found or plain_distance(wall, point) >= clearance - 1e-15
  )
}

type Cell = Int where -4 <= it <= 4

test "the nearest wall is found among ties, overlaps and points" (cells: List<(Cell, Cell)>) {
  walls = loop_through((cells + [(0, 0)]).map(((x, y)) => at(F64(x), F64(y)) / 8.0))
  tree = Walls(walls)
  for i in 0..49 {
    expect_nearest(walls, tree, at(F64(i % 7 - 3), F64(i / 7 - 3)) * 0.1875)
  }
}

test "trees of many sizes agree with the plain versions" {
  count = each(3, 4, 5, 8, 9, 16, 17, 33, 64, 65, 257, 1500)
  var rng = random.new(count)
  corners = match each(0..3) {
    0 => circle(0.5, count)
    1 => circle(0.5, count).map(corner => corner * rng.float())
    else => List.filled_by(count, _ => at(rng.float() - 0.5, rng.float() - 0.5))
  }

  walls = loop_through(corners)
  tree = Walls(walls)
  for _ in 0..40 {
    wall = walls[rng.below(count)]
    near_wall = wall.from.mix(wall.to, rng.float()) + at(rng.normal(), rng.normal()) * 1e-7
    for point in [near_wall, at(rng.float() - 0.5, rng.float() - 0.5)] {
      expect_nearest(walls, tree, point)
      expect tree.encloses(point, 5e-15) == plain_encloses(walls, point)
    }
  }
}

test "a wall that's too short to square is still the right distance away" {
  walls = loop_through([at(0.0, 0.0), at(5e-324, 5e-324)])
  expect_nearest(walls, Walls(walls), at(0.3, 0.4))
}

test "every jump of a walk is on the largest circle that fits" {
  count = each(3, 7, 60)
  var rng = random.new(count), searches_saved = 0
  walls = loop_through(circle(0.5, count).map(corner => corner * (0.5 + 0.5 * rng.float())))
  tree = Walls(walls)
  for _ in 0..100 {
    var point = at(0.0, 0.0), survey = tree.survey(point)
    while survey.nearest.distance > 1e-9 {
      point += direction_at(7.0 * rng.float()) * survey.nearest.distance
      survey = tree.survey_after_jump(point, survey)
      expect_found(walls, tree, point, survey)
      if survey.clearance != tree.survey(point).clearance { searches_saved += 1 }
    }
  }

  expect searches_saved > 1000
}

// Returns how far a ray goes before it crosses a wall.
fn plain_crossing(wall: Wall, ray: Ray) -> F64? {
  (along, offset) = (wall.to - wall.from, wall.from - ray.from)
  distance = offset.cross(along) / ray.direction.cross(along)
  fraction = offset.cross(ray.direction) / ray.direction.cross(along)
  if distance >= 0.0 and 0.0 <= fraction <= 1.0 { distance } else { none }
}

test "a ray stops at the first wall that it would cross" {
  count = each(3, 5, 17, 300)
  var rng = random.new(count)
  walls = loop_through(List.filled_by(count, _ => at(rng.float() - 0.5, rng.float() - 0.5)))
  tree = Walls(walls)
  for i in 0..300 {
    direction = if i < 30 { at(0.0, 1.0) } else { direction_at(7.0 * rng.float()) }
    ray = Ray { from: at(rng.float() - 0.5, rng.float() - 0.5), direction }
    first = walls.filter_map(wall => plain_crossing(wall, ray)).min() else F64.infinity()
    if tree.first_stop(ray, 0.4) is some(stop) {
      expect first <= 0.4 and 0.0 < first - stop.distance < 1e-10
      expect plain_distance(stop.wall, ray.at(stop.distance)) <= 2.0 * skin
      expect stop.normal.dot(direction) < 0.0
    } else {
      expect first > 0.4
    }
  }
}

test "no ray gets out of a loop, though it's aimed at the corners again and again" {
  count = each(3, 4, 9, 40)
  var rng = random.new(count)
  for _ in 0..20 {
    // Every other corner is the tip of a spike.
    (turn, waist) = (7.0 * rng.float(), if count < 9 { 0.5 } else { 0.5 * rng.float().powi(4) })
    corners = List.filled_by(count, i => {
      direction_at(turn + tau * F64(i) / F64(count)) * if i % 2 == 0 { 0.5 } else { waist }
    })

    tree = Walls(loop_through(corners))
    var position = at(0.0, 0.0), target = corners[0]
    for i in 0..1000 {
      if i % 50 == 0 { target = corners[rng.below(count)] }
      aim = target + at(rng.normal(), rng.normal()) * skin - position
      ray = Ray { from: position, direction: aim.normalize() else at(1.0, 0.0) }
      stop = tree.first_stop(ray, 2.0) else panic("the ray got out")
      position = ray.at(stop.distance)
      expect tree.encloses(position, 0.0) and tree.nearest(position).distance > skin / 2.0
    }
  }
}
