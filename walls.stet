// The geometry that a walk needs: which wall is nearest, which boundary a spot on it belongs to,
// and whether a point is enclosed.

part filters, rays

import vectors { vec2 }
import ./boundaries { Kind, Point }
import ./boxes { Boxes, Ray, Rectangle, Span, lanes }
import ./slack { Slack }

// A boundary's segment, in the region's own coordinates.
internal data Wall {
  from: Point,
  to: Point,
  boundary: Size,
  kind: Kind,
  is_insulated: Bool = false,
}

// The nearest wall to a point, by its position among the walls. No other is within `clearance`.
internal type Nearest { internal readonly distance: F64, wall: Size, clearance: F64 }

// The walls are kept in a tree of boxes, so that a search looks at few of them. The root is last.
internal type Walls {
  internal readonly all: List<Wall>,
  nodes: List<Node>,
  // For each node, the latest boundary under each child. It's kept apart, since larger nodes slow
  // the search for the nearest wall.
  latest: List<[Size; lanes]>,
  // For each node, the heights of the outline under each child. They're empty if it has only
  // curves.
  heights: List<[Heights; lanes]>,
}
  // A node comes after its children, which is why searches end.
  claim every at, node in @nodes {
    every child in node.children {
      if child is :node(below) { below < at }
    }
  }

type Node { boxes: Boxes, children: [Child; lanes] }

// A case holds a position in `all` or in `nodes`.
type Child = nothing | wall(Size) | node(Size)

// The least and the greatest y of some walls' ends. Unlike a box, these are exact, so a ray can
// pass over a level edge without looking at its walls.
data Heights { low: F64 = F64.infinity(), high: F64 = -F64.infinity() }

fn Heights.of_outline(walls: [Wall]) -> Heights {
  var heights = Heights {}
  for wall in walls {
    if wall.kind is :curve { continue }
    heights.low = min(heights.low, min(wall.from.y, wall.to.y))
    heights.high = max(heights.high, max(wall.from.y, wall.to.y))
  }

  heights
}

fn Heights.is_empty(self) -> Bool { @low > @high }

internal fn Walls.new(take all: List<Wall>) -> Walls {
  require not all.is_empty()

  var walls = Walls { all, nodes: [], latest: [], heights: [] }
  _ = walls.add_node(0, walls.all.size)
  walls
}

// Returns none if there are no walls.
internal fn Walls.of(take all: List<Wall>) -> Walls? {
  if all.is_empty() { none } else { Walls(all) }
}

// Adds the nodes for a range of the walls, which it reorders, and returns the top one's position.
fn Walls.add_node(edit self, start: Size, end: Size) -> Size {
  require start < end <= @all.size

  claim terminates
  claim result == @nodes.size - 1 and @nodes.size > old @nodes.size and @all.size == old @all.size
  decreases end - start

  // Every child but the last is a full tree, so that few lanes go to waste.
  var child_size = 1
  while child_size * lanes < end - start {
    invariant child_size == 1 or 1 < child_size < end - start

    child_size *= lanes
  }

  sort_along_spread(edit @all[start..end])
  middle = start + 2 * child_size
  if middle < end {
    sort_along_spread(edit @all[start..middle])
    sort_along_spread(edit @all[middle..end])
  }

  var node = Node { boxes: Boxes(), children: [:nothing; lanes] }
  var latest: [Size; lanes] = [0; lanes], heights = [Heights {}; lanes]
  for lane in 0..(end - start).ceil_div(child_size) {
    invariant every child in node.children {
      if child is :node(below) { below < @nodes.size }
    }

    first = start + lane * child_size
    last = min(first + child_size, end)
    for wall in @all[first..last] { latest[lane] = max(latest[lane], wall.boundary) }
    heights[lane] = Heights.of_outline(@all[first..last])
    if last - first == 1 {
      node.boxes.set(lane, Rectangle.of_segment(@all[first].from, @all[first].to))
      node.children[lane] = :wall(first)
    } else {
      node.boxes.set(lane, Rectangle.around(ends_of(@all[first..last])))

      // allow(deep-input): the tree is balanced, so a million walls make 10 levels.
      node.children[lane] = :node(@add_node(first, last))
    }
  }

  @nodes.push(node)
  @latest.push(latest)
  @heights.push(heights)
  @nodes.size - 1
}

// Sorts walls by their middles, in x or in y, whichever varies more.
fn sort_along_spread(edit walls: [Wall]) {
  var low = vec2(F64.infinity(), F64.infinity()), high = -low
  for wall in walls {
    low = low.min(wall.middle())
    high = high.max(wall.middle())
  }

  is_wide = high.x - low.x >= high.y - low.y
  walls.sort_by(wall => if is_wide { wall.middle().x } else { wall.middle().y })
}

fn ends_of(walls: [Wall]) -> List<Point> {
  List.filled_by(2 * walls.size, i => if i % 2 == 0 { walls[i / 2].from } else { walls[i / 2].to })
}

// The best that a search has found so far, and the nearest that anything it passed over could be.
data Found { squared_distance: F64, wall: Size, squared_clearance: F64 }

internal fn Walls.nearest(self, point: Point) -> Nearest {
  var found = Found { squared_distance: F64.infinity(), wall: 0, squared_clearance: F64.infinity() }
  @search(@nodes.size - 1, point, edit found)
  Nearest {
    distance: found.squared_distance.sqrt(),
    wall: found.wall,
    clearance: found.squared_clearance.sqrt(),
  }
}

// Returns the nearest wall to a point that's at most `before.distance` from the last one. Most of a
// walk's jumps are tiny ones beside a single wall, and those need no search.
internal inline fn Walls.nearest_after_jump(self, point: Point, before: Nearest) -> Nearest {
  clearance = before.clearance - before.distance - F64.epsilon()  // The jump's end was rounded.
  if clearance > 0.0 {
    distance = @all[before.wall].distance_to(point)
    if distance < clearance { return Nearest { distance, wall: before.wall, clearance } }
  }

  @nearest(point)
}

// Returns the spot on the wall that a search from the point found.
internal fn Walls.spot_of(self, nearest: Nearest, point: Point) -> Point {
  @all[nearest.wall].spot_nearest(point)
}

internal fn Walls.wall_of(self, nearest: Nearest) -> Wall { @all[nearest.wall] }

// Visits a node's children, nearest first, until the rest are too far away to matter.
simd fn Walls.search(self, at: Size, point: Point, edit found: Found) {
  claim terminates
  decreases at

  node = @nodes[at]
  var squares = node.boxes.squared_distances(point)
  for _ in 0..lanes {
    lane = lane_of_least(squares)
    if squares[lane] >= found.squared_distance {
      found.pass_over(squares[lane])
      return
    }

    match node.children[lane] {
      :nothing => return
      // allow(deep-input): the tree is balanced, so a million walls make 10 levels.
      :node(child) => @search(child, point, edit found)
      :wall(wall) => {
        found.pass_over(found.squared_distance)
        (found.squared_distance, found.wall) = (squares[lane], wall)
      }
    }

    squares[lane] = F64.infinity()
  }
}

inline fn Found.pass_over(edit self, square: F64) {
  @squared_clearance = if square < @squared_clearance { square } else { @squared_clearance }
}

// This has no branches, since they would be mispredicted about half the time.
inline fn lane_of_least(values: [F64; lanes]) -> Int {
  low = Int(values[1] < values[0])
  high = 2 + Int(values[3] < values[2])
  low + (high - low) * Int(values[high] < values[low])
}

// Returns the boundary that owns the nearest spot on the walls, which is the latest one within
// the slack of that spot. A hit isn't passed on from wall to wall once it has drifted too far.
internal fn Walls.owner(
  self,
  point: Point,
  nearest: Nearest,
  slack: Slack,
  may_leave_plate: fn() -> Bool,
) -> Size {
  claim terminates

  var wall = @all[nearest.wall]

  // Most walks end far from any other wall. The second slack covers the clearance's rounding.
  if nearest.clearance - nearest.distance > 2.0 * slack.width { return wall.boundary }

  // The owner may itself lie along a later boundary, which is just too far from the first wall.
  first_spot = wall.spot_nearest(point)
  var spot = first_spot
  loop {
    decreases Int.max_value() - wall.boundary

    var latest = wall
    @find_latest(@nodes.size - 1, spot, slack.width, edit latest)
    if latest.boundary <= wall.boundary { return wall.boundary }

    // Past the end of an outline's wall, the spot may be out of the plate, and by a curve that is.
    is_astray = wall.kind is :outline
      and latest.kind is :curve
      and latest.distance_to(wall.spot_nearest(spot)) > slack.width
    if is_astray and not may_leave_plate() { return wall.boundary }

    // The spot only moves across, or it could creep from end to end along a row of tiny walls.
    (wall, spot) = (latest, latest.spot_on_line(spot))

    // In a row that zigzags, a move across one wall is still a move along the next.
    if (spot - wall.spot_on_line(first_spot)).length() > slack.max_drift() { return wall.boundary }
  }
}

// Replaces `found` with the latest wall within `reach` of the spot, if that's later still. It
// visits a node's children latest first, so that it looks at few walls even where thousands
// overlap.
fn Walls.find_latest(self, at: Size, spot: Point, reach: F64, edit found: Wall) {
  claim terminates
  decreases at

  node = @nodes[at]
  squares = node.boxes.squared_distances(spot)
  var ranks = [0.0; lanes]
  for lane, boundary in @latest[at] { ranks[lane] = -F64(boundary) }
  for _ in 0..lanes {
    lane = lane_of_least(ranks)
    ranks[lane] = F64.infinity()
    if @latest[at][lane] <= found.boundary { return }
    if is_out_of_reach(squares[lane], reach) { continue }
    match node.children[lane] {
      :nothing => {}
      // allow(deep-input): the tree is balanced, so a million walls make 10 levels.
      :node(child) => @find_latest(child, spot, reach, edit found)
      :wall(wall) => if @all[wall].distance_to(spot) <= reach { found = @all[wall] }
    }
  }
}

// A box's distance is rounded by far less than this.
const box_rounding = 1e-12

// Whether a box is so far away that none of its walls can be within `reach`. This allows for
// rounding and no more, since a coarse slack may have thousands of walls just beyond it.
inline fn is_out_of_reach(squared_distance: F64, reach: F64) -> Bool {
  squared_distance.sqrt() > reach + min(reach, box_rounding)
}

// Whether the outline surrounds the point, or is within `reach` of it.
internal fn Walls.encloses(self, point: Point, reach: F64) -> Bool {
  @touches_outline(@nodes.size - 1, point, reach) or @surrounds(point)
}

// Whether the outline surrounds the point, and is nowhere within rounding of it.
internal fn Walls.strictly_surrounds(self, point: Point, slack: Slack) -> Bool {
  not @touches_outline(@nodes.size - 1, point, slack.rounding) and @surrounds(point)
}

// Whether a ray from the point crosses the outline an odd number of times.
internal fn Walls.surrounds(self, point: Point) -> Bool {
  @count_crossings(@nodes.size - 1, point) % 2 == 1
}

// Whether a wall of the outline, under a node, is within `reach` of the point.
fn Walls.touches_outline(self, at: Size, point: Point, reach: F64) -> Bool {
  claim terminates
  decreases at

  node = @nodes[at]
  squares = node.boxes.squared_distances(point)
  for lane, heights in @heights[at] {
    if heights.is_empty() { continue }
    if is_out_of_reach(squares[lane], reach) { continue }
    touches = match node.children[lane] {
      :nothing => false
      // allow(deep-input): the tree is balanced, so a million walls make 10 levels.
      :node(child) => @touches_outline(child, point, reach)
      :wall(wall) => @all[wall].distance_to(point) <= reach
    }

    if touches { return true }
  }

  false
}

// Counts the walls of the outline, under a node, that a ray from the point crosses.
fn Walls.count_crossings(self, at: Size, point: Point) -> Int {
  claim terminates
  decreases at

  var count = 0
  for lane, heights in @heights[at] {
    if not (heights.low <= point.y < heights.high) { continue }
    count += match @nodes[at].children[lane] {
      :nothing => 0
      // allow(deep-input): the tree is balanced, so a million walls make 10 levels.
      :node(child) => @count_crossings(child, point)
      :wall(wall) => Int(@all[wall].crosses_ray_from(point))
    }
  }

  count
}

fn Wall.middle(self) -> Point { (@from + @to) * 0.5 }

internal fn Wall.distance_to(self, point: Point) -> F64 {
  along = @to - @from
  offset = point - @from
  ahead = offset.dot(along)
  if ahead <= 0.0 { return offset.length() }
  if ahead >= along.length_squared() { return (point - @to).length() }
  (offset - along * (ahead / along.length_squared())).length()
}

internal fn Wall.spot_nearest(self, point: Point) -> Point {
  along = @to - @from
  if (point - @from).dot(along) <= 0.0 { return @from }
  if (point - @to).dot(along) >= 0.0 { return @to }
  @spot_on_line(point)
}

// Returns the nearest spot on the wall's line, which may be past either of its ends.
fn Wall.spot_on_line(self, point: Point) -> Point {
  axis = (@to - @from).normalize() else return point  // It's too short to have a line.
  @from + axis * (point - @from).dot(axis)
}

// Returns the angles at which the wall crosses a circle.
internal fn Wall.angles_on_circle(self, center: Point, radius: F64) -> List<F64> {
  box = Rectangle.of_segment(@from, @to)
  offset = box.center - center
  (middle, across) = (box.axis.dot(offset), box.axis.cross(offset))
  half_chord = (radius * radius - across * across).sqrt()
  [-half_chord, half_chord]
    .filter(along => (along - middle).abs() <= box.half.x)
    .map(along => box.axis * along + vec2(-box.axis.y, box.axis.x) * across)
    .map(crossing => crossing.y.atan2(crossing.x))
}

// The ray runs toward greater x. An end that's level with it counts as below it, so a ray through a
// corner crosses once if the outline passes through there, and twice or never if it turns back.
fn Wall.crosses_ray_from(self, point: Point) -> Bool {
  if (@from.y > point.y) == (@to.y > point.y) { return false }
  fraction = (point.y - @from.y) / (@to.y - @from.y)
  point.x < @from.x + fraction * (@to.x - @from.x)
}
