// A region's walls, in a tree that finds the nearest to a point.

part enclosure, filters, owners, rays, wall_geometry

import vectors { vec2 }
import ./boundaries { Kind, Point }
import ./boxes { Boxes, Ray, Rectangle, Span, lanes }
import ./slack { Slack }

// A boundary's segment, in the region's own coordinates.
internal data Wall {
  from: Point,
  to: Point,
  boundary: Size,
  kind: Kind,
  is_insulated: Bool = false,
}

// The nearest wall to a point, by its position among the walls. No other is within `clearance`.
internal type Nearest { internal readonly distance: F64, wall: Size, clearance: F64 }

// The walls are kept in a tree of boxes, so that a search looks at few of them. The root is last.
internal type Walls {
  internal readonly all: List<Wall>,
  nodes: List<Node>,
  // For each node, the latest boundary under each child. It's kept apart, since larger nodes slow
  // the search for the nearest wall.
  latest: List<[Size; lanes]>,
  // For each node, the heights of the outline under each child. They're empty if it has only
  // curves.
  heights: List<[Heights; lanes]>,
}
  // A node comes after its children, which is why searches end.
  claim every at, node in @nodes {
    every child in node.children {
      if child is :node(below) { below < at }
    }
  }

type Node { boxes: Boxes, children: [Child; lanes] }

// A case holds a position in `all` or in `nodes`.
type Child = nothing | wall(Size) | node(Size)

internal fn Walls.new(take all: List<Wall>) -> Walls {
  require not all.is_empty()

  var walls = Walls { all, nodes: [], latest: [], heights: [] }
  _ = walls.add_node(0, walls.all.size)
  walls
}

// Returns none if there are no walls.
internal fn Walls.of(take all: List<Wall>) -> Walls? {
  if all.is_empty() { none } else { Walls(all) }
}

// Adds the nodes for a range of the walls, which it reorders, and returns the top one's position.
fn Walls.add_node(edit self, start: Size, end: Size) -> Size {
  require start < end <= @all.size

  claim terminates
  claim result == @nodes.size - 1 and @nodes.size > old @nodes.size and @all.size == old @all.size
  decreases end - start

  // Every child but the last is a full tree, so that few lanes go to waste.
  var child_size = 1
  while child_size * lanes < end - start {
    invariant child_size == 1 or 1 < child_size < end - start

    child_size *= lanes
  }

  sort_along_spread(edit @all[start..end])
  middle = start + 2 * child_size
  if middle < end {
    sort_along_spread(edit @all[start..middle])
    sort_along_spread(edit @all[middle..end])
  }

  var node = Node { boxes: Boxes(), children: [:nothing; lanes] }
  var latest: [Size; lanes] = [0; lanes], heights = [Heights {}; lanes]
  for lane in 0..(end - start).ceil_div(child_size) {
    invariant every child in node.children {
      if child is :node(below) { below < @nodes.size }
    }

    first = start + lane * child_size
    last = min(first + child_size, end)
    for wall in @all[first..last] { latest[lane] = max(latest[lane], wall.boundary) }
    heights[lane] = Heights.of_outline(@all[first..last])
    if last - first == 1 {
      node.boxes.set(lane, Rectangle.of_segment(@all[first].from, @all[first].to))
      node.children[lane] = :wall(first)
    } else {
      node.boxes.set(lane, Rectangle.around(ends_of(@all[first..last])))

      // allow(deep-input): the tree is balanced, so a million walls make 10 levels.
      node.children[lane] = :node(@add_node(first, last))
    }
  }

  @nodes.push(node)
  @latest.push(latest)
  @heights.push(heights)
  @nodes.size - 1
}

// Sorts walls by their middles, in x or in y, whichever varies more.
fn sort_along_spread(edit walls: [Wall]) {
  var low = vec2(F64.infinity(), F64.infinity()), high = -low
  for wall in walls {
    low = low.min(wall.middle())
    high = high.max(wall.middle())
  }

  is_wide = high.x - low.x >= high.y - low.y
  walls.sort_by(wall => if is_wide { wall.middle().x } else { wall.middle().y })
}

fn ends_of(walls: [Wall]) -> List<Point> {
  List.filled_by(2 * walls.size, i => if i % 2 == 0 { walls[i / 2].from } else { walls[i / 2].to })
}

// The best that a search has found so far, and the nearest that anything it passed over could be.
data Found { squared_distance: F64, wall: Size, squared_clearance: F64 }

internal fn Walls.nearest(self, point: Point) -> Nearest {
  var found = Found { squared_distance: F64.infinity(), wall: 0, squared_clearance: F64.infinity() }
  @search(@nodes.size - 1, point, edit found)
  Nearest {
    distance: found.squared_distance.sqrt(),
    wall: found.wall,
    clearance: found.squared_clearance.sqrt(),
  }
}

// Returns the nearest wall to a point that's at most `before.distance` from the last one. Most of a
// walk's jumps are tiny ones beside a single wall, and those need no search.
internal inline fn Walls.nearest_after_jump(self, point: Point, before: Nearest) -> Nearest {
  clearance = before.clearance - before.distance - F64.epsilon()  // The jump's end was rounded.
  if clearance > 0.0 {
    distance = @all[before.wall].distance_to(point)
    if distance < clearance { return Nearest { distance, wall: before.wall, clearance } }
  }

  @nearest(point)
}

// Returns the spot on the wall that a search from the point found.
internal fn Walls.spot_of(self, nearest: Nearest, point: Point) -> Point {
  @all[nearest.wall].spot_nearest(point)
}

internal fn Walls.wall_of(self, nearest: Nearest) -> Wall { @all[nearest.wall] }

// Visits a node's children, nearest first, until the rest are too far away to matter.
simd fn Walls.search(self, at: Size, point: Point, edit found: Found) {
  claim terminates
  decreases at

  node = @nodes[at]
  var squares = node.boxes.squared_distances(point)
  for _ in 0..lanes {
    lane = lane_of_least(squares)
    if squares[lane] >= found.squared_distance {
      found.pass_over(squares[lane])
      return
    }

    match node.children[lane] {
      :nothing => return
      // allow(deep-input): the tree is balanced, so a million walls make 10 levels.
      :node(child) => @search(child, point, edit found)
      :wall(wall) => {
        found.pass_over(found.squared_distance)
        (found.squared_distance, found.wall) = (squares[lane], wall)
      }
    }

    squares[lane] = F64.infinity()
  }
}

inline fn Found.pass_over(edit self, square: F64) {
  @squared_clearance = if square < @squared_clearance { square } else { @squared_clearance }
}

// This has no branches, since they would be mispredicted about half the time.
inline fn lane_of_least(values: [F64; lanes]) -> Int {
  low = Int(values[1] < values[0])
  high = 2 + Int(values[3] < values[2])
  low + (high - low) * Int(values[high] < values[low])
}

// A box's distance is rounded by far less than this.
const box_rounding = 1e-12

// Whether a box is so far away that none of its walls can be within `reach`. This allows for
// rounding and no more, since a coarse slack may have thousands of walls just beyond it.
inline fn is_out_of_reach(squared_distance: F64, reach: F64) -> Bool {
  squared_distance.sqrt() > reach + min(reach, box_rounding)
}
