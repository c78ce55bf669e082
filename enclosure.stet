// Says whether the outline encloses a point. Curves play no part in that.

part of walls

// The least and the greatest y of some walls' ends. Unlike a box, these are exact, so a ray can
// pass over a level edge without looking at its walls.
data Heights { low: F64 = F64.infinity(), high: F64 = -F64.infinity() }

fn Heights.of_outline(wall: Wall) -> Heights {
  if wall.kind is :curve { return Heights {} }
  Heights { low: min(wall.from.y, wall.to.y), high: max(wall.from.y, wall.to.y) }
}

fn Heights.joined(self, other: Heights) -> Heights {
  Heights { low: min(@low, other.low), high: max(@high, other.high) }
}

fn Heights.is_empty(self) -> Bool { @low > @high }

// Whether the outline surrounds the point, or is within `reach` of it.
internal fn Walls.encloses(self, point: Point, reach: F64) -> Bool {
  @touches_outline(@tree.root(), point, reach) or @surrounds(point)
}

// Whether the outline surrounds the point, and is nowhere within rounding of it.
fn Walls.strictly_surrounds(self, point: Point, slack: Slack) -> Bool {
  not @touches_outline(@tree.root(), point, slack.rounding) and @surrounds(point)
}

// Whether a ray from the point crosses the outline an odd number of times.
internal fn Walls.surrounds(self, point: Point) -> Bool {
  @count_crossings(@tree.root(), point) % 2 == 1
}

internal fn Walls.nearest_on_outline(self, point: Point) -> Nearest? {
  @tree.nearest_where(
    point,
    F64.infinity(),
    (_, slot) => not @heights[slot.node][slot.lane].is_empty(),
  )
}

// Whether a wall of the outline, under a node, is within `reach` of the point.
fn Walls.touches_outline(self, at: Size, point: Point, reach: F64) -> Bool {
  claim terminates
  decreases at

  node = @tree.nodes[at]
  squares = node.boxes.squared_distances(point)
  for lane, heights in @heights[at] {
    if heights.is_empty() { continue }
    if is_out_of_reach(squares[lane], reach) { continue }
    touches = match node.children[lane] {
      :nothing => false
      // allow(deep-input): the tree is balanced, so a million walls make 10 levels.
      :node(child) => @touches_outline(child, point, reach)
      :item(wall) => @tree.items[wall].distance_to(point) <= reach
    }

    if touches { return true }
  }

  false
}

// Counts the walls of the outline, under a node, that a ray from the point crosses.
fn Walls.count_crossings(self, at: Size, point: Point) -> Int {
  claim terminates
  decreases at

  var count = 0
  for lane, heights in @heights[at] {
    if not (heights.low <= point.y < heights.high) { continue }
    count += match @tree.nodes[at].children[lane] {
      :nothing => 0
      // allow(deep-input): the tree is balanced, so a million walls make 10 levels.
      :node(child) => @count_crossings(child, point)
      :item(wall) => Int(@tree.items[wall].crosses_ray_from(point))
    }
  }

  count
}
