// Finds the item of a tree that's nearest to a point, or the items that are along a ray.

part of tree

// The nearest item to a point, by its position among the tree's items.
internal data Nearest { distance: F64, item: Size }

// What a search of all the items learns: the nearest, and that no other is within `clearance`.
internal data Survey { nearest: Nearest, clearance: F64 }

// The nearest item that a search has found so far.
data Best { squared_distance: F64, item: Size }

fn Best.nearest(self) -> Nearest { Nearest { distance: @squared_distance.sqrt(), item: @item } }

// A search of all the items also keeps the nearest that anything it passed over could be.
data Found { best: Best, squared_clearance: F64 }

internal fn Tree.survey(self, point: Point) -> Survey {
  var found = Found {
    best: Best { squared_distance: F64.infinity(), item: 0 },
    squared_clearance: F64.infinity(),
  }

  @search(@root(), point, edit found)
  Survey { nearest: found.best.nearest(), clearance: found.squared_clearance.sqrt() }
}

// Visits a node's children, nearest first, until the rest are too far away to matter.
simd fn Tree.search(self, at: Size, point: Point, edit found: Found) {
  claim terminates
  decreases at

  node = @nodes[at]
  var squares = node.boxes.squared_distances(point)
  for _ in 0..lanes {
    lane = lane_of_least(squares)
    if squares[lane] >= found.best.squared_distance {
      found.pass_over(squares[lane])
      return
    }

    match node.children[lane] {
      :nothing => return
      // allow(deep-input): the tree is balanced, so a million items make 10 levels.
      :node(child) => @search(child, point, edit found)
      :item(item) => {
        found.pass_over(found.best.squared_distance)
        found.best = Best { squared_distance: squares[lane], item }
      }
    }

    squares[lane] = F64.infinity()
  }
}

inline fn Found.pass_over(edit self, square: F64) {
  @squared_clearance = if square < @squared_clearance { square } else { @squared_clearance }
}

// This has no branches, since they would be mispredicted about half the time.
internal inline fn lane_of_least(values: [F64; lanes]) -> Int {
  low = Int(values[1] < values[0])
  high = 2 + Int(values[3] < values[2])
  low + (high - low) * Int(values[high] < values[low])
}

// A box's place in the tree.
internal data Slot { node: Size, lane: Int where 0 <= it < lanes }

// Returns the nearest item within `limit`, leaving out each box that `may_count` turns down.
internal fn Tree.nearest_where(
  self,
  point: Point,
  limit: F64,
  may_count: fn(Rectangle, Slot) -> Bool,
) -> Nearest? {
  var best = Best { squared_distance: limit * limit, item: 0 }
  @search_where(@root(), point, may_count, edit best)
  if best.squared_distance >= limit * limit { return none }
  best.nearest()
}

// This is kept apart from `search`, which is most of the cost of a walk that has no insulation.
simd fn Tree.search_where(
  self,
  at: Size,
  point: Point,
  may_count: fn(Rectangle, Slot) -> Bool,
  edit best: Best,
) {
  claim terminates
  decreases at

  node = @nodes[at]
  var squares = node.boxes.squared_distances(point)
  for _ in 0..lanes {
    lane = lane_of_least(squares)
    if squares[lane] >= best.squared_distance { return }
    if may_count(node.boxes.get(lane), Slot { node: at, lane }) {
      match node.children[lane] {
        :nothing => {}
        // allow(deep-input): the tree is balanced, so a million items make 10 levels.
        :node(child) => @search_where(child, point, may_count, edit best)
        :item(item) => best = Best { squared_distance: squares[lane], item }
      }
    }

    squares[lane] = F64.infinity()
  }
}

// A box's distance is rounded by far less than this.
const box_rounding = 1e-12

// Whether a box is so far away that none of its items can be within `reach`. This allows for
// rounding and no more, since a coarse slack may have thousands of items just beyond it.
internal inline fn is_out_of_reach(squared_distance: F64, reach: F64) -> Bool {
  squared_distance.sqrt() > reach + min(reach, box_rounding)
}

// Visits every item that's within `padding` of a ray's first `length`, and maybe some others.
// `visit` gets the item's box too, and returns how much of the ray is still of interest.
internal fn Tree.trace(
  self,
  ray: Ray,
  length: F64,
  padding: F64,
  visit: fn(Item, Rectangle) -> F64,
) {
  _ = @trace_under(@root(), ray, length, padding + box_rounding, visit)
}

simd fn Tree.trace_under(
  self,
  at: Size,
  ray: Ray,
  length: F64,
  padding: F64,
  visit: fn(Item, Rectangle) -> F64,
) -> F64 {
  claim terminates
  decreases at

  node = @nodes[at]
  var entries = node.boxes.entries(ray, padding), left = length
  for _ in 0..lanes {
    lane = lane_of_least(entries)
    if entries[lane] > left { break }
    match node.children[lane] {
      :nothing => {}
      // allow(deep-input): the tree is balanced, so a million items make 10 levels.
      :node(child) => left = @trace_under(child, ray, left, padding, visit)
      :item(item) => left = visit(@items[item], node.boxes.get(lane))
    }

    entries[lane] = F64.infinity()
  }

  left
}
