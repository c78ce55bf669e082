// Searches that only count some of the walls.

part of walls

// A box's place in the tree.
internal data Slot { node: Size, lane: Int where 0 <= it < lanes }

// Returns the nearest wall within `limit`, leaving out each box that `may_count` turns down.
internal fn Walls.nearest_where(
  self,
  point: Point,
  limit: F64,
  may_count: fn(Rectangle, Slot) -> Bool,
) -> Nearest? {
  var found = Found { squared_distance: limit * limit, wall: 0, squared_clearance: 0.0 }
  @search_where(@nodes.size - 1, point, may_count, edit found)
  if found.squared_distance >= limit * limit { return none }
  Nearest { distance: found.squared_distance.sqrt(), wall: found.wall, clearance: 0.0 }
}

// This is kept apart from `search`, which is most of the cost of a walk that has no insulation.
simd fn Walls.search_where(
  self,
  at: Size,
  point: Point,
  may_count: fn(Rectangle, Slot) -> Bool,
  edit found: Found,
) {
  claim terminates
  decreases at

  node = @nodes[at]
  var squares = node.boxes.squared_distances(point)
  for _ in 0..lanes {
    lane = lane_of_least(squares)
    if squares[lane] >= found.squared_distance { return }
    if may_count(node.boxes.get(lane), Slot { node: at, lane }) {
      match node.children[lane] {
        :nothing => {}
        // allow(deep-input): the tree is balanced, so a million walls make 10 levels.
        :node(child) => @search_where(child, point, may_count, edit found)
        :wall(wall) => (found.squared_distance, found.wall) = (squares[lane], wall)
      }
    }

    squares[lane] = F64.infinity()
  }
}

// Returns a summary of the walls in each slot, by node and then by lane.
internal fn Walls.summaries<T: Plain>(
  self,
  of_wall: fn(Wall) -> T,
  join: fn(T, T) -> T,
) -> List<List<T>> {
  var summaries = List<List<T>>()
  for node in @nodes {
    var own = List<T>()
    for child in node.children {
      match child {
        :nothing => {}
        :wall(wall) => own.push(of_wall(@all[wall]))
        :node(below) => {
          var joined = summaries[below][0]
          for summary in summaries[below][1..] { joined = join(joined, summary) }
          own.push(joined)
        }
      }
    }

    summaries.push(own)
  }

  summaries
}

// Returns the walls that are within `reach` of a point.
internal fn Walls.near(self, point: Point, reach: F64) -> List<Wall> {
  var near = List<Wall>()
  @trace(Ray { from: point, direction: vec2(1.0, 0.0) }, 0.0, reach, (wall, _) => {
    if wall.distance_to(point) <= reach { near.push(wall) }
    0.0
  })

  near
}
