// A region's walls, and the searches among them that a walk makes.

part enclosure, owners, rays, wall_geometry

import vectors { vec2 }
import ./boundaries { Kind, Point, Segment }
import ./boxes { Ray, Rectangle, Span, lanes }
import ./slack { Slack }
import ./tree { Located, Nearest, Survey, Tree, is_out_of_reach, lane_of_least }

// A boundary's segment, in the region's own coordinates.
internal data Wall {
  from: Point,
  to: Point,
  boundary: Size,
  kind: Kind,
  is_insulated: Bool = false,
}

pub Wall is Located {
  fn ends(self) -> Segment { Segment { from: @from, to: @to } }
}

// The summaries are kept apart from the tree, since larger nodes slow the search for the nearest.
internal type Walls {
  internal readonly tree: Tree<Wall>,
  // For each node, the latest boundary under each child.
  latest: List<[Size; lanes]>,
  // For each node, the heights of the outline under each child. They're empty if it has only
  // curves.
  heights: List<[Heights; lanes]>,
}

internal fn Walls.new(take all: List<Wall>) -> Walls {
  require not all.is_empty()

  tree = Tree(all)
  latest = tree.summaries(Size(0), wall => wall.boundary, (a, b) => max(a, b))
  heights = tree.summaries(Heights {}, wall => Heights.of_outline(wall), (a, b) => a.joined(b))
  Walls { tree, latest, heights }
}

// Returns none if there are no walls.
internal fn Walls.of(take all: List<Wall>) -> Walls? {
  if all.is_empty() { none } else { Walls(all) }
}

internal fn Walls.all(self) -> [Wall] { @tree.items }

internal inline fn Walls.survey(self, point: Point) -> Survey { @tree.survey(point) }

internal inline fn Walls.nearest(self, point: Point) -> Nearest { @survey(point).nearest }

// Surveys from a point that's no further from the last one than its nearest wall was. Most of a
// walk's jumps are tiny ones beside a single wall, and those need no search.
internal inline fn Walls.survey_after_jump(self, point: Point, before: Survey) -> Survey {
  // The epsilon is there because the jump's end was rounded.
  clearance = before.clearance - before.nearest.distance - F64.epsilon()
  if clearance > 0.0 {
    distance = @wall_of(before.nearest).distance_to(point)
    if distance < clearance {
      return Survey { nearest: Nearest { ..before.nearest, distance }, clearance }
    }
  }

  @survey(point)
}

// Returns the spot on the wall that a search from the point found.
internal fn Walls.spot_of(self, nearest: Nearest, point: Point) -> Point {
  @wall_of(nearest).spot_nearest(point)
}

internal inline fn Walls.wall_of(self, nearest: Nearest) -> Wall { @tree.items[nearest.item] }

// Returns the walls that are within `reach` of a point.
internal fn Walls.near(self, point: Point, reach: F64) -> List<Wall> {
  var near = List<Wall>()
  @tree.trace(Ray { from: point, direction: vec2(1.0, 0.0) }, 0.0, reach, (wall, _) => {
    if wall.distance_to(point) <= reach { near.push(wall) }
    0.0
  })

  near
}
