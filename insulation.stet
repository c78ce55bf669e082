// The geometry that a walk needs among insulated walls.

import vectors { vec2 }
import ./boundaries { Point }
import ./boxes { Ray, Rectangle }
import ./corners { Corners }
import ./overlaps { Cut, cut, fixed_stretches, insulated_stretches }
import ./seals { seals_for }
import ./slack { Slack }
import ./tree { Nearest }
import ./walls { Wall, Walls, skin }

internal type Insulation {
  // The fixed stretches that no later insulation lies along. A point on one gets its value.
  internal readonly fixed: Walls?,
  // The fixed stretches that a walk can hit.
  internal readonly exposed: Walls?,
  // Every wall that stops a jump, whether it's fixed or insulated.
  internal readonly barriers: Walls,
  corners: Corners?,
}

internal fn Insulation.new(drawing: Walls, slack: Slack) -> Insulation {
  fixed = drawing.all().filter(wall => not wall.is_insulated)
  var insulated = insulated_stretches(drawing, slack)

  // A fixed wall that ends on insulation may poke through it by as much as the slack. So that it
  // can't be hit from the other side, all of it that's so near acts as insulation. So does a
  // stretch that's under later insulation, which keeps the outline closed.
  Cut { near, apart: exposed } = cut(fixed, insulated, slack.width)
  insulated += near.map(wall => Wall { ..wall, is_insulated: true })
  if Walls.of(insulated) is some(tree) { insulated += seals_for(tree, slack) }

  Insulation {
    fixed: Walls.of(fixed_stretches(drawing, slack)),
    exposed: Walls.of(exposed),
    barriers: Walls(insulated + exposed),
    corners: if Walls.of(insulated) is some(tree) { Corners.of(tree, slack) } else { none },
  }
}

// Where a walk stands. If that's against insulation, `normal` points away from it, and is otherwise
// zero.
internal data Footing { position: Point, normal: Point = vec2(0.0, 0.0) }

// Whether some of a box isn't behind the wall that the walk stands against. What's behind mustn't
// shorten the jump, or a walk would crawl along insulation that has a fixed wall just beyond it.
inline fn Footing.faces(self, box: Rectangle) -> Bool {
  along = vec2(-@normal.y, @normal.x)
  @normal.dot(box.center - @position) + box.half_across(along) >= -2.0 * skin
}

// A walk has either arrived at a fixed wall, or may jump up to some distance.
internal type Outlook = arrived(Nearest) | room(F64)

// Jumps shrink toward a corner, and this lets them round it.
const min_jump = 4.0 * skin

// No two spots in the region's own coordinates are this far apart.
const max_jump = 2.0

// A walk arrives when the nearest fixed wall is within `reach`, with no insulation in between.
internal fn Insulation.look(self, exposed: Walls, footing: Footing, reach: F64) -> Outlook {
  claim if result is :arrived(nearest) {
    nearest.distance <= reach and last Insulation.is_in_sight returned true
  }

  position = footing.position
  var room = max_jump
  if exposed.tree.nearest_where(position, room, (box, _) => footing.faces(box)) is some(nearest) {
    if nearest.distance <= reach and @is_in_sight(position, exposed.spot_of(nearest, position)) {
      return :arrived(nearest)
    }

    room = max(nearest.distance, reach)
  }

  :room(max(@corners?.distance(position, room) else room, min_jump))
}

fn Insulation.is_in_sight(self, point: Point, spot: Point) -> Bool {
  stop = @barriers.stop_between(point, spot) else return true
  not stop.wall.is_insulated
}

// Goes `room` along a direction, or to the first wall if that's nearer.
internal fn Insulation.jump(self, footing: Footing, direction: Point, room: F64) -> Footing {
  // A jump into the wall that the walk stands against would go nowhere.
  away = if direction.dot(footing.normal) < 0.0 { -direction } else { direction }
  ray = Ray { from: footing.position, direction: away }
  stop = @barriers.first_stop(ray, room) else return Footing { position: ray.at(room) }
  position = ray.at(stop.distance)
  if stop.wall.is_insulated {
    Footing { position, normal: stop.normal }
  } else {
    Footing { position }
  }
}
