// Finds the nearest corner that insulation turns away behind, as it's seen from a point. Short of
// that corner, no insulation hides a part of the plate that a walk could get round to.

import math { pi, tau }
import vectors { vec2 }
import ./boundaries { Point, Segment, key_of }
import ./boxes { Rectangle, direction_at }
import ./slack { Slack }
import ./tree { Located, Tree }
import ./walls { Walls }

internal type Corners {
  tree: Tree<Corner>,
  // For each node, the lines that the corners under each child may be seen along.
  sights: List<List<Sights>>,
}

data Corner { point: Point, fan: Fan }

Corner is Located {
  fn ends(self) -> Segment { Segment { from: @point, to: @point } }
}

// A wall's end. Walls that come within `reach` of it count as meeting there. Otherwise each miss
// would be a step with sharp corners, which would hold up every walk nearby.
data Joint { point: Point, reach: F64 }

// Beyond the rounding, a miss only counts as none if it's this small beside its wall's length. A
// larger one gives the insulation a shape, which the field follows.
const max_relative_miss = 0.001

// Returns none if the walls have no such corner from any side.
internal fn Corners.of(walls: Walls, slack: Slack) -> Corners? {
  var joints = Map<(u64, u64), Joint>()
  for wall in walls.all() {
    // A seal between two ends that miss by rounding may itself end further than that from a third.
    reach = max(
      2.0 * slack.rounding,
      min(slack.width, (wall.to - wall.from).length() * max_relative_miss),
    )
    for end in [wall.from, wall.to] {
      edit joint = joints.get_or_insert(key_of(end), Joint { point: end, reach })
      joint.reach = max(joint.reach, reach)
    }
  }

  var corners = List<Corner>()
  for _, joint in joints {
    if joint.fan(walls) is some(fan) { corners.push(Corner { point: joint.point, fan }) }
  }

  if corners.is_empty() { return none }
  tree = Tree(corners)
  unused = Fan { middle: 0.0, half: 0.0, miss: 0.0 }
  fans = tree.summaries(unused, corner => corner.fan, (a, b) => a.joined(b))
  Corners { tree, sights: fans.map(node => node.map(fan => fan.sights())) }
}

// Returns the distance to the nearest such corner, or `limit` if that's less.
internal fn Corners.distance(self, point: Point, limit: F64) -> F64 {
  nearest = @tree.nearest_where(point, limit, (box, slot) => {
    @sights[slot.node][slot.lane].may_reach(box, point)
  }) else return limit

  // A corner is only as sharp as its walls meet, so jumps needn't shrink any further to round it.
  min(max(nearest.distance, @tree.items[nearest.item].fan.miss), limit)
}

// Returns the lines through the joint that have all of its walls on one side, if there are any.
fn Joint.fan(self, walls: Walls) -> Fan? {
  var arms = List<F64>(), miss = 0.0
  for wall in walls.near(@point, @reach) {
    miss = max(miss, wall.distance_to(@point))

    // An arm points at a wall's end, and not along the wall. So where walls only nearly meet, the
    // end that sticks out furthest has the line, and two ends can't each leave it to the other.
    for arm in [wall.from - @point, wall.to - @point] {
      if arm.length() > @reach { arms.push(arm.y.atan2(arm.x)) }
    }
  }

  Fan.past(arms, miss)
}

// The lines whose angles are within `half` of `middle`. A line has no direction, so angles that
// differ by a half turn are the same. They may pass the corner by as much as it misses its walls,
// or a walk that stood against one of those would look underneath it.
data Fan { middle: F64, half: F64, miss: F64 }

// This is more than an angle is rounded by.
const angle_rounding = 4e-15

// Returns the lines through a corner that have all of its arms on one side, if there are any.
fn Fan.past(take arms: List<F64>, miss: F64) -> Fan? {
  arms.sort_by(arm => arm)
  arms.push((try arms.first()) + tau)
  for i in 1..arms.size {
    spare = arms[i] - arms[i - 1] - pi
    if spare > angle_rounding {
      return Fan { middle: arms[i - 1] + spare / 2.0, half: spare / 2.0 + angle_rounding, miss }
    }
  }

  none
}

fn Fan.joined(self, other: Fan) -> Fan {
  apart = other.middle - @middle
  offset = apart - (apart / pi).round() * pi
  (low, high) = (min(-@half, offset - other.half), max(@half, offset + other.half))
  Fan {
    middle: @middle + (low + high) / 2.0,
    half: (high - low) / 2.0 + angle_rounding,
    miss: max(@miss, other.miss),
  }
}

// The directions of a fan's first and last lines. They're zero if it has every line.
data Sights { first: Point, last: Point, miss: F64 }

fn Fan.sights(self) -> Sights {
  if @half >= pi / 2.0 {
    return Sights { first: vec2(0.0, 0.0), last: vec2(0.0, 0.0), miss: @miss }
  }

  Sights { first: direction_at(@middle - @half), last: direction_at(@middle + @half), miss: @miss }
}

// Whether one of the fan's lines may pass through both the point and the box.
inline fn Sights.may_reach(self, box: Rectangle, point: Point) -> Bool {
  offset = box.center - point
  (first, last) = (@first.cross(offset), @last.cross(offset))
  (first_width, last_width) = (box.half_across(@first) + @miss, box.half_across(@last) + @miss)
  is_left = first > first_width and last > last_width
  is_right = first < -first_width and last < -last_width
  not (is_left or is_right)
}
