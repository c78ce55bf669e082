// Follows a boundary from wall to wall, so that it doesn't matter how it was cut into them.

import ./boundaries { Point }
import ./meetings { max_meeting_marks }
import ./slack { Slack }
import ./walls { Wall, Walls }

internal data Mark { spot: Point, wall: Wall }

// A spot that's within a slack of a trail is at most a slack along it from a mark, and so within √2
// slacks of that mark. This is a little more.
const mark_reach = 1.5

// Whether a spot is within the slack of the trail at this mark. The wall may run far off the trail.
internal fn Mark.is_beside(self, spot: Point, slack: Slack) -> Bool {
  (spot - @spot).length() <= mark_reach * slack.width and @wall.distance_to(spot) <= slack.width
}

// The next mark is looked for within this many slacks of a stride's end. It's less than the stride,
// or a trail would find its last mark again where the walls end.
const max_stray = 0.9

// A trail has to be able to outlast a meeting, even if it only runs one way.
const max_marks_each_way = max_meeting_marks + 2

// Returns marks that are about a slack apart, along the walls that `counts` accepts. They run both
// ways from the first, until the walls end or turn sharply, or are well past any meeting.
internal fn trail_from(
  first: Mark,
  walls: Walls,
  slack: Slack,
  counts: fn(Wall) -> Bool,
) -> List<Mark> {
  ahead = (first.wall.to - first.wall.from).normalize_or_zero() * slack.width
  var marks: List<Mark> = [first]
  for stride in [ahead, -ahead] {
    var spot = first.spot
    for _ in 0..max_marks_each_way {
      aim = spot + stride
      nearby = walls.near(aim, max_stray * slack.width).filter(counts)
      wall = nearby.min_by(wall => wall.distance_to(aim)) else break
      spot = wall.spot_nearest(aim)
      marks.push(Mark { spot, wall })
    }
  }

  marks
}
