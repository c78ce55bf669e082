// Follows a boundary from wall to wall, so that it doesn't matter how it was cut into them.

import ./boundaries { Point }
import ./slack { Slack }
import ./walls { Wall, Walls }

internal data Mark { spot: Point, wall: Wall }

// Whether a spot is within the slack of the trail at this mark. The wall may run far off the trail.
internal fn Mark.is_beside(self, spot: Point, slack: Slack) -> Bool {
  (spot - @spot).length() <= 1.5 * slack.width and @wall.distance_to(spot) <= slack.width
}

// Straight boundaries that meet at 4° are within the slack of each other for under 29 slacks, so
// they have no more marks than this there.
internal const max_meeting_marks = 30

// Returns marks that are about a slack apart, along the walls that `counts` accepts. They run both
// ways from the first, until the walls end or turn sharply, or are well past any meeting.
internal fn trail_from(
  first: Mark,
  walls: Walls,
  slack: Slack,
  counts: fn(Wall) -> Bool,
) -> List<Mark> {
  ahead = (first.wall.to - first.wall.from).normalize_or_zero() * slack.width
  var marks: List<Mark> = [first]
  for stride in [ahead, -ahead] {
    var spot = first.spot
    for _ in 0..max_meeting_marks + 2 {
      aim = spot + stride
      nearby = walls.near(aim, 0.9 * slack.width).filter(counts)
      wall = nearby.min_by(wall => wall.distance_to(aim)) else break
      spot = wall.spot_nearest(aim)
      marks.push(Mark { spot, wall })
    }
  }

  marks
}
