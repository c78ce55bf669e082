// Finds where the walks start from a point that's on insulation. They need to be clear of it, and
// on a side that has plate.

import math { tau }
import ./boundaries { Point }
import ./boxes { direction_at }
import ./slack { Slack }
import ./walls { Walls }

// Any spot between two walls that touch is nearer than this many slacks to one of them.
const min_clearance = 0.7

// This many grow from the finest slack until they're around the whole region.
const max_circles = 84

// This many strides, each of which gains this many slacks of room, gain the whole clearance.
const max_strides = 12
const min_gain = 1.0 / 16.0

// Returns a clear spot in the plate on each side of `spot`, which is on a wall. There are none if
// the plate has no part there that's wider than the slack.
internal fn clear_spots(walls: Walls, spot: Point, slack: Slack) -> List<Point> {
  // The sharper a corner is, the further out it has room.
  for circle in 0..max_circles {
    radius = slack.width * (1.5).powi(circle)
    if radius > 2.0 { break }
    clear = spots_between(walls, spot, radius).filter(candidate => {
      walls.nearest(candidate).distance > min_clearance * slack.width
        and walls.encloses(candidate, 0.0)
        and not is_across_gap(walls, spot, candidate, slack)
    })

    if not clear.is_empty() { return clear }
  }

  []
}

// The nearest clear spot may be across a wall, and in a sharp corner all of them may be.
internal fn put_own_side_first(edit sides: List<Point>, walls: Walls, point: Point, slack: Slack) {
  if sides.find_where(side => walls.stop_between(point, side) is none) is some(at) {
    sides.swap(0, at)
  } else if way_out(walls, point, slack) is some(own) {
    sides.insert(0, own)
  }
}

// Goes from a point to a clear spot, through no wall. Each stride has to gain as much room as one
// does in a corner of nearly 4°, or it could run far along between walls that lie along each other.
fn way_out(walls: Walls, point: Point, slack: Slack) -> Point? {
  var spot = point
  for _ in 0..max_strides {
    in_sight = spots_between(walls, spot, 2.0 * slack.width)
      .filter(next => walls.stop_between(spot, next) is none)
    next = try in_sight.max_by(next => walls.nearest(next).distance)
    room = walls.nearest(next).distance
    if room > min_clearance * slack.width { return next }
    if room < walls.nearest(spot).distance + min_gain * slack.width {
      // This is the middle of a channel, which is a side of its own if its walls don't touch.
      return if room > slack.width / 2.0 { next } else { none }
    }

    spot = next
  }

  none
}

// Returns the middle of each arc that the walls cut a circle into.
fn spots_between(walls: Walls, center: Point, radius: F64) -> List<Point> {
  var angles = walls.near(center, radius).flat_map(wall => wall.angles_on_circle(center, radius))
  if angles.is_empty() { angles.push(0.0) }
  angles.sort_by(angle => angle)
  angles.push(angles[0] + tau)
  List.filled_by(
    angles.size - 1,
    i => center + direction_at((angles[i] + angles[i + 1]) / 2.0) * radius,
  )
}

// Whether the way between two spots leaves the plate, as it would to another part of it.
fn is_across_gap(walls: Walls, from: Point, to: Point, slack: Slack) -> Bool {
  for i in 1..16 {
    if not walls.encloses(from.mix(to, F64(i) / 16.0), slack.width) { return true }
  }

  false
}
