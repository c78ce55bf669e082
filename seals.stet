// Closes the gaps between insulated walls that are meant to touch.

import ./boundaries { Point, key_of }
import ./slack { Slack }
import ./walls { Wall, Walls, skin }

// One end stands for all of those in its cell, or very short walls would each search thousands. A
// cell is this small so that a seal stays far shorter than three slacks, a gap that must stay open.
const cells_per_slack = 8.0

// The end that's sealed has to reach this many cells further, to cover for the others. It's just
// over a cell's diagonal.
const cell_diagonal = 1.5

// Returns walls that join each end of a wall to everything that's within the slack of it.
internal fn seals_for(insulated: Walls, slack: Slack) -> List<Wall> {
  cell = slack.width / cells_per_slack
  reach = slack.width + cell_diagonal * cell

  var seals = List<Wall>(), sealed = Set<(u64, u64)>()
  for wall in insulated.all() {
    for end in [wall.from, wall.to] {
      key = key_of(end.map(x => (x / cell).floor()))
      if sealed.has(key) { continue }
      sealed.add(key)
      for spot in seal_ends(end, insulated.near(end, reach)) {
        seals.push(Wall { ..wall, from: end, to: spot })
      }
    }
  }

  seals
}

// Returns the spots that a point has to be joined to, for it to be joined to all of these walls.
fn seal_ends(point: Point, walls: [Wall]) -> List<Point> {
  var gaps = walls.filter(wall => wall.distance_to(point) > skin)
  if gaps.is_empty() { return [] }

  // A run of joined walls needs only one seal, where it comes closest. That can't be at an end from
  // which a wall comes closer still.
  var passed = Set<(u64, u64)>()
  for wall in walls {
    for end in [wall.from, wall.to] {
      if end != wall.spot_nearest(point) { passed.add(key_of(end)) }
    }
  }

  gaps.retain(wall => not passed.has(key_of(wall.spot_nearest(point))))

  // The longest seals go first, since one may cross thousands of walls that lie along each other.
  gaps.sort_by(wall => -wall.distance_to(point))
  var ends = List<Point>()
  for wall in gaps {
    if not ends.any(end => crosses(point, end, wall)) { ends.push(wall.spot_nearest(point)) }
  }

  ends
}

// Whether a seal touches a wall, where it has gone as far toward the wall as the wall's nearest
// spot.
fn crosses(from: Point, to: Point, wall: Wall) -> Bool {
  toward = wall.spot_nearest(from) - from
  fraction = toward.length_squared() / toward.dot(to - from)
  wall.distance_to(from.mix(to, if fraction > 0.0 { min(fraction, 1.0) } else { 1.0 })) <= skin
}
