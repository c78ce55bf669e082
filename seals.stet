// Closes the gaps between insulated walls that are meant to touch.

import ./boundaries { Point, key_of }
import ./walls { Wall, Walls, skin }

// Returns walls that join each end of a wall to everything that's within `slack` of it.
internal fn seals_for(insulated: Walls, slack: F64) -> List<Wall> {
  // One end stands for all of those in its cell, or very short walls would each search thousands.
  cell = slack / 8.0
  reach = slack + 1.5 * cell

  var seals = List<Wall>(), sealed = Set<(u64, u64)>()
  for wall in insulated.all {
    for end in [wall.from, wall.to] {
      key = key_of(end.map(x => (x / cell).floor()))
      if sealed.has(key) { continue }
      sealed.add(key)
      for spot in closest_approaches(insulated.near(end, reach), end) {
        if (spot - end).length() > skin { seals.push(Wall { ..wall, from: end, to: spot }) }
      }
    }
  }

  seals
}

// Returns the spots at which each run of joined walls comes closest to a point.
fn closest_approaches(walls: [Wall], point: Point) -> List<Point> {
  // A wall that comes closer than its end does leads on from there, so that end needs no seal.
  var passed = Set<(u64, u64)>()
  spots = walls.map(wall => wall.spot_nearest(point))
  for at, wall in walls {
    for end in [wall.from, wall.to] {
      if end != spots[at] { passed.add(key_of(end)) }
    }
  }

  spots.filter(spot => not passed.has(key_of(spot)))
}
