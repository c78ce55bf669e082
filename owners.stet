// Decides which boundary gets a hit, where several are within the slack of the spot.

part of walls

// Returns the boundary that owns the nearest spot on the walls, which is the latest one within
// the slack of that spot. A hit isn't passed on from wall to wall once it has drifted too far.
internal fn Walls.owner(
  self,
  point: Point,
  nearest: Nearest,
  slack: Slack,
  may_leave_plate: fn() -> Bool,
) -> Size {
  claim terminates

  var wall = @all[nearest.wall]

  // Most walks end far from any other wall. The second slack covers the clearance's rounding.
  if nearest.clearance - nearest.distance > 2.0 * slack.width { return wall.boundary }

  // The owner may itself lie along a later boundary, which is just too far from the first wall.
  first_spot = wall.spot_nearest(point)
  var spot = first_spot
  loop {
    decreases Int.max_value() - wall.boundary

    var latest = wall
    @find_latest(@nodes.size - 1, spot, slack.width, edit latest)
    if latest.boundary <= wall.boundary { return wall.boundary }

    // Past the end of an outline's wall, the spot may be out of the plate, and by a curve that is.
    is_astray = wall.kind is :outline
      and latest.kind is :curve
      and latest.distance_to(wall.spot_nearest(spot)) > slack.width
    if is_astray and not may_leave_plate() { return wall.boundary }

    // The spot only moves across, or it could creep from end to end along a row of tiny walls.
    (wall, spot) = (latest, latest.spot_on_line(spot))

    // In a row that zigzags, a move across one wall is still a move along the next.
    if (spot - wall.spot_on_line(first_spot)).length() > slack.max_drift() { return wall.boundary }
  }
}

// Replaces `found` with the latest wall within `reach` of the spot, if that's later still. It
// visits a node's children latest first, so that it looks at few walls even where thousands
// overlap.
fn Walls.find_latest(self, at: Size, spot: Point, reach: F64, edit found: Wall) {
  claim terminates
  decreases at

  node = @nodes[at]
  squares = node.boxes.squared_distances(spot)
  var ranks = [0.0; lanes]
  for lane, boundary in @latest[at] { ranks[lane] = -F64(boundary) }
  for _ in 0..lanes {
    lane = lane_of_least(ranks)
    ranks[lane] = F64.infinity()
    if @latest[at][lane] <= found.boundary { return }
    if is_out_of_reach(squares[lane], reach) { continue }
    match node.children[lane] {
      :nothing => {}
      // allow(deep-input): the tree is balanced, so a million walls make 10 levels.
      :node(child) => @find_latest(child, spot, reach, edit found)
      :wall(wall) => if @all[wall].distance_to(spot) <= reach { found = @all[wall] }
    }
  }
}
