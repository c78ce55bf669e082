// Decides which boundary gets a hit, where several are within the slack of the spot.

part of walls

// A hit that's passed on at a blunt corner of the outline moves onto the later wall's line, which
// runs on out of the plate. A later curve may be near it there, without being near the wall itself.
// This says who then has the hit. README.md gives the second case among its limits.
internal type CornerRule =
  // The outline keeps it, since the curve may be outside the plate.
  | outline_keeps
  // The curve takes it if the walk's start, which this holds, is strictly inside the plate.
  | curve_takes_from_inside(Point)

// Returns the boundary that owns the nearest spot on the walls, which is the latest one within the
// slack of that spot. That one may lie along a later one in turn, so a hit is passed on until
// there's none, or it has drifted too far, or `corner_rule` stops it. A survey's `clearance`
// only saves time.
internal fn Walls.owner(
  self,
  point: Point,
  nearest: Nearest,
  clearance: F64?,
  slack: Slack,
  corner_rule: CornerRule = :outline_keeps,
) -> Size {
  claim terminates

  var wall = @wall_of(nearest)

  // Most walks end far from any other wall. The second slack covers the clearance's rounding.
  if clearance is some(room) and room - nearest.distance > 2.0 * slack.width {
    return wall.boundary
  }

  first_spot = wall.spot_nearest(point)
  var spot = first_spot
  loop {
    decreases Int.max_value() - wall.boundary

    var latest = wall
    @find_latest(@tree.root(), spot, slack.width, edit latest)
    if latest.boundary <= wall.boundary { return wall.boundary }
    if is_round_corner(wall, latest, spot, slack) and not @lets_curve_take(corner_rule, slack) {
      return wall.boundary
    }

    // The spot only moves across, or it could creep from end to end along a row of tiny walls.
    (wall, spot) = (latest, latest.spot_on_line(spot))

    // In a row that zigzags, a move across one wall is still a move along the next.
    if (spot - wall.spot_on_line(first_spot)).length() > slack.max_drift() { return wall.boundary }
  }
}

// Whether a hit would go from the outline to a curve only because its spot is past the wall's end.
fn is_round_corner(wall: Wall, later: Wall, spot: Point, slack: Slack) -> Bool {
  wall.kind is :outline
    and later.kind is :curve
    and later.distance_to(wall.spot_nearest(spot)) > slack.width
}

// Counting the crossings may be slow, so this is only asked for a hit that's round a corner.
fn Walls.lets_curve_take(self, rule: CornerRule, slack: Slack) -> Bool {
  match rule {
    :outline_keeps => false
    :curve_takes_from_inside(start) => @strictly_surrounds(start, slack)
  }
}

// Replaces `found` with the latest wall within `reach` of the spot, if that's later still. It
// visits a node's children latest first, so that it looks at few walls even where thousands
// overlap.
fn Walls.find_latest(self, at: Size, spot: Point, reach: F64, edit found: Wall) {
  claim terminates
  decreases at

  node = @tree.nodes[at]
  squares = node.boxes.squared_distances(spot)
  var ranks = [0.0; lanes]
  for lane, boundary in @latest[at] { ranks[lane] = -F64(boundary) }
  for _ in 0..lanes {
    lane = lane_of_least(ranks)
    ranks[lane] = F64.infinity()
    if @latest[at][lane] <= found.boundary { return }
    if is_out_of_reach(squares[lane], reach) { continue }
    match node.children[lane] {
      :nothing => {}
      // allow(deep-input): the tree is balanced, so a million walls make 10 levels.
      :node(child) => @find_latest(child, spot, reach, edit found)
      :item(wall) => if @tree.items[wall].distance_to(spot) <= reach { found = @tree.items[wall] }
    }
  }
}
