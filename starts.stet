// Decides where the walks from a point start. It has three words for places, which are all in the
// region's own coordinates:
// - The point is what the user asked about.
// - The spot is the nearest place on a wall, for a point that's on one.
// - The start is where the walks begin. That's the point, unless it's on insulation. Then each side
//   of the spot that has plate offers a start, just clear of the walls, and one of them is chosen.

part of region

// What all the walks from a point have in common: their start, or else how they all end.
type Outset = on_spheres(Point, Survey) | on_stars(Point) | settled(Ending)

fn Outset.start_on_stars(self) -> Point? {
  if self is :on_stars(start) { start } else { none }
}

fn Region.set_out(self, point: Point, options: Options) -> Outset {
  claim terminates
  claim (result is :on_spheres(_, _)) == (@insulation is none)
  claim if result is :on_spheres(start, _) { identical(start, point) }
  claim if result is :settled(:abandoned) {
    last Region.starts_around returned found and found.is_empty()
  }

  insulation = @insulation else return :on_spheres(point, @survey_from_plate(point))
  spot = @spot_under(point) else return :on_stars(point)

  // A point that's in the plate, and off the walls by more than rounding, has a side of its own.
  has_side = (spot - point).length() > @frame.slack.rounding and @walls.surrounds(point)
  if fixed_at(spot, insulation, @frame.slack) is some(boundary)
      and not (has_side and is_wire_hidden(point, insulation, @frame.slack)) {
    return :settled(:hit(boundary))
  }

  var starts = @starts_around(spot).sorted_by(start => (start - point).length())
  if starts.is_empty() { return :settled(:abandoned) }
  if has_side { @put_own_side_first(edit starts, point) }
  :on_stars(@open_start(starts, is_first_own: has_side, options))
}

// Finds the nearest wall to a point that's in the plate. One that's just outside counts as on the
// outline, though a curve that's further out may be nearer.
fn Region.survey_from_plate(self, point: Point) -> Survey {
  survey = @walls.survey(point)
  nearest = survey.nearest

  // Counting the crossings may be slow, so it's left until nothing else settles it.
  is_by_curve =
    nearest.distance <= 2.0 * @frame.slack.width and @walls.wall_of(nearest).kind is :curve
  if not is_by_curve or @walls.surrounds(point) { return survey }

  // No wall is nearer than the curve is.
  on_outline = @walls.nearest_on_outline(point) else return survey
  Survey { nearest: on_outline, clearance: nearest.distance }
}

// Returns the nearest spot on the walls, if that's within the slack of a point. For a point that's
// outside the outline, it's always the nearest spot on the outline.
fn Region.spot_under(self, point: Point) -> Point? {
  if not @walls.surrounds(point) {
    return @walls.spot_of(try @walls.nearest_on_outline(point), point)
  }

  nearest = @walls.nearest(point)
  if nearest.distance <= @frame.slack.width { @walls.spot_of(nearest, point) } else { none }
}

// Returns the fixed boundary that a spot is on, though it may be on insulation too.
fn fixed_at(spot: Point, insulation: Insulation, slack: Slack) -> Size? {
  fixed = try insulation.fixed
  Survey { nearest, clearance } = fixed.survey(spot)
  if nearest.distance <= slack.width { fixed.owner(spot, nearest, clearance, slack) } else { none }
}

// Whether insulation parts a point from the nearest fixed stretch, which ends on its other face.
// That wire may stay within the slack for a long way, but the point is only on it at its end.
fn is_wire_hidden(point: Point, insulation: Insulation, slack: Slack) -> Bool {
  fixed = insulation.fixed else return false
  nearest = fixed.nearest(point)
  (spot, wire) = (fixed.spot_of(nearest, point), fixed.wall_of(nearest))
  stop = insulation.barriers.stop_between(point, spot) else return false
  if not stop.wall.is_insulated or stop.wall.boundary == wire.boundary { return false }

  trail = trail_from(Mark { spot, wall: wire }, fixed, slack, _ => true)
  end = trail.max_by(mark => mark.spot.dot(stop.normal)) else panic("a trail has its first mark")
  (end.spot - stop.wall.spot_nearest(point)).dot(stop.normal) <= slack.width
    and (end.spot - point).length() > slack.width
}

// A start is over this many slacks from every wall. No place between two walls that touch is.
const min_clearance = 0.7

// Starts are looked for on ever larger circles. This many of them, each this many times as wide as
// the last, grow from the finest slack until they're around the whole region.
const max_circles = 84
const circle_growth = 1.5

// Returns a start on each side of a spot. There are none if the plate has no part there that's
// wider than the slack.
fn Region.starts_around(self, spot: Point) -> List<Point> {
  // The sharper a corner is, the further out it has room.
  for circle in 0..max_circles {
    radius = @frame.slack.width * circle_growth.powi(circle)
    if radius > 2.0 { break }
    starts = @arc_middles(spot, radius).filter(start => {
      @walls.nearest(start).distance > min_clearance * @frame.slack.width
        and @walls.encloses(start, 0.0)
        and not @is_across_gap(spot, start)
    })

    if not starts.is_empty() { return starts }
  }

  []
}

// Returns the middle of each arc that the walls cut a circle into.
fn Region.arc_middles(self, center: Point, radius: F64) -> List<Point> {
  var angles = @walls.near(center, radius).flat_map(wall => wall.angles_on_circle(center, radius))
  if angles.is_empty() { angles.push(0.0) }
  angles.sort_by(angle => angle)
  angles.push(angles[0] + tau)
  List.filled_by(
    angles.size - 1,
    i => center + direction_at((angles[i] + angles[i + 1]) / 2.0) * radius,
  )
}

// The way to a start is cut into this many equal parts, and checked between them. That finds any
// gap that's wider than a part and two slacks. The number has nothing to do with the meeting angle.
const gap_check_parts = 16

// Whether the way from a spot to a start leaves the plate, as it would to another part of it.
fn Region.is_across_gap(self, spot: Point, start: Point) -> Bool {
  for i in 1..gap_check_parts {
    if not @walls.encloses(spot.mix(start, F64(i) / F64(gap_check_parts)), @frame.slack.width) {
      return true
    }
  }

  false
}

// The nearest start may be across a wall, and in a sharp corner all of them may be.
fn Region.put_own_side_first(self, edit starts: List<Point>, point: Point) {
  if starts.find_where(start => @walls.stop_between(point, start) is none) is some(at) {
    starts.swap(0, at)
  } else if @way_out(point) is some(start) {
    starts.insert(0, start)
  }
}

// A stride is two slacks long. Along the middle of a corner, each wall draws away at half the slope
// between them, so a stride gains this many slacks of room where they only just count as meeting.
const min_gain = max_along_slope

// This many such strides gain the whole clearance.
const max_strides =
  (min_clearance / min_gain).ceil().to_int() else panic("a stride gains something")

// Goes from a point to a start, through no wall. Each stride has to gain enough room, or it could
// run far along between walls that lie along each other.
fn Region.way_out(self, point: Point) -> Point? {
  width = @frame.slack.width
  var position = point
  for _ in 0..max_strides {
    in_sight = @arc_middles(position, 2.0 * width)
      .filter(next => @walls.stop_between(position, next) is none)
    next = try in_sight.max_by(next => @walls.nearest(next).distance)
    room = @walls.nearest(next).distance
    if room > min_clearance * width { return next }
    if room < @walls.nearest(position).distance + min_gain * width {
      // This is the middle of a channel, which is a side of its own if its walls don't touch.
      return if room > width / 2.0 { next } else { none }
    }

    position = next
  }

  none
}

// Another side only has to show that it's open, which a few trial walks usually do.
const other_side_trials = 4

// A point's own side gets enough trials to be kept 99 times in 100 if 1 walk in 100 arrives. A side
// that's shut off takes every step of every trial, so where they'd take over `own_side_steps` in
// all, there are fewer. The fewest are still enough if 7 walks in 100 arrive.
const max_own_side_trials = 500
const min_own_side_trials = 64
const own_side_steps = 1_000_000

// Returns the first start, unless it seems to be shut off and another doesn't. If it's on the
// point's own side, that takes far more trial walks to show.
fn Region.open_start(self, starts: [Point], is_first_own: Bool, options: Options) -> Point {
  require not starts.is_empty()

  preferred = starts[0]
  var rng = random.new(0)
  if starts.size == 1 or @any_arrives(preferred, 1, options, edit rng) { return preferred }
  for other in starts[1..] {
    if not @any_arrives(other, other_side_trials, options, edit rng) { continue }
    trials = (own_side_steps / options.max_steps).clamp(min_own_side_trials, max_own_side_trials)
    return if is_first_own and @any_arrives(preferred, trials, options, edit rng) {
      preferred
    } else {
      other
    }
  }

  preferred
}

fn Region.any_arrives(self, start: Point, trials: Int, options: Options, edit rng: Rng) -> Bool {
  for _ in 0..trials {
    if @walk_on_stars(start, options, edit rng) is :hit(_) { return true }
  }

  false
}
