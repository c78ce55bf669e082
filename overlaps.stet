// Cuts walls where fixed and insulated ones come together.

import vectors { vec2 }
import ./boundaries { Point, Segment, key_of }
import ./boxes { Ray, Rectangle, Span }
import ./meetings { max_along_slope, max_meeting_marks }
import ./slack { Slack }
import ./trails { Mark, trail_from }
import ./tree { Located, Tree }
import ./walls { Wall, Walls }

// The stretches of some walls that are near others, and the rest of them.
internal data Cut { near: List<Wall> = [], apart: List<Wall> = [] }

// Returns the insulated stretches that no later fixed wall lies along.
internal fn insulated_stretches(drawing: Walls, slack: Slack) -> List<Wall> {
  uncovered(drawing, is_insulated: true, slack, regained: slack.width, (_, _) => true)
}

// Returns the fixed stretches that no later insulation lies along. Each stops half a slack short of
// where the insulation ends, so it has the point there. A boundary that's all covered has none.
internal fn fixed_stretches(drawing: Walls, slack: Slack) -> List<Wall> {
  uncovered(
    drawing,
    is_insulated: false,
    slack,
    regained: slack.width / 2.0,
    (covered, border) => covered.boundary == border.boundary,
  )
}

// Where a boundary's kept stretch ends, and a covered one begins.
data Border { point: Point, boundary: Size }

Border is Located {
  fn ends(self) -> Segment { Segment { from: @point, to: @point } }
}

// What's near a later wall reaches a slack past its ends. So `regained` of a covered stretch is
// given back, wherever it `continues` from the border of one that's kept.
fn uncovered(
  drawing: Walls,
  is_insulated: Bool,
  slack: Slack,
  regained: F64,
  continues: fn(Wall, Border) -> Bool,
) -> List<Wall> {
  walls = drawing.all().filter(wall => wall.is_insulated == is_insulated)
  others = drawing.all().filter(wall => wall.is_insulated != is_insulated)
  Cut { near: covered, apart: kept } = cut_where(walls, others, slack.width, (wall, other) => {
    other.boundary > wall.boundary and runs_along(wall, other, drawing, slack)
  })

  covered_ends = Set.of(covered.flat_map(wall => [key_of(wall.from), key_of(wall.to)]))
  var borders = List<Border>()
  for wall in kept {
    for end in [wall.from, wall.to] {
      if covered_ends.has(key_of(end)) {
        borders.push(Border { point: end, boundary: wall.boundary })
      }
    }
  }

  // A wall that only runs past another's border stays whole.
  kept
    + cut_where(covered, borders, regained, (wall, border) => {
      continues(wall, border)
        and min((wall.from - border.point).length(), (wall.to - border.point).length()) <= regained
    }).near
}

// A wall that rises from another by more than this many slacks is within the slack of it for under
// a fiftieth of its length. So they only meet, however slight the angle is.
const max_slow_rise = 100.0

// Two chords of one arc may rise from each other by this many slacks, if each is within one of it.
const max_chord_rise = 8.0

// A wall that's no longer than this many slacks has no direction to speak of.
const max_speck = 4.0

// Whether two walls run the same way, as far as the slack can tell. Those that meet at an angle
// share only a point, and cutting one there would open the insulation.
fn runs_along(a: Wall, b: Wall, drawing: Walls, slack: Slack) -> Bool {
  is_a_longer = (a.to - a.from).length() >= (b.to - b.from).length()
  (long, short) = if is_a_longer { (a, b) } else { (b, a) }
  (along, short_length) = (long.to - long.from, (short.to - short.from).length())
  rise = along.cross(short.to - short.from).abs() / along.length()

  // If they part this slowly, they stay within the slack for too much of their length to ignore.
  if rise <= min(short_length * max_along_slope, max_slow_rise * slack.width) { return true }

  // They may still be chords of one arc. Where they're side by side, the shorter may then go from a
  // slack on one side to a slack on the other.
  start = along.dot(short.from - long.from) / along.length_squared()
  end = along.dot(short.to - long.from) / along.length_squared()
  beside = (end.clamp(0.0, 1.0) - start.clamp(0.0, 1.0)).abs()
  may_be_chords = rise * beside <= 2.0 * slack.width * (end - start).abs()
    and rise <= max_chord_rise * slack.width
  if not may_be_chords { return false }

  // So may two pieces of straight boundaries that meet, which only their neighbors can show.
  short_length <= max_speck * slack.width or not soon_part(a, b, drawing, slack)
}

// Whether the boundaries that two walls are pieces of each go on to leave the other, after no
// longer than they would if they met at an angle.
fn soon_part(a: Wall, b: Wall, drawing: Walls, slack: Slack) -> Bool {
  box = Rectangle.of_segment(a.from, a.to)
  ray = Ray { from: a.from, direction: box.axis }
  span = span_near(Rectangle.of_segment(b.from, b.to), ray, slack.width)
    .within(Span { start: 0.0, end: 2.0 * box.half.x })
  if not (span.start <= span.end) { return true }

  meeting = ray.at((span.start + span.end) / 2.0)
  (first, second) =
    (trail_past(a, b, meeting, drawing, slack), trail_past(b, a, meeting, drawing, slack))
  soon_leaves(first, second, slack) and soon_leaves(second, first, slack)
}

// Follows the walls that `other` would cover, or be covered by, just as it would `wall`.
fn trail_past(wall: Wall, other: Wall, meeting: Point, drawing: Walls, slack: Slack) -> List<Mark> {
  trail_from(Mark { spot: wall.spot_nearest(meeting), wall }, drawing, slack, next => {
    next.is_insulated == wall.is_insulated
      and (next.boundary > other.boundary) == (wall.boundary > other.boundary)
  })
}

fn soon_leaves(trail: [Mark], other: [Mark], slack: Slack) -> Bool {
  shared = trail.count(mark => other.any(near => near.is_beside(mark.spot, slack)))
  shared <= max_meeting_marks and shared < trail.size
}

// Cuts walls where they come within `reach` of others.
internal fn cut(walls: [Wall], others: [Wall], reach: F64) -> Cut {
  cut_where(walls, others, reach, (_, _) => true)
}

fn cut_where<Other: Located + Plain>(
  walls: [Wall],
  others: [Other],
  reach: F64,
  counts: fn(Wall, Other) -> Bool,
) -> Cut {
  if others.is_empty() { return Cut { apart: copy walls } }

  tree = Tree(copy others)
  var parts = Cut {}
  for wall in walls {
    box = Rectangle.of_segment(wall.from, wall.to)
    (ray, length) = (Ray { from: wall.from, direction: box.axis }, 2.0 * box.half.x)
    var spans = List<Span>()
    tree.trace(ray, length, reach, (other, other_box) => {
      if not counts(wall, other) { return length }
      span = span_near(other_box, ray, reach).within(Span { start: 0.0, end: length })
      if span.start <= span.end { spans.push(span) }

      // Once one wall is near all of this one, the rest don't matter.
      if span.start == 0.0 and span.end == length { -1.0 } else { length }
    })

    parts.add(wall, ray, length, merged(spans))
  }

  parts
}

// Returns where a ray is within `reach` of a segment, which is given as its box.
fn span_near(segment: Rectangle, ray: Ray, reach: F64) -> Span {
  seen = segment.view(ray)
  var span = Span.of_band(seen.from.x, seen.direction.x, segment.half.x)
    .within(Span.of_band(seen.from.y, seen.direction.y, reach))
  if not (span.start <= span.end) { span = Span { start: F64.infinity(), end: -F64.infinity() } }

  for end in [-segment.half.x, segment.half.x] {
    offset = vec2(end, 0.0) - seen.from
    (ahead, aside) = (seen.direction.dot(offset), seen.direction.cross(offset))
    if aside.abs() > reach { continue }
    half_chord = (reach * reach - aside * aside).sqrt()
    span = Span {
      start: min(span.start, ahead - half_chord),
      end: max(span.end, ahead + half_chord),
    }
  }

  span
}

// Returns the spans in order, with any that overlap made into one.
fn merged(take spans: List<Span>) -> List<Span> {
  spans.sort_by(span => span.start)
  var runs = List<Span>()
  for span in spans {
    if edit runs.last() is some(run) and span.start <= run.end {
      run.end = max(run.end, span.end)
    } else {
      runs.push(span)
    }
  }

  runs
}

// Adds a wall's stretches, which meet each other and its neighbors exactly.
fn Cut.add(edit self, wall: Wall, ray: Ray, length: F64, near: [Span]) {
  var rest = wall
  for span in near {
    start = if span.start == length { wall.to } else { ray.at(span.start) }
    end = if span.end == length { wall.to } else { ray.at(span.end) }
    if start != rest.from { @apart.push(Wall { ..rest, to: start }) }
    @near.push(Wall { ..wall, from: start, to: end })
    if end == wall.to { return }
    rest.from = end
  }

  @apart.push(rest)
}
