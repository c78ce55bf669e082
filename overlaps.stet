// Cuts walls where fixed and insulated ones come together.

import vectors { vec2 }
import ./boxes { Ray, Rectangle, Span }
import ./walls { Wall, Walls }

// The stretches of some walls that are near others, and the rest of them.
internal data Cut { near: List<Wall> = [], apart: List<Wall> = [] }

// Cuts walls where they come within `reach` of others.
internal fn cut(walls: [Wall], others: [Wall], reach: F64) -> Cut {
  if others.is_empty() { return Cut { apart: copy walls } }

  tree = Walls(copy others)
  var parts = Cut {}
  for wall in walls {
    box = Rectangle.of_segment(wall.from, wall.to)
    (ray, length) = (Ray { from: wall.from, direction: box.axis }, 2.0 * box.half.x)
    var spans = List<Span>()
    tree.trace(ray, length, reach, (_, other_box) => {
      span = span_near(other_box, ray, reach).within(Span { start: 0.0, end: length })
      if span.start <= span.end { spans.push(span) }

      // Once one wall is near all of this one, the rest don't matter.
      if span.start == 0.0 and span.end == length { -1.0 } else { length }
    })

    parts.add(wall, ray, length, merged(spans))
  }

  parts
}

// Returns where a ray is within `reach` of a segment, which is given as its box.
fn span_near(segment: Rectangle, ray: Ray, reach: F64) -> Span {
  seen = segment.view(ray)
  var span = Span.of_band(seen.from.x, seen.direction.x, segment.half.x)
    .within(Span.of_band(seen.from.y, seen.direction.y, reach))
  if not (span.start <= span.end) { span = Span { start: F64.infinity(), end: -F64.infinity() } }

  for end in [-segment.half.x, segment.half.x] {
    offset = vec2(end, 0.0) - seen.from
    (ahead, aside) = (seen.direction.dot(offset), seen.direction.cross(offset))
    if aside.abs() > reach { continue }
    half_chord = (reach * reach - aside * aside).sqrt()
    span = Span {
      start: min(span.start, ahead - half_chord),
      end: max(span.end, ahead + half_chord),
    }
  }

  span
}

// Returns the spans in order, with any that overlap made into one.
fn merged(take spans: List<Span>) -> List<Span> {
  spans.sort_by(span => span.start)
  var runs = List<Span>()
  for span in spans {
    if edit runs.last() is some(run) and span.start <= run.end {
      run.end = max(run.end, span.end)
    } else {
      runs.push(span)
    }
  }

  runs
}

// Adds a wall's stretches, which meet each other and its neighbors exactly.
fn Cut.add(edit self, wall: Wall, ray: Ray, length: F64, near: [Span]) {
  var rest = wall
  for span in near {
    start = if span.start == length { wall.to } else { ray.at(span.start) }
    end = if span.end == length { wall.to } else { ray.at(span.end) }
    if start != rest.from { @apart.push(Wall { ..rest, to: start }) }
    @near.push(Wall { ..wall, from: start, to: end })
    if end == wall.to { return }
    rest.from = end
  }

  @apart.push(rest)
}
