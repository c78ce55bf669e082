import ./boundaries { Segment, is_finite }
import ./shapes { at, circle, full_turn, ring, square }

test "a square contains its inside, sides and corners, and nothing else" {
  (x, y) = (each(-0.5, -1e-9, 0.0, 0.3, 1.0, 1.000000001), each(-1e-9, 0.0, 0.5, 1.0, 1.2))
  expect Region(square()).contains(at(x, y)) == (0.0 <= x <= 1.0 and 0.0 <= y <= 1.0)
}

test "a hole is outside, and an island in it is inside" {
  region = Region([ring(circle(3.0, 40)), ring(circle(2.0, 40)), ring(circle(1.0, 40))])
  expect [0.5, 1.5, 2.5, 3.5].map(x => region.contains(at(x, 0.0))) == [true, false, true, false]
}

test "a curve encloses nothing, even if it's closed or outside" {
  closed = Boundary.curve([at(0.2, 0.2), at(0.8, 0.2), at(0.5, 0.8), at(0.2, 0.2)])
  region = Region(square() + [closed, Boundary.curve([at(0.5, 0.9), at(2.0, 0.9)])])
  expect region.contains(at(0.5, 0.4)) and region.contains(at(0.1, 0.4))
  expect not region.contains(at(1.5, 0.9))
}

test "a point that isn't finite is outside" {
  odd = each(F64.nan(), F64.infinity(), -F64.infinity())
  expect not Region(square()).contains(each(at(odd, 0.5), at(0.5, odd)))
}

test "which points are inside doesn't depend on the region's size or position" {
  (low, high) = each(
    (0.0, 1e-300),
    (0.0, 4e-323),
    (-1e300, 1e300),
    (-1.2e308, 1.2e308),
    (5e6, 5e6 + 0.001),
    (1e15, 1e15 + 8.0),
  )

  region = Region(square(low, high))
  quarter = high / 4.0 - low / 4.0
  expect region.contains(at(low + quarter, high - quarter)) and region.contains(at(low, high))
  expect not region.contains(at(low - quarter / 2.0, low + quarter))
}

test "a point that's rounded off a slanted side is still on it" (step: u8) {
  (a, b) = (at(1000.1, 2000.7), at(1000.9, 2001.3))
  region = Region([ring([a, b, at(1000.0, 2002.0)])])
  expect region.contains(a + (b - a) * (F64(step) / 255.0))
}

test "boundaries that don't make a region are refused" {
  expect Region([]) fails :no_outline
  expect Region([Boundary.curve([at(0.0, 0.0), at(1.0, 0.0)])]) fails :no_outline
  expect Region(square()[..3]) fails :open_outline(_)
  expect Region(square() + [Boundary.curve([])]) fails :no_length(4)
  expect Region(square() + [Boundary.curve([at(0.5, 0.5), at(0.5, 0.5)])]) fails :no_length(4)
  expect Region(square() + [Boundary.curve([at(0.5, 0.5), at(F64.nan(), 0.5)])]) fails :not_finite(
    4
  )
}

test "an outline may repeat a corner, and close at minus zero" {
  corners = [at(0.0, 0.0), at(1.0, 0.0), at(1.0, 0.0), at(0.0, 1.0), at(-0.0, -0.0)]
  expect Region([Boundary.outline(corners)]).contains(at(0.2, 0.2))
}

test "ends that miss only by rounding are joined" {
  (center, radius) = each((at(0.0, 0.0), 1.0), (at(-3e5, 0.0), 0.01), (at(0.0, 0.0), 1e200))
  points = full_turn(32, _ => radius).map(corner => center + corner)
  expect points[0] != points[32]

  // The second point's ray runs through the gap.
  region = Region([Boundary.outline(points)])
  expect region.contains(center) and region.contains(center + at(0.0, points[32].y / 2.0))
}

test "a real gap is refused, however small it looks" {
  corners = [at(0.0, 0.0), at(1.0, 0.0), at(0.0, 1.0), at(0.0, 1e-9)]
  expect Region([Boundary.outline(corners)]) fails :open_outline(_)
}

test "any coordinates make a region or are refused" (corners: List<(F64, F64)>) {
  points = corners.map(((x, y)) => at(x, y))
  region = Region([Boundary.outline(points + points.first_items(each(0, 1)))]) catch _ { return }
  for point in points {
    expect region.contains(point) and region.walk(point, Options { walks: 2 }).abandoned == 0
  }
}

test "any precision makes a region or is refused" (corners: List<(F64, F64)>, precision: F64) {
  points = corners.map(((x, y)) => at(x, y))
  outline = [Boundary.outline(points + points.first_items(each(0, 1)))]
  region = Region(outline, precision) catch problem {
    :bad_precision(coarsest) = problem else return
    Region(outline, coarsest) catch :open_outline(_) { return }
  }

  for point in points {
    expect region.contains(point) and region.walk(point, Options { walks: 2 }).abandoned == 0
  }
}

// On so small a grid, sides often overlap and cross, and the ray often passes through corners.
type Cell = Int where 0 <= it <= 6
type Spot = (Cell, Cell)

// This uses exact integers, and another ray, which is too steep to pass through a point of the
// grid.
fn is_enclosed(corners: [Spot], spot: Spot) -> Bool {
  var crossings = 0
  for i, corner in corners {
    next = corners[(i + 1) % corners.size]
    (ax, ay) = (corner.0 - spot.0, corner.1 - spot.1)
    (bx, by) = (next.0 - spot.0, next.1 - spot.1)
    turn = ax * by - ay * bx
    if turn == 0 and ax * bx + ay * by <= 0 { return true }
    (is_a_left, is_b_left) = (ay > 100 * ax, by > 100 * bx)
    if is_a_left != is_b_left and (turn > 0) == is_b_left { crossings += 1 }
  }

  crossings % 2 == 1
}

test "any polygon contains just the points that exact arithmetic says" (more: List<Spot>) {
  corners: List<Spot> = [(1, 1), (4, 2)] + more
  region = Region([ring(corners.map(corner => at(F64(corner.0), F64(corner.1))))])
  for x in 0..=6 {
    for y in 0..=6 {
      expect region.contains(at(F64(x), F64(y))) == is_enclosed(corners, (x, y))
    }
  }
}

test "a region that's one step of an F64 wide still has its corners" {
  low = each(0.0, 1.0, (1.0).nextafter(2.0), -1e300)
  high = low.nextafter(F64.infinity())
  region = Region(square(low, high))
  expect region.contains(at(each(low, high), each(low, high)))
  expect not region.contains(at(high.nextafter(F64.infinity()), low))
}

test "a segment with no length is ignored, wherever it is" {
  (inside, in_hole) = (at(1.5, 0.0), at(0.5, 0.0))
  (rim, hole) = (ring(circle(2.0, 8)), ring(circle(1.0, 8)))
  dots = [inside, in_hole].map(dot => Segment { from: dot, to: dot })
  dotted = Region([rim, Boundary { segments: hole.segments + dots }])
  options = Options { walks: 100 }
  expect not dotted.contains(in_hole)
  expect dotted.walk(inside, options) == Region([rim, hole]).walk(inside, options)
}

test "a segment with no length doesn't coarsen the tolerance, though it's far away" {
  // A small plate in map coordinates, whose top side was padded with a segment of zeros.
  plate = square(5e6, 5e6 + 0.02)
  var padded = copy plate
  padded[2].segments.push(Segment { from: at(0.0, 0.0), to: at(0.0, 0.0) })

  (spot, options) = (at(5e6 + 0.01, 5e6 + 0.016), Options { walks: 100 })
  expect Region(padded).walk(spot, options).shares() == Region(plate).walk(spot, options).shares()
}

// A segment with no length, which is either anywhere at all or on the end of another segment.
type Dot = anywhere(F64, F64) | on_end(u8)

test "segments with no length change nothing about a region" (dots: List<(Dot, u8)>) {
  // The two halves of the outline miss each other by rounding at one end.
  plain = [
    Boundary.outline([at(0.0, 0.0), at(3.0, 0.0), at(3.0, 1.0)]),
    Boundary.outline([at(3.0, 1.0), at(0.0, 1.0), at(0.0, 1e-14)]),
    Boundary.curve([at(1.0, 0.5), at(2.0, 0.5)]),
    ring([at(0.2, 0.2), at(0.8, 0.2), at(0.5, 0.8)]),
  ]
  ends = plain.flat_map(boundary => boundary.segments).flat_map(side => [side.from, side.to])

  var dotted = copy plain
  for (dot, place) in dots {
    spot = match dot {
      :anywhere(x, y) => at(x, y)
      :on_end(end) => ends[Int(end) % ends.size]
    }

    edit segments = dotted[Int(place) % 4].segments
    segments.insert(Int(place) / 4 % (segments.size + 1), Segment { from: spot, to: spot })
    if not is_finite(spot) {
      expect Region(dotted) fails :not_finite(_)
      return
    }
  }

  expect Region(dotted) == Region(plain)
}

// With so few corners, a list of strokes often closes.
type Corner = a | b | c
data Stroke { from: Corner, to: Corner, is_curve: Bool }

table place(corner: Corner) -> Point {
  :a => at(0.25, 0.25)
  :b => at(2.0, 0.5)
  :c => at(0.5, 3.0)
}

test "an outline is refused just when an odd number of its segments end somewhere" (
  drawn: List<Stroke>,
) {
  strokes = drawn.filter(stroke => stroke.from != stroke.to)
  boundaries = square() + strokes.map(stroke => {
    ends = [place(stroke.from), place(stroke.to)]
    if stroke.is_curve { Boundary.curve(ends) } else { Boundary.outline(ends) }
  })

  loose = Corner.all.filter(corner => {
    strokes.count(each => not each.is_curve and (each.from == corner or each.to == corner)) % 2 == 1
  })

  _ = Region(boundaries) catch problem {
    expect problem is :open_outline(end) and loose.any(corner => place(corner) == end)
    return
  }

  expect loose.is_empty()
}

test "an open outline is refused even if a curve closes it, and whichever is listed first" {
  corners = [at(0.0, 1.0), at(0.0, 0.0), at(1.0, 0.0), at(1.0, 1.0)]
  (cup, lid) = (Boundary.outline(corners), Boundary.curve([corners[0], corners[3]]))
  expect Region(each([cup, lid], [lid, cup])) fails :open_outline(_)
}

// A square with two curves in it. Most changes to them leave the frame as it was.
fn wired() -> List<Boundary> {
  square() + [
    Boundary.curve([at(0.2, 0.2), at(0.3, 0.4), at(0.5, 0.5)]),
    Boundary.curve([at(0.6, 0.6), at(0.8, 0.7), at(0.7, 0.8), at(0.6, 0.6)]),
  ]
}

test "a region that's made again has the same fingerprint, whatever is ignored in its drawing" {
  var padded = wired()
  padded[0].segments[0].from = at(-0.0, -0.0)
  padded[4].segments.insert(1, Segment { from: at(7.0, 7.0), to: at(7.0, 7.0) })
  precision = each(0.0, 0.001)
  expect Region(each(wired(), padded), precision).fingerprint
    == Region(wired(), precision).fingerprint
}

test "the least change to any coordinate changes the fingerprint" {
  var changed = wired()
  edit segment = changed[each(4, 5)].segments[each(0, 1)]
  edit end = if each(true, false) { segment.from } else { segment.to }
  edit coordinate = if each(true, false) { end.x } else { end.y }
  coordinate = coordinate.nextafter(1.0)
  expect Region(changed).fingerprint != Region(wired()).fingerprint
}

test "a change of order, grouping, kind, insulation, place or precision changes the fingerprint" {
  var swapped = wired(), regrouped = wired(), holed = wired()
  swapped.swap(4, 5)
  regrouped[4].segments.push(regrouped[5].segments.remove(0))
  holed[5].kind = :outline

  var drawings: List<List<Boundary>> = [wired(), swapped, regrouped, holed]
  for boundary in 0..6 {
    var lagged = wired()
    lagged[boundary].is_insulated = true
    drawings.push(lagged)
  }

  // The last two of these have the first one's walls, in their own coordinates.
  drawings += [square(-1.0, 1.0), square(-2.0, 2.0), square(-2.0, 0.0)]
  fingerprints = drawings.flat_map(drawing => {
    [0.0, 0.001, 0.002].map(precision => Region(drawing, precision).fingerprint)
  })

  expect Set.of(fingerprints).size == fingerprints.size
}
