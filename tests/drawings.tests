// Draws outlines and curves on a small grid, where they often overlap, meet and cross. Exact
// integers say which boundary each spot belongs to, wherever the drawing is put.

import spherewalk { Boundary, Options, Point, Region, point }
import ./placings { GridPlacing }
import ./plates { rectangle, rim }

// Corners are 6 apart, so that the halves and thirds of a side also end on whole numbers.
const pitch = 6
const width = 3 * pitch

type Spot = (Int, Int)
type Cell = Int where 0 <= it <= 3
type Parts = Int where 1 <= it <= 3

// Each of a shape's sides is cut into `parts` segments.
data Shape { corners: List<(Cell, Cell)>, is_outline: Bool, parts: Parts }

// The shapes are listed on either side of a square plate, which ensures that there's an outline.
data Drawing { before: List<Shape>, plate_parts: Parts, after: List<Shape> }

fn placed(placing: GridPlacing, spot: Spot) -> Point {
  placing.place(point(F64(spot.0), F64(spot.1)))
}

// A shape with no length would be refused, so it's left out.
fn Drawing.shapes(self) -> List<Shape> {
  plate = Shape { corners: [(0, 0), (3, 0), (3, 3), (0, 3)], is_outline: true, parts: @plate_parts }
  (@before + [plate] + @after).filter(shape => not shape.sides().is_empty())
}

fn Shape.sides(self) -> List<(Spot, Spot)> {
  var spots: List<Spot> = @corners.map(((x, y)) => (x * pitch, y * pitch))
  if @is_outline and not spots.is_empty() { spots.push(spots[0]) }
  spots.dedup()
  List.filled_by(max(spots.size - 1, 0), i => (spots[i], spots[i + 1]))
}

// Returns the spots that cut a side into equal parts, with both of its ends.
fn cut(side: (Spot, Spot), parts: Int) -> List<Spot> {
  (a, b) = side
  List.filled_by(parts + 1, i => (a.0 + (b.0 - a.0) * i / parts, a.1 + (b.1 - a.1) * i / parts))
}

fn region_of(shapes: [Shape], placing: GridPlacing) -> Region {
  Region(shapes.map(shape => {
    points =
      shape.sides().flat_map(side => cut(side, shape.parts)).map(spot => placed(placing, spot))
    if shape.is_outline { Boundary.outline(points) } else { Boundary.curve(points) }
  }))
}

fn is_on(side: (Spot, Spot), spot: Spot) -> Bool {
  (a, b) = side
  (ax, ay, bx, by) = (a.0 - spot.0, a.1 - spot.1, b.0 - spot.0, b.1 - spot.1)
  ax * by == ay * bx and ax * bx + ay * by <= 0
}

test "a point on several boundaries gets the latest one" (drawing: Drawing, placing: GridPlacing) {
  shapes = drawing.shapes()
  (region, sides) = (region_of(shapes, placing), shapes.map(shape => shape.sides()))
  for x in 0..=width {
    for y in 0..=width {
      latest = sides.find_last_where(own => own.any(side => is_on(side, (x, y)))) else continue
      spot = placed(placing, (x, y))
      if not shapes[latest].is_outline and not region.contains(spot) { continue }
      expect region.walk(spot, Options { walks: 1 }).hits_on(latest) == 1
    }
  }
}

// Cuts every side at each corner of the grid that it passes through. Sides can only share whole
// pieces like these, so this gives each piece once, with the latest shape that has it.
fn owned_pieces(shapes: [Shape]) -> Map<(Spot, Spot), Int> {
  var owners = Map<(Spot, Spot), Int>()
  for at, shape in shapes {
    for (a, b) in shape.sides() {
      spots = cut((min(a, b), max(a, b)), (b.0 - a.0).gcd(b.1 - a.1) / pitch)
      for i in 1..spots.size { owners[(spots[i - 1], spots[i])] = at }
    }
  }

  owners
}

test "walks end as they do with the overlaps cut away by hand" (
  drawing: Drawing,
  placing: GridPlacing,
) {
  shapes = drawing.shapes()
  region = region_of(shapes, placing)

  // The pieces fence in the walks, so the outline around them is never reached.
  pieces = owned_pieces(shapes).entry_list()
  frame = [(-1, -1), (width + 1, -1), (width + 1, width + 1), (-1, width + 1), (-1, -1)]
  by_hand = Region(
    pieces.map(piece => Boundary.curve([
      placed(placing, piece.key.0),
      placed(placing, piece.key.1),
    ])) + [Boundary.outline(frame.map(spot => placed(placing, spot)))]
  )

  var differences = 0
  for i in 0..81 {
    start = placing.place(point(F64(i % 9) * 2.0 + 0.913, F64(i / 9) * 2.0 + 1.071))
    if not region.contains(start) { continue }

    // With the same start and seed, a walk takes the same path in both regions.
    options = Options { walks: 1 }
    [piece] = by_hand.walk(start, options).hits.keys() else panic("the walk was abandoned")
    differences += 1 - region.walk(start, options).hits_on(pieces[piece].value)
  }

  // The regions differ in size, so one may stop a walk a jump sooner. Right beside a corner, that
  // can change its boundary, which is too rare to happen twice.
  expect differences <= 1
}

// Counts the sides that a ray crosses. It's too steep to pass through another whole spot.
fn is_enclosed(outline: [(Spot, Spot)], spot: Spot) -> Bool {
  crossings = outline.count(((a, b)) => {
    (ax, ay, bx, by) = (a.0 - spot.0, a.1 - spot.1, b.0 - spot.0, b.1 - spot.1)
    (is_a_left, is_b_left) = (ay > 100 * ax, by > 100 * bx)
    is_a_left != is_b_left and (ax * by > ay * bx) == is_b_left
  })

  crossings % 2 == 1 or outline.any(side => is_on(side, spot))
}

test "a point is inside just when an odd number of outlines surround it" (
  drawing: Drawing,
  placing: GridPlacing,
) {
  shapes = drawing.shapes()
  region = region_of(shapes, placing)
  outline = shapes.filter(shape => shape.is_outline).flat_map(shape => shape.sides())
  for x in -1..=width + 1 {
    for y in -1..=width + 1 {
      expect region.contains(placed(placing, (x, y))) == is_enclosed(outline, (x, y))
    }
  }
}

test "a point in one hole is outside, and a point that two holes cover is inside" {
  region = Region([
    rim(),
    rectangle(point(5.0, 2.0), point(15.0, 8.0)),
    rectangle(point(10.0, 4.0), point(20.0, 6.0)),
  ])

  (x, is_inside) = each((7.0, false), (18.0, false), (25.0, true), (12.0, true))
  expect region.contains(point(x, 5.0)) == is_inside
}

// The spot on a side that's nearest to a start. It needn't be whole, so the spot and the start are
// both multiplied by `scale`.
data Foot { spot: Spot, scale: Int, squared_distance: Int }

fn scaled(spot: Spot, scale: Int) -> Spot { (spot.0 * scale, spot.1 * scale) }

fn Foot.new(side: (Spot, Spot), start: Spot) -> Foot {
  (a, b) = side
  (dx, dy) = (b.0 - a.0, b.1 - a.1)
  scale = dx * dx + dy * dy
  ahead = ((start.0 - a.0) * dx + (start.1 - a.1) * dy).clamp(0, scale)
  spot = (a.0 * scale + dx * ahead, a.1 * scale + dy * ahead)
  (x, y) = (spot.0 - start.0 * scale, spot.1 - start.1 * scale)
  Foot { spot, scale, squared_distance: x * x + y * y }
}

fn Foot.is_nearer(self, other: Foot) -> Bool {
  @squared_distance * other.scale * other.scale < other.squared_distance * @scale * @scale
}

fn Foot.is_on(self, side: (Spot, Spot)) -> Bool {
  is_on((scaled(side.0, @scale), scaled(side.1, @scale)), @spot)
}

// Returns the latest shape at each of the spots that are nearest to a start.
fn nearest_owners(sides: [List<(Spot, Spot)>], start: Spot) -> List<Int> {
  feet = sides.flat_map(own => own.map(side => Foot(side, start)))
  var best = feet[0]
  for foot in feet {
    if foot.is_nearer(best) { best = foot }
  }

  feet
    .filter(foot => not best.is_nearer(foot))
    .filter_map(foot => sides.find_last_where(own => own.any(side => foot.is_on(side))))
}

test "a walk that stops short counts for the latest boundary at its nearest spot" (
  drawing: Drawing,
  placing: GridPlacing,
) {
  shapes = drawing.shapes()
  (region, sides) = (region_of(shapes, placing), shapes.map(shape => shape.sides()))
  for x in 0..=width {
    for y in 0..=width {
      start = placed(placing, (x, y))
      if not region.contains(start) { continue }

      // With so coarse a tolerance, the walk stops where it starts.
      influence = region.walk(start, Options { walks: 1, tolerance: 0.99 })
      expect nearest_owners(sides, (x, y)).any(owner => influence.hits_on(owner) == 1)
    }
  }
}
