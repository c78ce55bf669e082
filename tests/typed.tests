// Draws a 30 by 10 plate at any angle. Whatever is within the stated precision has to act as if it
// touched, and whatever is further off has to stay apart.

import math { tau }
import random
import spherewalk { Boundary, Options, Point, Region, Values, point }
import ../shapes { direction, steps_of, turned }
import ./checks { expect_about, owner_near }
import ./placings { Degrees, StatedPlacing }
import ./plates { heater, rim }

fn rim_path() -> List<Point> {
  [point(0.0, 0.0), point(30.0, 0.0), point(30.0, 10.0), point(0.0, 10.0), point(0.0, 0.0)]
}

type Decimals = Int where 2 <= it <= 9
type Way = nearest | down | up | toward_zero

data Typing { decimals: Decimals, way: Way }

fn Typing.number(self, exact: F64) -> F64 {
  scale = F64((10).pow(@decimals))
  digits = match @way {
    :nearest => (exact * scale).round()
    :down => (exact * scale).floor()
    :up => (exact * scale).ceil()
    :toward_zero => (exact * scale).trunc()
  }

  digits / scale
}

fn Typing.points(self, exact: [Point], angle: F64) -> List<Point> {
  exact.map(spot => turned(spot, angle)).map(spot => point(@number(spot.x), @number(spot.y)))
}

// This is what README.md says to state.
fn Typing.precision(self) -> F64 {
  (if @way is :nearest { 2.0 } else { 3.0 }) / F64((10).pow(@decimals))
}

// A heater runs between two whole numbers along the plate's bottom edge.
type Mark = Int where 0 <= it <= 30
type Span = (Mark, Mark)

test "the latest typed boundary has a shared stretch, however it's turned and rounded" (
  before: List<Span>,
  after: List<Span>,
  degrees: Degrees,
  typing: Typing,
) {
  angle = F64(degrees).to_radians()
  plate_at = before.count(span => span.0 != span.1)
  spans = (before + [(0, 30)] + after).filter(span => span.0 != span.1)
  var boundaries = spans.map(((from, to)) => {
    Boundary.curve(typing.points([point(F64(from), 0.0), point(F64(to), 0.0)], angle))
  })

  boundaries[plate_at] = Boundary.outline(typing.points(rim_path(), angle))
  region = Region(boundaries, typing.precision())
  for x in 0..30 {
    latest = spans.find_last_where(((from, to)) => min(from, to) <= x < max(from, to))
    for y in [0.0, 0.25] {
      expect owner_near(region, turned(point(F64(x) + 0.5, y), angle)) == latest
    }
  }
}

test "typed heaters give the true value, on plates that are turned at random" {
  typing = Typing { decimals: each(2, 6), way: :nearest }
  var rng = random.new(1)
  for _ in 0..200 {
    angle = tau * rng.float()
    plate = Boundary.outline(typing.points(rim_path(), angle))
    curve = Boundary.curve(typing.points([point(20.0, 0.0), point(25.0, 0.0)], angle))
    region = Region([plate, curve], typing.precision())
    influence = region.walk(turned(point(22.5, 1.25), angle), Options { walks: 500 })
    expect_about(Values([20.0, 100.0]).estimate(influence), 74.93)
  }
}

test "boundaries lie along each other just when they're within the precision" (
  placing: StatedPlacing,
) {
  for gap in [-3.0, -1.01, -1.0, -0.5, 0.0, 0.5, 1.0, 1.01, 3.0] {
    y = gap * placing.site.precision
    (plate, curve) = (rim(), heater(20.0, 25.0, y))
    start = placing.place(point(22.0, 2.0))

    // If they're separate, a heater inside the plate hides the edge, and one outside is hidden.
    expect owner_near(placing.region([plate, curve]), start) == Int(gap >= -1.0)
    expect owner_near(placing.region([curve, plate]), start) == Int(gap <= 1.0)
  }
}

test "a point is on the outline just when it's within the precision" (placing: StatedPlacing) {
  hole = rim_path().map(corner => corner * 0.2 + point(4.0, 4.0))
  region = placing.region([rim(), Boundary.outline(hole)])

  // These are a side, a corner and a side of the hole, each with its way out.
  exits = [
    (point(22.0, 0.0), point(0.0, -1.0)),
    (point(30.0, 10.0), point(0.6, 0.8)),
    (point(7.0, 4.0), point(0.0, 1.0)),
  ]

  for (spot, outward) in exits {
    for distance in [-3.0, 0.0, 0.5, 1.0, 1.01, 1.9, 3.0] {
      start = placing.place(spot + outward * (distance * placing.site.precision))
      expect region.contains(start) == (distance <= 1.0)
    }
  }
}

test "ends within the precision are joined, and no walk gets out between any that are" (
  placing: StatedPlacing,
  bearing: Degrees,
) {
  // A walk that got out would reach this fence.
  fence = Boundary.curve(rim_path().map(corner => corner * 1.2 - point(3.0, 1.0)))
  for gap in [0.5, 1.0, 1.5, 2.0, 2.5, 3.01] {
    miss = direction(F64(bearing).to_radians()) * (gap * placing.site.precision)
    region = placing.region([Boundary.outline(rim_path()[..4] + [miss]), fence]) catch problem {
      expect gap > 1.0 and problem is :open_outline(_)
      continue
    }

    expect gap < 3.0
    expect not region.contains(placing.place(point(-2.0, 0.0)))
    start = placing.place(point(4.0, 4.0) * placing.site.precision)
    expect region.walk(start, Options { walks: 50 }).hits_on(0) == 50
  }
}

test "a hit doesn't travel along an edge whose typed boundaries are shorter than the precision" {
  // Typed to two decimals, the edge is a staircase. Each of its steps is a boundary.
  (angle, precision) = (each(30.0, 37.0, 45.0).to_radians(), each(0.02, 0.1))
  typing = Typing { decimals: 2, way: :nearest }
  var edge = typing.points(List.filled_by(6001, i => point(F64(i) / 200.0, 0.0)), angle)
  edge.dedup()
  steps = steps_of(edge)
  region = Region([Boundary.outline(typing.points(rim_path()[1..], angle))] + steps, precision)

  var furthest = 0.0
  for i in 0..steps.size {
    spot = edge[i].mix(edge[i + 1], 0.4)
    furthest = max(furthest, (edge[owner_near(region, spot) - 1] - spot).length())
  }

  // A hit may be passed on a few times, by up to one precision each time.
  expect furthest <= 4.0 * precision
}
