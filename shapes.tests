// Shapes that several modules' tests use.

import math { tau }
import vectors { vec2 }
import ./boundaries { Boundary, Point }

pub fn at(x: F64, y: F64) -> Point { vec2(x, y) }

pub fn ring(points: [Point]) -> Boundary { Boundary.outline((copy points) + [points[0]]) }

// The bottom, right, top and left sides of a square.
pub fn square(low: F64 = 0.0, high: F64 = 1.0) -> List<Boundary> {
  sides_of([at(low, low), at(high, low), at(high, high), at(low, high)])
}

// Makes each side of a polygon a boundary of its own.
pub fn sides_of(corners: [Point]) -> List<Boundary> { steps_of((copy corners) + [corners[0]]) }

// Makes each step of a path a boundary of its own.
pub fn steps_of(path: [Point]) -> List<Boundary> {
  List.filled_by(path.size - 1, i => Boundary.outline(path[i..i + 2]))
}

pub fn direction(radians: F64) -> Point { at(radians.cos(), radians.sin()) }

pub fn turned(spot: Point, radians: F64) -> Point {
  (cos, sin) = (radians.cos(), radians.sin())
  at(spot.x * cos - spot.y * sin, spot.x * sin + spot.y * cos)
}

// Returns evenly spaced corners on a circle around the origin.
pub fn circle(radius: F64, sides: Size) -> List<Point> {
  List.filled_by(sides, i => direction(tau * F64(i) / F64(sides)) * radius)
}

// Returns corners from the angle 0 to a full turn, so the last misses the first by rounding.
pub fn full_turn(sides: Size, radius_at: fn(F64) -> F64) -> List<Point> {
  List.filled_by(sides + 1, i => {
    angle = tau * F64(i) / F64(sides)
    direction(angle) * radius_at(angle)
  })
}
