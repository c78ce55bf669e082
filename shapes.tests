// Shapes that several modules' tests use.

import math { tau }
import vectors { vec2 }
import ./boundaries { Boundary, Point }

pub fn at(x: F64, y: F64) -> Point { vec2(x, y) }

pub fn ring(points: [Point]) -> Boundary { Boundary.outline((copy points) + [points[0]]) }

// The bottom, right, top and left sides of a square.
pub fn square(low: F64 = 0.0, high: F64 = 1.0) -> List<Boundary> {
  sides_of([at(low, low), at(high, low), at(high, high), at(low, high)])
}

// Makes each side of a polygon a boundary of its own.
pub fn sides_of(corners: [Point]) -> List<Boundary> {
  List.filled_by(corners.size, i => Boundary.outline([corners[i], corners[(i + 1) % corners.size]]))
}

pub fn circle(radius: F64, sides: Size) -> List<Point> {
  List.filled_by(sides, i => {
    angle = tau * F64(i) / F64(sides)
    at(angle.cos(), angle.sin()) * radius
  })
}
