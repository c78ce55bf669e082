// Turns, moves and scales a drawing, since none of that should change an answer.

import spherewalk { Boundary, Point, Region, point }
import ../shapes { turned }
import ./plates { moved }

pub type Form = exact | typed | centered

// A drawing is moved by `x` and `y`, and has `precision` stated for it. All three are in the
// drawing's own units, which are then scaled by `unit`. A typed one is rounded to half the
// precision. A centered one has the rim's center at its origin, or the largest would overflow.
pub table Site  | unit: F64 | x: F64    | y: F64     | precision: F64 | form: Form {
  origin        | 1.0       | 0.0       | 0.0        | 0.0            | :exact
  nearby        | 0.1       | -77.7     | -77.7      | 0.0            | :exact
  map           | 1.0       | 5e6       | 5e6        | 0.0            | :exact
  tiny          | 1e-200    | 100.0     | 100.0      | 0.0            | :exact
  huge          | 1e300     | 0.0       | 0.0        | 0.0            | :exact
  typed         | 1.0       | 3.0       | 3.0        | 0.02           | :typed
  exported      | 1.0       | 0.0       | 0.0        | 0.000002       | :typed
  grid_nearby   | 0.1       | -7.0      | 33.0       | 0.0            | :exact
  grid_far      | 0.3       | 1e6 / 0.3 | -2e5 / 0.3 | 0.0            | :exact
  grid_tiny     | 1e-200    | 0.0       | 10.0       | 0.0            | :exact
  grid_huge     | 1e300     | -100.0    | 0.0        | 0.0            | :exact
  stated_coarse | 1.0       | 0.0       | 0.0        | 0.25           | :centered
  stated_fine   | 1.0       | -7.0      | -7.0       | 1e-10          | :centered
  stated_map    | 1.0       | 5e6       | 5e6        | 0.001          | :centered
  stated_tiny   | 1e-200    | 100.0     | 100.0      | 0.02           | :centered
  stated_huge   | 6e306     | 0.0       | 0.0        | 0.02           | :centered
}

pub type Degrees = Int where 0 <= it < 360

pub data Placing { site: Site, degrees: Degrees }

// For plates with insulation, which may be exact or typed.
pub type PlatePlacing = Placing
  where it.site is :origin | :nearby | :map | :tiny | :huge | :typed | :exported

// For drawings that are compared with exact arithmetic, so they have no precision.
pub type GridPlacing = Placing
  where it.site is :origin | :grid_nearby | :grid_far | :grid_tiny | :grid_huge

// For gaps that are measured against a stated precision, so their numbers aren't rounded.
pub type StatedPlacing = Placing
  where it.site is :stated_coarse | :stated_fine | :stated_map | :stated_tiny | :stated_huge

pub fn Placing.place(self, spot: Point) -> Point {
  pivot = if @site.form is :centered { point(15.0, 5.0) } else { point(0.0, 0.0) }
  exact = turned(spot - pivot, F64(@degrees).to_radians()) + point(@site.x, @site.y)
  if @site.form is not :typed { return exact * @site.unit }

  last_place = @site.precision / 2.0
  exact.map(x => (x / last_place).round() * last_place)
}

pub fn Placing.region(self, boundaries: [Boundary]) -> Region {
  placed = boundaries.map(boundary => moved(boundary, spot => @place(spot)))
  Region(placed, @site.precision * @site.unit)
}
