// Times the walks round an insulated hole whose ends miss by rounding, against one whose ends are
// equal. It exits with 1 if they're over twice as slow, or any is abandoned.

import math { pi, tau }
import spherewalk { Boundary, Options, Point, Region, Segment, point }

const sides = 10_000

// The plate is far enough from the origin for its rounding to show.
fn at(x: F64, y: F64) -> Point { point(5000.0 + x, 5000.0 + y) }

fn bar_around(hole: [Segment], precision: F64) -> Region {
  (a, b, c, d) = (at(0.0, 0.0), at(30.0, 0.0), at(30.0, 10.0), at(0.0, 10.0))
  ends: List<Boundary> = [Boundary.outline([a, d]), Boundary.outline([b, c])]
  rest = [Boundary.outline([a, b]), Boundary.outline([d, c]), Boundary { segments: copy hole }]
  Region(ends + rest.map(boundary => boundary.insulated()), precision)
}

// Returns none if a walk is abandoned.
fn time(region: Region) -> Duration? {
  started = Clock.monotonic()
  influence = region.walk(at(9.0, 5.0), Options { max_steps: 10_000 })
  if influence.abandoned == 0 { Clock.monotonic() - started } else { none }
}

fn main() -> u8 {
  apart = List.filled_by(sides, i => {
    (angle, half_angle) = (tau * (F64(i) + 0.5) / F64(sides), pi / F64(sides))
    middle = at(15.0, 5.0) + point(angle.cos(), angle.sin()) * (4.0 * half_angle.cos())
    half = point(-angle.sin(), angle.cos()) * (4.0 * half_angle.sin())
    Segment { from: middle - half, to: middle + half }
  })

  joined = List.filled_by(sides, i => Segment { ..apart[i], to: apart[(i + 1) % sides].from })
  for precision in [0.0, 0.2] {
    regions = (bar_around(joined, precision), bar_around(apart, precision))

    // The best of several tries leaves out the machine's noise.
    var equal = 1h, missed = 1h
    for _ in 0..5 {
      equal = min(equal, time(regions.0) else return 1)
      missed = min(missed, time(regions.1) else return 1)
    }

    Console.print("precision {precision}: equal ends in {equal}, and ends that miss in {missed}")
    if missed > equal * 2 { return 1 }
  }

  0
}
