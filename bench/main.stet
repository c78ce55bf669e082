// Times the package on outlines of several sizes. Its argument is the most segments to try.

import math { tau }
import random
import spherewalk { Boundary, Options, Point, Region, point }

// Each segment is a boundary of its own, which is the most work for the counting.
fn flower(segments: Int, petal_depth: F64) -> List<Boundary> {
  corners = List.filled_by(segments, i => {
    angle = tau * F64(i) / F64(segments)
    point(angle.cos(), angle.sin()) * (1.0 + petal_depth * (7.0 * angle).cos())
  })

  List.filled_by(segments, i => Boundary.outline([corners[i], corners[(i + 1) % segments]]))
}

// Short curves that point every way, inside a square.
fn needles(count: Int) -> List<Boundary> {
  var rng = random.new(1), boundaries = flower(4, 0.0)
  for _ in 0..count {
    start = point(rng.float() - 0.5, rng.float() - 0.5)
    boundaries.push(Boundary.curve([
      start,
      start + point(rng.normal(), rng.normal()) * (0.2 / F64(count).sqrt()),
    ]))
  }

  boundaries
}

// A circle that's insulated, apart from two opposite quarters.
fn half_insulated(segments: Int) -> List<Boundary> {
  var boundaries = flower(segments, 0.0)
  for at, edit boundary in boundaries { boundary.is_insulated = at * 4 / segments % 2 == 1 }
  boundaries
}

fn time(name: Str, boundaries: [Boundary]) {
  points: List<Point> = List.filled_by(100, i => point(F64(i % 10) - 4.5, F64(i / 10) - 4.5) * 0.1)
  started = Clock.monotonic()
  region = Region(boundaries)
  built = Clock.monotonic()
  influences = region.walk_all(points, Options { walks: 10_000, max_steps: 100_000 })
  walked = Clock.monotonic()
  abandoned = influences.sum(influence => influence.abandoned)
  Console.print(
    "{name}, {boundaries.size} segments: built in {(built - started).ms()} ms, a million walks in {(walked - built).ms()} ms, {abandoned} abandoned"
  )

  time_adding(region, points[0])
}

// Adds to a result that has hits on many boundaries, and compares that with walking afresh.
fn time_adding(region: Region, spot: Point) {
  earlier = region.walk(spot, Options { walks: 200_000, max_steps: 100_000 })
  options = Options { max_steps: 100_000 }
  started = Clock.monotonic()
  alone = region.walk(spot, options)
  walked = Clock.monotonic()
  more = region.walk_more(earlier, options)
  added = Clock.monotonic()
  Console.print(
    "  {alone.walks} walks alone in {(walked - started).ms()} ms, and taking {earlier.walks} to {more.walks} in {(added - walked).ms()} ms"
  )
}

fn main() -> u8 {
  most = (Env.args().first() else "100000").to_int() else {
    Log.line("the argument has to be a number of segments")
    return 2
  }

  for segments in [4, 100, 10_000, 100_000, 1_000_000] {
    if segments > most { break }
    time("circle", flower(segments, 0.0))
    time("half insulated circle", half_insulated(segments))
    if segments < 100 { continue }
    time("flower", flower(segments, 0.3))
    time("needles", needles(segments - 4))
  }

  0
}
