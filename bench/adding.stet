// Times adding single walks to a large result, in a large region, against making them alone. It
// exits with 1 if adding is much slower, as it would be if it looked at every boundary or count.

import math { tau }
import spherewalk { Boundary, Options, Region, point }

const sides = 200_000

fn main() -> u8 {
  corners = List.filled_by(sides, i => {
    angle = tau * F64(i) / F64(sides)
    point(angle.cos(), angle.sin())
  })

  var boundaries =
    List.filled_by(sides, i => Boundary.outline([corners[i], corners[(i + 1) % sides]]))
  boundaries[0].is_insulated = true
  (region, spot) = (Region(boundaries), point(0.5, 0.0))
  var influence = region.walk(spot, Options { walks: 200_000, tolerance: 0.01 })

  // The best of several tries leaves out the machine's noise.
  var alone = 1h, adding = 1h
  one = Options { walks: 1, tolerance: 0.01 }
  for _ in 0..10 {
    started = Clock.monotonic()
    for seed in 0..1000 { _ = region.walk(spot, Options { ..one, seed }) }
    walked = Clock.monotonic()
    for _ in 0..1000 { influence = region.walk_more(influence, one) }
    (alone, adding) = (min(alone, walked - started), min(adding, Clock.monotonic() - walked))
  }

  Console.print("1,000 walks alone in {alone}, and added in {adding}")
  if adding <= alone * 3 { 0 } else { 1 }
}
