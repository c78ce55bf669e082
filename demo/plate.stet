// Finds the steady temperature at three spots in an L-shaped plate that has a pipe through it, and
// then tries a hotter pipe without walking again.

import math { tau }
import spherewalk { Boundary, Options, Region, Values, point }

const names: List<Text> = ["base", "rim", "pipe"]

fn plate() -> Region {
  base = [point(0.0, 0.0), point(30.0, 0.0)]
  rim = [
    base[1],
    point(30.0, 10.0),
    point(12.0, 10.0),
    point(12.0, 25.0),
    point(0.0, 25.0),
    base[0],
  ]
  pipe = List.filled_by(65, i => {
    angle = tau * F64(i) / 64.0
    point(6.0, 18.0) + point(angle.cos(), angle.sin()) * 2.0
  })

  Region([Boundary.outline(base), Boundary.outline(rim), Boundary.outline(pipe)])
}

fn main() {
  region = plate()
  spots = [point(22.0, 3.0), point(8.0, 8.0), point(6.0, 14.0)]
  influences = region.walk_all(spots, Options { walks: 100_000 })

  for at, influence in influences {
    shares =
      List.filled_by(names.size, i => "{names[i]} {(100.0 * influence.share(i)).to_fixed(1)}%")
    Console.print(
      "({spots[at].x}, {spots[at].y}): {shares.join(", ")}, {influence.abandoned} walks abandoned"
    )
  }

  for pipe in [60.0, 150.0] {
    Console.print("\nWith the base at 90, the rim at 20 and the pipe at {pipe}:")
    values = Values([90.0, 20.0, pipe])
    for at, influence in influences {
      estimate = values.estimate(influence)
      Console.print(
        "({spots[at].x}, {spots[at].y}): {estimate.value.to_fixed(2)} ± {estimate.margin.to_fixed(2)}"
      )
    }
  }

  _ = region.walk(point(6.0, 18.0)) catch outside { Console.print("\nIn the pipe: {outside}") }
}
