# spherewalk

A Stet package that estimates a steady temperature, a blend of colors or any other field that obeys Laplace's equation, at chosen points inside a flat outline. It needs no mesh. From each point it makes many random walks, each of which jumps to a random spot on the largest circle that fits until it's next to a boundary. It counts where they end, so you can try new boundary values without walking again.

Add it to your project with `stet add PATH/TO/THIS/FOLDER local/spherewalk`.

```stet
import local/spherewalk { Boundary, Options, Region, Values, point }

fn main() {
  // A square plate. Its top side is boundary 0, and the other three sides are boundary 1.
  (a, b, c, d) = (point(0.0, 1.0), point(0.0, 0.0), point(1.0, 0.0), point(1.0, 1.0))
  plate = Region([Boundary.outline([d, a]), Boundary.outline([a, b, c, d])])

  influence = plate.walk(point(0.5, 0.5), Options { walks: 100_000 })
  Console.print("the top's share is {influence.share(0).to_fixed(2)}")

  for top in [100.0, 300.0] {
    estimate = Values([top, 20.0]).estimate(influence)
    Console.print("{estimate.value.to_fixed(1)} ± {estimate.margin.to_fixed(1)}, {estimate.abandoned} abandoned")
  }
}
```
```text
the top's share is 0.25
40.0 ± 0.3, 0 abandoned
89.9 ± 1.2, 0 abandoned
```

## Calls

| Call | What it does |
|-|-|
| `Boundary.outline(points)` | A part of the outline, or of a hole's. Together these parts have to close. |
| `Boundary.curve(points)` | A curve inside the region, which encloses nothing. It may run outside, up to the limit below. |
| `Boundary { segments, kind }` | Either kind, from segments in any order. |
| `Region(boundaries)` | Checks the boundaries. From here on, each is known by its position in the list. |
| `Region(boundaries, precision: 0.02)` | The same, for a drawing whose numbers were typed or exported to a few decimals. See [Precision](#precision). |
| `region.contains(point)` | Says whether a point is inside, or on the outline. |
| `region.walk(point, options)` | Returns an `Influence`, or fails with `Outside`. |
| `region.walk_all(points, options)` | The same for many points. If one is outside, it walks from none. |
| `influence.share(boundary)`, `shares()` | A boundary's fraction of the finished walks. The counts are `hits`, `abandoned` and `walks`. |
| `Values(numbers)` | One finite number for each boundary. For colors, make one for each channel. |
| `values.estimate(influence)` | Returns `value`, `standard_error`, `margin`, `finished` and `abandoned`. It fails if every walk was abandoned. |

| Option | Default | Meaning |
|-|-|-|
| `walks` | 10,000 | Walks from each point. Four times as many halve the error. |
| `max_steps` | 1,000 | A walk that hasn't arrived after this many jumps is abandoned. Most need about 30. |
| `tolerance` | 1e-9 | How near a boundary counts as a hit, as a fraction of the longer side of the box around all the boundaries. |
| `seed` | 0 | The same seed, region and point give the same answer. |

The true value is within `margin` of `value` at least 95 times in 100. Unlike `standard_error`, the margin allows for abandoned walks and for boundaries that no walk happened to hit. Neither covers the tolerance or a stated precision, so keep those far below your narrowest gap and your smallest hole or curve.

A curve may run outside the region, but the tolerance and the rounding grow with the box around all the boundaries, so there's a limit. Take the box around the outline, holes included, and widen it on every side by 1,000 times its longer side. If any part of a curve lies beyond that, the boundaries are refused with `far_curve`, which names the first such curve. Exactly on the limit is allowed, and segments with no length are ignored.

Every boundary has a fixed value. There are no insulated edges or heat sources.

## Boundaries that overlap

Where boundaries lie along each other, the shared stretch belongs to the one that's latest in your list. The earlier ones get no hits there, and keep the rest of their length. So to lay a heater along a plate's edge, list it after the plate. This holds for outlines and curves alike, however many overlap, in either direction, and however each is cut into segments. A point on a shared stretch, or exactly where boundaries meet or cross, gets the latest one's value. The order has no effect on which points are inside.

Boundaries lie along each other where they're apart only by rounding, or by the precision that you state. Rounding is less than 1e-14 of the largest coordinate of any boundary, ignoring its sign, but never more than 1e-6 of the longer side of the box around them all. On a plate from (0, 0) to (30, 10), it's 3e-13. Any that are further apart stay separate, whatever their order and whatever the `tolerance`, so a curve that's just outside the outline gets no hits.

### Precision

Typed or exported numbers miss by far more than that rounding. **Without a precision, a typed heater on a slanted edge may be partly or wholly lost, with no warning.** So state how far apart things that are meant to touch may be, in your own units:

```stet
corners = [point(0.0, 0.0), point(27.19, 12.68), point(22.96, 21.74), point(-4.23, 9.06)]
plate = Boundary.outline(corners + [corners[0]])
heater = Boundary.curve([point(18.13, 8.45), point(22.66, 10.57)])
region = Region([plate, heater], precision: 0.02)
```

| Your numbers are | State |
|-|-|
| Rounded to the nearest, at some number of decimals | 2 in the last place: 0.02 for two decimals, 0.002 for three, 0.000002 for six |
| Cut off, or rounded up or down | 3 in the last place: 0.03 for two decimals |
| So far from the origin that an F64 rounds them by more than 1e-6 of the plate's size | At least 1e-15 of the largest coordinate: 0.001 for a plate at 1e12 |

A plate that's so far out isn't refused, but it needs a precision just as a typed one does. If it's typed too, add the two.

- Where the precision is greater than the rounding, it takes the rounding's place, and the cap of 1e-6 doesn't apply. Boundaries that near lie along each other, an outline's ends that near are joined, and a point that near the outline is on it. A `tolerance` that's finer than twice the precision acts as twice the precision.
- The default is 0, which has no effect.
- A precision is refused with `bad_precision` if it's negative, isn't finite, or is over a hundredth of the longer side of the box around the outline.
- Details that are finer than the precision are blurred, such as a narrow gap, a small hole or just where a heater ends. The margin doesn't cover that blur, so state no more than your drawing needs.

## Demos

    stet run demo/plate.stet                                   # three spots in an L-shaped plate
    stet build demo/colors.stet -o tmp/colors && tmp/colors    # saves two pictures from one set of walks
    stet build bench/main.stet -o tmp/bench && tmp/bench       # times outlines of several sizes

The walks use every core. On four, a million walks took about 1 second with 100 segments, 2 to 5 seconds with 100,000, and 2 to 9 seconds with a million.

## What's proved

- Hits on all boundaries plus abandoned walks are exactly the walks that you asked for.
- An estimate is never above the highest boundary value or below the lowest, and is never NaN. This holds because the mean is clamped to that range, which rounding could otherwise leave. If the walks all found one value, the estimate is exactly that value. Otherwise, that it's the right mean is only tested.
- An estimate is refused just when every walk was abandoned or the number of values is wrong. Otherwise it reports how many walks were abandoned.
- A boundary's share is its hits divided by the finished walks, or 0 if it has none.
- A point is refused just when `contains` says that it's outside. That `contains` is right is only tested.
- Boundaries are refused if a coordinate isn't finite, if one has no length, or if none is an outline. Next, they're refused if a curve is found to be too far out, and then if the precision isn't from 0 to its limit. Otherwise they can only be refused for a loose end. Working out the two limits, and finding far curves and loose ends, are only tested.
- Every walk ends. It makes at most `max_steps` jumps, and is abandoned only after making them all.
- A walk is a hit just when its last measured distance from the boundaries is within the tolerance, or within twice the rounding or the precision. That holds at the step limit too. Measuring the distance, the rounding and the precision, and choosing the boundary, are only tested.
- A point's walks are made in batches. A batch makes each walk with the start and options that it was given, and counts it as what it was, a hit on its boundary or abandoned. Adding a batch to the total keeps those counts. That each batch is given your point and options, and is added just once, is only tested.
- `walk_all` gives each point just what `walk` would.

The proofs don't rule out a panic. They take Stet's own libraries as right, including that work on many cores gives what it would on one.

## What's only tested

- Estimates match known solutions, in a square, a ring, a thin strip, an L and a flower with 100,000 sides, and their misses are as large as the errors say.
- An estimate is the exact mean to within rounding, and the margin covers that rounding, for values of any size and however close together.
- The standard error and the margin match plain formulas. With two boundaries and up to 60 walks, the chance that the margin misses is added up over every outcome, and is at most 5 in 100.
- Each jump is on the largest circle that fits, and whole walks end where a plain version's do. Both are compared with a search of every segment.
- Jumps favor no direction, and no two batches, points or seeds share their luck.
- Walks arrive at the distance that the tolerance says, and the options have the defaults above.
- Which points are inside, and which boundary gets a hit, are compared with exact arithmetic on random drawings that are turned, scaled and moved. That includes shared stretches and meeting points.
- Rounding is as large as this page says, for points beside the outline, for boundaries that lie along each other, and for joining an outline's ends. Outlines that don't close are refused.
- A stated precision takes the rounding's place in each of those, and for the tolerance, at any angle and on several scales. No walk gets out through a joined gap. One that's no greater than the rounding changes nothing.
- With the precision that this page advises, the latest boundary has each shared stretch, on random drawings that are turned and then rounded to 2 to 9 decimals. On a typed edge of boundaries that are shorter than the precision, a hit stays within four precisions of its spot.
- The first curve that's past the limit is named, on every side and at the extremes of scale. One that's within it leaves walks ending as they would with its outside part cut off, at the default tolerance.
- Segments with no length change nothing.
- Checking a point on a long straight edge, or in line with it, doesn't search the whole edge. It does look at every segment that runs from below the point's height to above it, as a comb's teeth do.
- New values give what walking again would, and the example above prints what it shows.
- A point gets the same answer on one core or many.

## What's checked at run time

An option outside its range, such as 0 walks, panics. So would a hit on a boundary that doesn't exist, a rounding that isn't above 0 and at most 1e-6 of the region's size, or an accepted precision of half that size, though only a bug here could cause those.
