# spherewalk

This Stet package estimates a steady temperature, a blend of colors or any other field that obeys Laplace's equation, at chosen points inside a flat outline. It needs no mesh. From each point it makes many random walks, each of which jumps to a random spot on the largest circle that fits until it's next to a boundary. It counts where they end, so you can try new boundary values without walking again.

## A first estimate

Add the package to your project with `stet add PATH/TO/THIS/FOLDER local/spherewalk`. Then draw a region, walk from a point in it, and give a value for each boundary:

```stet
import local/spherewalk { Boundary, Options, Region, Values, point }

fn main() {
  // A square plate. Its top side is boundary 0, and the other three sides are boundary 1.
  (a, b, c, d) = (point(0.0, 1.0), point(0.0, 0.0), point(1.0, 0.0), point(1.0, 1.0))
  plate = Region([Boundary.outline([d, a]), Boundary.outline([a, b, c, d])])

  influence = plate.walk(point(0.5, 0.5), Options { walks: 100_000 })
  Console.print("the top's share is {influence.share(0).to_fixed(2)}")

  for top in [100.0, 300.0] {
    estimate = Values([top, 20.0]).estimate(influence)
    Console.print("{estimate.value.to_fixed(1)} ± {estimate.margin.to_fixed(1)}, {estimate.abandoned} abandoned")
  }
}
```
```text
the top's share is 0.25
40.0 ± 0.3, 0 abandoned
89.9 ± 1.2, 0 abandoned
```

The `value` is the mean of what the finished walks found, and the true value is within `margin` of it at least 95 times in 100. A walk that reaches the step limit is abandoned. Unlike `standard_error`, the margin allows for those walks, and for boundaries that no walk happened to hit.

## Two settings that you may need

### State a precision for a typed drawing

Things count as touching only if they're apart by no more than the rounding of an F64, and typed or exported numbers miss by far more than that. **Without a precision, a heater on a slanted edge may be lost, and insulation may leak, with no warning.** So say how far apart things that are meant to touch may be, in your own units:

```stet
corners = [point(0.0, 0.0), point(27.19, 12.68), point(22.96, 21.74), point(-4.23, 9.06)]
plate = Boundary.outline(corners + [corners[0]])
heater = Boundary.curve([point(18.13, 8.45), point(22.66, 10.57)])
region = Region([plate, heater], precision: 0.02)
```

| Your numbers are | State |
|-|-|
| Rounded to the nearest | 2 in the last place: 0.02 for two decimals, or 0.000002 for six |
| Cut off, or rounded up or down | 3 in the last place: 0.03 for two decimals |

Boundaries that near lie along each other, an outline's ends that near are joined, and a point that near the outline is on it. Finer details are blurred, so state no more than your drawing needs. If you state none, the rounding takes its place everywhere on this page.

### Raise the step limit if there's insulation

No heat crosses an insulated boundary. Walks take many more jumps among those, so **set `max_steps` to 100,000**, which costs nothing for the walks that don't need it. The default abandons a tenth of the walks beside a baffle, and that widens the margin.

```stet
import local/spherewalk { Boundary, Options, Region, Values, point }

fn main() {
  // A bar with a hot end, a cold end and two insulated sides.
  (a, b, c, d) = (point(0.0, 0.0), point(30.0, 0.0), point(30.0, 10.0), point(0.0, 10.0))
  bar = Region([
    Boundary.outline([a, d]),
    Boundary.outline([b, c]),
    Boundary.outline([a, b]).insulated(),
    Boundary.outline([d, c]).insulated(),
  ])

  influence = bar.walk(point(7.5, 5.0), Options { max_steps: 100_000 })
  estimate = Values([100.0, 20.0, 0.0, 0.0]).estimate(influence)
  Console.print("{estimate.value.to_fixed(1)} ± {estimate.margin.to_fixed(1)}, {estimate.abandoned} abandoned")
}
```
```text
79.9 ± 1.1, 0 abandoned
```

## Calls and options

| Call | What it does |
|-|-|
| `Boundary.outline(points)` | Makes a part of the outline, or of a hole's. Together these parts have to close. |
| `Boundary.curve(points)` | Makes a curve that encloses nothing, such as a wire. It may run outside the region. |
| `Boundary { segments, kind, is_insulated }` | Makes any boundary, from segments in any order. |
| `boundary.insulated()` | Returns the same boundary, insulated. Any other has a fixed value. |
| `Region(boundaries, precision)` | Checks the boundaries, or fails with a `RegionProblem`. From here on, each is known by its position in the list. |
| `region.contains(point)` | Says whether a point is inside, or on the outline. |
| `region.walk(point, options)` | Returns an `Influence`, or fails with `Outside`. |
| `region.walk_all(points, options)` | Does the same for many points. If one is outside, it walks from none. |
| `region.walk_more(influence, options)` | Returns an `Influence` with more walks from the same point, or fails with `OtherRegion`. |
| `influence.share(boundary)`, `shares()` | Returns a boundary's fraction of the finished walks. The counts are `hits`, `abandoned` and `walks`. |
| `Values(numbers)` | Holds one finite number for each boundary. For colors, make one for each channel. |
| `values.estimate(influence)` | Returns `value`, `standard_error`, `margin`, `finished` and `abandoned`. If every walk was abandoned, it fails with `all_abandoned`, or with `maybe_shut_off` where there's insulation. |

| Option | Default | Meaning |
|-|-|-|
| `walks` | 10,000 | This many walks are made from each point. Four times as many halve the error. |
| `max_steps` | 1,000 | A walk is abandoned after this many jumps, counting those that end on insulation. Without insulation, most need about 30. |
| `tolerance` | 1e-9 | A walk arrives when it's this near a fixed boundary, as a fraction of the longer side of the box around all the boundaries. It's never finer than twice the precision. |
| `seed` | 0 | The same seed, region and point give the same answer. |

## Drawing a region

A boundary has one value, which is the same on both of its sides, so give a value that varies as many short boundaries. There are no heat sources. A point is inside if an odd number of outlines surround it, whatever their order and whether or not they're insulated.

**Where boundaries lie along each other, the latest in your list has the shared stretch.** So list a heater after the edge that it lies on, and insulation after the edge that it covers. The earlier boundaries keep the rest of their length. Boundaries that are further apart than the precision stay separate, whatever the tolerance, so a curve that's outside the plate gets no hits. A point where boundaries meet or cross gets the value of the latest fixed one.

Use insulation for a lagged edge, a cut along a line of symmetry, a crack or a baffle.

- An insulated boundary keeps its position in your list, but gets no hits. Give it any finite number, which has no effect.
- An insulated curve blocks heat from both sides.
- Insulation is sealed to any boundary that its end or corner is within the precision of. A gap that's over three times as wide carries heat, even if it's finer than the tolerance, and even a tiny gap carries a lot. A baffle that stops 0.015 short of both sides of the bar above lets through nearly half of its heat.
- Corners that miss by rounding give the field that equal ones do, so you may work out each segment by itself.
- A point on an insulated edge gets the field's value there. A point beside an insulated curve gets the side that it's nearer to, and one that's on it to within rounding gets either side.

## Adding walks

If a margin is too wide, add walks to the result that you have:

```stet
import local/spherewalk { Boundary, Options, Region, Values, point }

fn main() {
  (a, b, c, d) = (point(0.0, 1.0), point(0.0, 0.0), point(1.0, 0.0), point(1.0, 1.0))
  plate = Region([Boundary.outline([d, a]), Boundary.outline([a, b, c, d])])
  values = Values([100.0, 20.0])

  rough = plate.walk(point(0.5, 0.5))
  finer = plate.walk_more(rough, Options { walks: 30_000 })
  for influence in [rough, finer] {
    estimate = values.estimate(influence)
    Console.print("{influence.walks} walks: {estimate.value.to_fixed(1)} ± {estimate.margin.to_fixed(1)}")
  }
}
```
```text
10000 walks: 40.0 ± 1.1
40000 walks: 39.9 ± 0.5
```

The new result has the earlier counts plus the added ones, and the earlier result is unchanged. Abandoned walks stay abandoned. You needn't change the seed, since added walks never repeat earlier ones, though they aren't the walks that a single call would have made. A point on an insulated curve keeps its side, once any of its walks has finished.

The options apply only to the added walks and have their usual defaults, so give a higher step limit again. The new result can't tell the two sets apart, so it keeps the error of a coarser tolerance, and a lower limit can widen its margin.

The result has to come from the same region, or from one that was made again with the same boundaries, order and precision.

## Demos

    stet run demo/plate.stet                                   # three spots in an L-shaped plate
    stet build demo/colors.stet -o tmp/colors && tmp/colors    # saves two pictures from one set of walks
    stet build bench/main.stet -o tmp/bench && tmp/bench       # times outlines of several sizes

## What's proved

The proofs cover the counting, the refusals and when a walk stops. **All the geometry is only tested**, and the rules below take its answers as given.

- Hits on all boundaries plus abandoned walks are exactly the walks that you asked for. Each batch of walks counts every walk as what it was, and adding a batch to the total keeps those counts. In `walk` and `walk_all`, a point's batches agree on which boundaries are insulated.
- An estimate is never above the highest fixed boundary's value or below the lowest, and is never NaN. This holds because the mean is clamped to that range, which rounding could otherwise leave. If the walks all found one value, the estimate is exactly that value.
- An estimate is refused just when every walk was abandoned or the number of values is wrong. Otherwise it reports how many walks were abandoned.
- A boundary's share is its hits divided by the finished walks, or 0 if it has none.
- A point is refused just when `contains` says that it's outside, and `walk_all` gives each point just what `walk` would.
- Boundaries are refused if a coordinate isn't finite, if one has no length, or if none is an outline. Next, they're refused if all are insulated, then if a curve is too far out, and then if the precision isn't from 0 to its limit. Otherwise they can only be refused for a loose end.
- Every walk ends. It makes at most `max_steps` jumps, and is abandoned only after making them all. The exceptions are that walks are abandoned at once if insulation covers everything that's fixed, or if their point is on insulation with no plate beside it.
- With no insulation, a walk is a hit just when it ends within the tolerance or twice the precision of a boundary, even on its last allowed jump. With insulation, it's a hit only if it ends that near a fixed boundary with no insulation in between. There, what a point on a boundary gets is only tested.
- Adding walks gives the earlier counts plus those of as many walks as you asked for, and the new result remembers the same point and region. It's refused just when the two regions' hashes differ.

The proofs take Stet's own libraries as right, including that work on many cores gives what it would on one. They don't rule out a panic. An option outside its range, such as 0 walks, panics. Other checks at run time guard against a bug here, or two regions with the same hash: that every hit is on a fixed boundary that exists, also when walks are added, and that the rounding and the precision are within their bounds.

## What's only tested

Most of the geometry is tried on drawings that are turned, scaled, moved and typed.

- **Estimates close in on the true field.** They match known solutions in many shapes, with and without insulation. An estimate is the exact mean to within rounding, and new values give what walking again would.
- **The errors are honest.** They match plain formulas, and misses over many seeds are as large as they say. With two boundaries and up to 60 walks, the margin's chance of missing is added up over every outcome.
- **Walks are fair and repeatable.** Each jump is on the largest circle that fits, and favors no direction. With no insulation, walks end where a plain version's do, so each batch uses your point and options and counts once. No two batches, points or seeds share their luck, and one core gives what many do.
- **Points outside are refused, and points inside aren't.** This is compared with exact arithmetic.
- **The latest boundary has a shared stretch.** Which boundary gets a hit is compared with exact arithmetic too. A curve that's outside gets none, apart from the limits below.
- **The distances and limits are as this page says.** That covers the rounding, the precision, the tolerance, the defaults, and finding far curves and loose ends. Segments with no length change nothing.
- **No walk leaks through insulation or a joined gap.** This is compared with a flood fill on random mazes, and tried on seals, sharp corners and wires that end on baffles. An insulated boundary's number has no effect.
- **A point beside insulation gets its own side,** also by a bend, a foot or a wire, and at low step limits.
- **Corners that miss by rounding act as equal ones do,** in their jumps, their field and their time.
- **Added walks are new ones,** from the same side, and take as long as they would alone. The hash tells regions apart.
- **Checking a point doesn't search the whole of a long straight edge.**
- **The examples on this page give the numbers that they show.**

## Limits

Few users will meet these.

### Sizes

- The rounding is 1e-14 of the largest coordinate, ignoring its sign, but at most 1e-6 of the longer side of the box around all the boundaries. A precision that's no greater has no effect.
- A plate that's so far from the origin that an F64 rounds it by more than that cap isn't refused, but needs a precision of at least 1e-15 of its largest coordinate. If it's typed too, add the two.
- A precision that's over a hundredth of the longer side of the box around the outline is refused with `bad_precision`. Exactly a hundredth may be too, since that length is rounded.
- A curve may run outside the outline's box by up to 1,000 times that box's longer side. The first that runs further is refused with `far_curve`, since the tolerance and the rounding grow with it.
- Regions are told apart by a 64-bit hash, so a different one passes for the same about once in 10^19 tries.

### What the margin does and doesn't cover

- The margin grows with the range of all the fixed values, even that of a boundary that's wholly outside the plate or covered by insulation.
- It doesn't cover the tolerance or the precision, so keep both far below your narrowest gap and your smallest hole or curve. Their blur can reach far. Where two fixed boundaries meet on insulation, a precision of 0.02 moved an answer by 3% of the range of values 70 precisions away, and by nearly 1% at 350.
- With a coarse tolerance, jumps beside insulation that hides a fixed boundary are only right to within that tolerance, though they never pass through.

### Boundaries that are a few precisions apart

- A late curve that's just outside the plate gets hits in two cases. It takes those of an earlier curve that it lies along. And with no insulation, it can take those of walks that start strictly inside and stop within a precision of a blunt corner between two boundaries.
- A fixed boundary acts as insulation wherever it's within the precision of insulation that it doesn't cover. So a heater on an insulated edge is one precision shorter at each end, and one that's under about two precisions long is only hit from a point that's on it.
- A fixed boundary that meets insulation at an angle shares only a point with it. But if they part at under 4°, or the segments of either are at most four precisions long, they may lie along each other for as far as they're within the precision. A later fixed one then heats both sides there. The angle is between the segments as you give them, and typing can turn a short one by a few degrees.
- A point on insulation is walked from about one precision inside the plate, or further in a sharp corner. If its part of the plate is nowhere wider than that, it's shut off.
- A point within the precision of an insulated curve gets another side if the nearer is outside the plate, is between two curves that lie along each other, or has no trial walk arrive. There are 500 trials at the default step limit, and at least 64 at any. So a side is kept 99 times in 100 if 1 walk in 100 arrives at the default limit, or 7 in 100 at any.

### Time and slow shapes

These times are on four cores. With no insulation, a million walks took about 1 second with 100 segments, 2 to 5 seconds with 100,000, and 2 to 9 seconds with a million. With half of a circle insulated, they took 2, 7 and 10 seconds. The table is for 10,000 walks from one point.

| The shape | Time | A step limit that's enough |
|-|-|-|
| The bar above | 0.01 s | 1,000 |
| The bar with a hole of 64 sides, 10,000 or a million | 0.1, 0.3 or 1.3 s | 10,000 |
| The bar with 1, 5 or 10 baffles, from each side in turn | 0.15, 1 or 8 s | 100,000, or a little more for 10 |
| A bar that's 1,000 or 10,000 times as long as it's wide | 0.25 or 2.5 s | 100,000 |
| The bar with a hole of 10,000 sides, typed to two decimals | 5 s | 100,000 |
| The bar with a fixed ring 0.001 behind the wall of a hole of 1,000 sides | 30 s | Over 100,000 |
| A half insulated disc of 100,000 sides, typed to three decimals | 45 s | Over 100,000, since 4 walks in 100 need more |
| A half insulated disc of a million sides, from its exact center or just beside it | 38 or 0.1 s | 100,000 |

- The typed shapes are slow because they're jagged. So is insulation whose corners miss by over a thousandth of a segment's length.
- If insulation shuts a point off from every fixed stretch, all its walks are abandoned, and 10,000 take about two minutes at a limit of 100,000. So try a few walks first. Finding that just a point's nearer side is shut off takes about 2 seconds.
- `Region` takes up to 4 seconds for a million insulated segments. Its time grows with the square of how many boundaries share one stretch, and was 7 seconds for 4,000. It also grows with how often wires cross baffles, and was 21 seconds for 1,000 across 1,000.
- With insulation, each estimate looks at every boundary's number. So with 100,000 boundaries and few walks, estimating can take longer than walking.
- Checking a point looks at every segment that runs from below its height to above it, as a comb's teeth do.
- If you go on using a result after adding walks to it, its counts are copied, which takes about a millisecond for a million boundaries that were hit.
