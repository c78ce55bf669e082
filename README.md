# spherewalk

A Stet package that estimates a steady temperature, a blend of colors or any other field that obeys Laplace's equation, at chosen points inside a flat outline. It needs no mesh. From each point it makes many random walks, each of which jumps to a random spot on the largest circle that fits until it's next to a boundary. It counts where they end, so you can try new boundary values without walking again.

Add it to your project with `stet add PATH/TO/THIS/FOLDER local/spherewalk`.

```stet
import local/spherewalk { Boundary, Options, Region, Values, point }

fn main() {
  // A square plate. Its top side is boundary 0, and the other three sides are boundary 1.
  (a, b, c, d) = (point(0.0, 1.0), point(0.0, 0.0), point(1.0, 0.0), point(1.0, 1.0))
  plate = Region([Boundary.outline([d, a]), Boundary.outline([a, b, c, d])])

  influence = plate.walk(point(0.5, 0.5), Options { walks: 100_000 })
  Console.print("the top's share is {influence.share(0).to_fixed(2)}")

  for top in [100.0, 300.0] {
    estimate = Values([top, 20.0]).estimate(influence)
    Console.print("{estimate.value.to_fixed(1)} ± {estimate.margin.to_fixed(1)}, {estimate.abandoned} abandoned")
  }
}
```
```text
the top's share is 0.25
40.0 ± 0.3, 0 abandoned
89.9 ± 1.2, 0 abandoned
```

## Calls

| Call | What it does |
|-|-|
| `Boundary.outline(points)` | A part of the outline, or of a hole's. Together these parts have to close. |
| `Boundary.curve(points)` | A curve inside the region, which encloses nothing. It may run outside, up to the limit below. |
| `Boundary { segments, kind }` | Either kind, from segments in any order. |
| `boundary.insulated()` | The same boundary, with no heat crossing it. It sets the field `is_insulated`. See [Insulation](#insulation). |
| `Region(boundaries)` | Checks the boundaries. From here on, each is known by its position in the list. |
| `Region(boundaries, precision: 0.02)` | The same, for a drawing whose numbers were typed or exported to a few decimals. See [Precision](#precision). |
| `region.contains(point)` | Says whether a point is inside, or on the outline. |
| `region.walk(point, options)` | Returns an `Influence`, or fails with `Outside`. |
| `region.walk_all(points, options)` | The same for many points. If one is outside, it walks from none. |
| `region.walk_more(influence, options)` | Returns a new `Influence` with more walks from the same point, or fails with `OtherRegion`. See [Adding walks](#adding-walks). |
| `influence.share(boundary)`, `shares()` | A boundary's fraction of the finished walks. The counts are `hits`, `abandoned` and `walks`. |
| `Values(numbers)` | One finite number for each boundary. For colors, make one for each channel. |
| `values.estimate(influence)` | Returns `value`, `standard_error`, `margin`, `finished` and `abandoned`. It fails if every walk was abandoned. |

| Option | Default | Meaning |
|-|-|-|
| `walks` | 10,000 | Walks to make from each point, or to add. Four times as many halve the error. |
| `max_steps` | 1,000 | A walk that hasn't arrived after this many jumps is abandoned. Most need about 30. With insulation, use 100,000. |
| `tolerance` | 1e-9 | How near a fixed boundary counts as a hit, as a fraction of the longer side of the box around all the boundaries. |
| `seed` | 0 | The same seed, region and point give the same answer. |

The true value is within `margin` of `value` at least 95 times in 100. Unlike `standard_error`, the margin allows for abandoned walks and for boundaries that no walk happened to hit. Neither covers the tolerance or a stated precision, so keep those far below your narrowest gap and your smallest hole or curve. The margin grows with the range of all the fixed values, so even a curve that's wholly outside the plate can widen it.

A curve may run outside the region, but the tolerance and the rounding grow with the box around all the boundaries, so there's a limit. Take the box around the outline, holes included, and widen it on every side by 1,000 times its longer side. If any part of a curve lies beyond that, the boundaries are refused with `far_curve`, which names the first such curve. Exactly on the limit is allowed, and segments with no length are ignored.

Every boundary either has a fixed value or is insulated. There are no heat sources.

## Adding walks

If a margin is too wide, add walks to the result that you have:

```stet
import local/spherewalk { Boundary, Options, Region, Values, point }

fn main() {
  (a, b, c, d) = (point(0.0, 1.0), point(0.0, 0.0), point(1.0, 0.0), point(1.0, 1.0))
  plate = Region([Boundary.outline([d, a]), Boundary.outline([a, b, c, d])])
  values = Values([100.0, 20.0])

  rough = plate.walk(point(0.5, 0.5))
  finer = plate.walk_more(rough, Options { walks: 30_000 })
  for influence in [rough, finer] {
    estimate = values.estimate(influence)
    Console.print("{influence.walks} walks: {estimate.value.to_fixed(1)} ± {estimate.margin.to_fixed(1)}")
  }
}
```
```text
10000 walks: 40.0 ± 1.1
40000 walks: 39.9 ± 0.5
```

- **Options.** `walks` is how many to add. `max_steps` and `tolerance` apply to the added walks only, and have their usual defaults, so give the higher limit again if there's insulation. The new result can't tell the two sets apart, so it keeps the error of a coarser tolerance, and a lower limit can widen its margin.
- **Counts.** The new result has the earlier counts plus the added ones, and works like any other. Abandoned walks stay abandoned, and the margin still covers them. The earlier result is unchanged.
- **Seeds.** You needn't change the seed, since added walks never repeat that result's earlier ones. The same calls give the same answer, but not the one that a single call for all the walks would.
- **Sides.** A point on an insulated curve keeps its side, once any of its walks has finished.
- **Regions.** A result from a different region is refused with `OtherRegion`. One that's made again from the same boundaries, in the same order and with the same precision, is the same region. They're compared by a 64-bit hash, so there's about one chance in 10^19 that a different one passes by accident.
- **Time.** It takes as long as the added walks would alone. If you go on using the earlier result, its counts are copied too, which takes about a millisecond for a million boundaries that were hit.

## Boundaries that overlap

Where boundaries lie along each other, the shared stretch belongs to the one that's latest in your list. The earlier ones get no hits there, and keep the rest of their length. So to lay a heater along a plate's edge, list it after the plate. This holds for outlines and curves alike, however many overlap, in either direction, and however each is cut into segments. A point on a shared stretch, or exactly where boundaries meet or cross, gets the latest one's value, unless that's [insulated](#insulation). The order has no effect on which points are inside.

Boundaries lie along each other where they're apart only by rounding, or by the precision that you state. Rounding is less than 1e-14 of the largest coordinate of any boundary, ignoring its sign, but never more than 1e-6 of the longer side of the box around them all. On a plate from (0, 0) to (30, 10), it's 3e-13. Any that are further apart stay separate, whatever their order and whatever the `tolerance`, so a curve that's just outside the outline gets no hits, even from a point that's outside too and nearer to it. The exceptions are a curve that lies along an earlier one that does get hits, and, with no insulation, walks from inside that stop within the precision of a blunt corner between two boundaries.

### Precision

Typed or exported numbers miss by far more than that rounding. **Without a precision, a typed heater on a slanted edge may be partly or wholly lost, with no warning.** So state how far apart things that are meant to touch may be, in your own units:

```stet
corners = [point(0.0, 0.0), point(27.19, 12.68), point(22.96, 21.74), point(-4.23, 9.06)]
plate = Boundary.outline(corners + [corners[0]])
heater = Boundary.curve([point(18.13, 8.45), point(22.66, 10.57)])
region = Region([plate, heater], precision: 0.02)
```

| Your numbers are | State |
|-|-|
| Rounded to the nearest, at some number of decimals | 2 in the last place: 0.02 for two decimals, 0.002 for three, 0.000002 for six |
| Cut off, or rounded up or down | 3 in the last place: 0.03 for two decimals |
| So far from the origin that an F64 rounds them by more than 1e-6 of the plate's size | At least 1e-15 of the largest coordinate: 0.001 for a plate at 1e12 |

A plate that's so far out isn't refused, but it needs a precision just as a typed one does. If it's typed too, add the two.

- Where the precision is greater than the rounding, it takes the rounding's place, and the cap of 1e-6 doesn't apply. Boundaries that near lie along each other, an outline's ends that near are joined, and a point that near the outline is on it. A `tolerance` that's finer than twice the precision acts as twice the precision.
- The default is 0, which has no effect.
- A precision is refused with `bad_precision` if it's negative, isn't finite, or is over a hundredth of the longer side of the box around the outline. Exactly a hundredth may be refused too, since that side's length is rounded.
- Details that are finer than the precision are blurred, such as a narrow gap, a small hole or just where a heater ends. The margin doesn't cover that blur, so state no more than your drawing needs. It can reach far: where two fixed boundaries meet on insulation, a precision of 0.02 moved an answer by 3% of the range of values 70 precisions away, and by nearly 1% at 350.

## Insulation

No heat crosses an insulated boundary, so the field has no slope across it. Use one for a lagged edge, a cut along a line of symmetry, a crack or a baffle. The other boundaries are fixed.

```stet
import local/spherewalk { Boundary, Options, Region, Values, point }

fn main() {
  // A bar with a hot end, a cold end and two insulated sides.
  (a, b, c, d) = (point(0.0, 0.0), point(30.0, 0.0), point(30.0, 10.0), point(0.0, 10.0))
  bar = Region([
    Boundary.outline([a, d]),
    Boundary.outline([b, c]),
    Boundary.outline([a, b]).insulated(),
    Boundary.outline([d, c]).insulated(),
  ])

  influence = bar.walk(point(7.5, 5.0), Options { max_steps: 100_000 })
  estimate = Values([100.0, 20.0, 0.0, 0.0]).estimate(influence)
  Console.print("{estimate.value.to_fixed(1)} ± {estimate.margin.to_fixed(1)}, {estimate.abandoned} abandoned")
}
```
```text
79.9 ± 1.1, 0 abandoned
```

- **Shapes.** An insulated part of the outline or of a hole encloses and closes as any other does. An insulated curve blocks heat from both sides, and may run outside, up to the same limit.
- **Values and shares.** An insulated boundary keeps its position in your list. It gets no hits, and its share is 0. Give it any finite number, which has no effect on the estimate, the standard error or the margin.
- **Overlaps.** The latest boundary owns a shared stretch, whether it's fixed or insulated. So list a heater after the insulated edge that it lies along, or an insulated curve after the fixed edge that it covers. A point where a fixed stretch meets or crosses an insulated one gets the fixed value, whatever their order.
- **Corners.** Corners that miss each other by rounding give the field that equal ones do, in about the same time and steps. So you may work out each segment by itself, or export a pipe and its lagging separately. Those that miss by up to your precision are sealed too, but make the insulation jagged if they miss by over a thousandth of a segment's length.
- **Seals.** Where an end or a corner of insulation is within the rounding or your precision of another boundary, nothing passes between them. A gap that's over three times as wide carries heat, even if it's finer than the `tolerance`. **Even a tiny gap carries a lot**, so state a precision for a typed drawing. A baffle that stops 0.015 short of both sides of this bar still lets through nearly half of its heat.
- **Points.** Insulation doesn't change which points are inside. A point on an insulated edge gets the field's value there, also if it's outside by no more than the rounding or the precision.
- **Faces.** A point that's within the precision of an insulated curve gets the value on the side that it's nearer to, and one that's on it to within rounding gets either side's. Another side is used only if the nearer is outside the plate, or none of its trial walks arrives. There are 500 of those at the default step limit and at least 64 at any. So a side is kept 99 times in 100 if even 1 walk in 100 arrives at the default limit, or 7 in 100 at any. The space between two curves that lie along each other counts as shut off. Finding that a nearer side is shut off takes about 2 seconds at a limit of 100,000.
- **Nothing fixed.** If every boundary is insulated, they're refused with `all_insulated`. If insulation shuts a point off from every fixed stretch, all its walks are abandoned, so try a few walks first: 10,000 take about two minutes at a limit of 100,000. In a region with insulation, an estimate whose walks were all abandoned is refused with `maybe_shut_off`, in place of `all_abandoned`. Its reason names both possible causes.

### Steps and time

Every jump counts toward `max_steps`, also one that ends on insulation. **Use a limit of 100,000**, which costs nothing for the walks that don't need it. The default of 1,000 is enough for a plain bar, but abandons a tenth of the walks beside a baffle. The margin covers abandoned walks, so if there are any, it's wider than it need be, and a higher limit narrows it.

These are for 10,000 walks from one point of the bar, on four cores:

| The bar | Time | A limit that's enough |
|-|-|-|
| As it is | 0.01 s | 1,000 |
| With a hole of 64 sides, 10,000 or a million | 0.1, 0.3 or 1.3 s | 10,000 |
| With a baffle | 0.15 s | 100,000 |
| With 5 or 10 baffles, from each side in turn | 1 or 8 s | 100,000, or a little more for 10 |
| 1,000 or 10,000 times as long as it's wide | 0.25 or 2.5 s | 100,000 |
| With a hole of 10,000 sides, made jagged by typing it to two decimals | 5 s | 100,000 |
| With a fixed ring 0.001 behind the wall of a hole of 1,000 sides | 30 s | Over 100,000 |

Jagged insulation can be far slower than that: a disc of 100,000 sides that was typed to three decimals took 45 seconds, and abandoned 4 walks in 100 at a limit of 100,000. The exact center of a finely drawn disc with insulation is slow too, at 38 seconds for a million sides, against 0.1 from a point just beside it.

`Region` takes up to 4 seconds for a million insulated segments. Its time grows with the square of how many boundaries share one stretch, and was 7 seconds for 4,000. It also grows with how often wires cross baffles, and was 21 seconds for 1,000 across 1,000. With insulation, each estimate also looks at every boundary's number, so with 100,000 boundaries and few walks, estimating can take longer than walking.

### What the margin doesn't cover

Insulation adds no error beyond the rounding and your precision, but it blurs a few more details at that scale:

- A fixed boundary acts as insulation wherever it's that near to insulation that it doesn't cover. So a heater on an insulated edge is one precision shorter at each end, and one that's under about two precisions long is lost.
- A fixed boundary that meets insulation at an angle shares only a point with it, however they're cut into segments. But they may count as lying along each other, for as far as they're within the precision, if they part at under 4° or the segments of either are only a few precisions long (four or less). A later fixed one then heats both sides there. The angle is between the segments as you give them, and typing can turn a short one by a few degrees.
- A point on insulation is walked from about one precision inside the plate, or further in a sharp corner. If its part of the plate is nowhere wider than about that, it's shut off.
- With a coarse `tolerance`, jumps beside insulation that hides a fixed boundary are only right to within that tolerance. They still don't pass through it.

## Demos

    stet run demo/plate.stet                                   # three spots in an L-shaped plate
    stet build demo/colors.stet -o tmp/colors && tmp/colors    # saves two pictures from one set of walks
    stet build bench/main.stet -o tmp/bench && tmp/bench       # times outlines of several sizes

The walks use every core. On four, a million walks took about 1 second with 100 segments, 2 to 5 seconds with 100,000, and 2 to 9 seconds with a million. With half of a circle insulated, they took 2, 7 and 10 seconds.

## What's proved

The proofs cover the counting, the refusals and when a walk stops. **All the geometry is only tested:** which points are inside, where a walk starts and jumps, how far it is from a boundary, what insulation hides, covers or shuts off, and which boundary gets a hit. So are the sizes of the rounding and the limits, and the search for far curves and loose ends. The rules below take those answers as given.

- Hits on all boundaries plus abandoned walks are exactly the walks that you asked for.
- An estimate is never above the highest fixed boundary's value or below the lowest, and is never NaN. This holds because the mean is clamped to that range, which rounding could otherwise leave. If the walks all found one value, the estimate is exactly that value. Otherwise, that it's the right mean is only tested, as are the standard error and the margin.
- An estimate is refused just when every walk was abandoned or the number of values is wrong. Otherwise it reports how many walks were abandoned.
- A boundary's share is its hits divided by the finished walks, or 0 if it has none.
- A point is refused just when `contains` says that it's outside.
- Boundaries are refused if a coordinate isn't finite, if one has no length, or if none is an outline. Next, they're refused if all are insulated, then if a curve is too far out, and then if the precision isn't from 0 to its limit. Otherwise they can only be refused for a loose end.
- Every walk ends. It makes at most `max_steps` jumps, and is abandoned only after making them all. With insulation there are two exceptions: walks are abandoned at once if insulation covers everything that's fixed, or if their point has no plate beside it.
- With no insulation, a walk is a hit just when it ends near enough to a boundary, even on its last allowed jump. Near enough is within the tolerance, or within twice the rounding or the precision.
- With insulation, a walk is a hit only if it ends that near a fixed boundary, with no insulation in between. What a point that's on a boundary gets is only tested.
- Walks are made in batches, and a batch counts each walk as what it was: a hit on its boundary, or abandoned. Adding a batch to the total keeps those counts. The batches that are totaled for a point agree on which boundaries are insulated, in `walk` and in `walk_all`. That each batch uses your point and options, and is added just once, is only tested.
- `walk_all` gives each point just what `walk` would.
- Adding walks loses no earlier count. The new result has the earlier counts plus those of as many walks as you asked for, and remembers the same point and region. It's refused just when the two regions' hashes differ. That the hash tells regions apart is only tested, as is that the added walks are new ones, from the same side of an insulated curve.

The proofs don't rule out a panic. They take Stet's own libraries as right, including that work on many cores gives what it would on one.

## What's only tested

- Estimates match known solutions, in a square, a ring, a thin strip, an L and a flower with 100,000 sides, and their misses are as large as the errors say.
- An estimate is the exact mean to within rounding, and the margin covers that rounding, for values of any size and however close together.
- The standard error and the margin match plain formulas. With two boundaries and up to 60 walks, the chance that the margin misses is added up over every outcome, and is at most 5 in 100.
- Each jump is on the largest circle that fits, and whole walks end where a plain version's do. Both are compared with a search of every segment.
- Jumps favor no direction, and no two batches, points or seeds share their luck.
- Walks arrive at the distance that the tolerance says, and the options have the defaults above.
- Which points are inside, and which boundary gets a hit, are compared with exact arithmetic on random drawings that are turned, scaled and moved. That includes shared stretches and meeting points.
- Rounding is as large as this page says, for points beside the outline, for boundaries that lie along each other, and for joining an outline's ends. Outlines that don't close are refused.
- A stated precision takes the rounding's place in each of those, and for the tolerance, at any angle and on several scales. No walk gets out through a joined gap. One that's no greater than the rounding changes nothing.
- With the precision that this page advises, the latest boundary has each shared stretch, on random drawings that are turned and then rounded to 2 to 9 decimals. On a typed edge of boundaries that are shorter than the precision, a hit stays within four precisions of its spot.
- The first curve that's past the limit is named, on every side and at the extremes of scale. One that's within it leaves walks ending as they would with its outside part cut off, at the default tolerance.
- With insulation, estimates match known solutions in a bar, round a corner, a hole and a baffle, through gaps down to 1e-12 of the plate, and between two arcs, where their misses are as large as the errors say.
- No walk passes through insulation. That's compared with a flood fill on random mazes, and tried on seals, joints and sharp corners, all turned, scaled, moved and typed. The latest of several fixed and insulated boundaries has each shared stretch.
- Among corners that miss by rounding, no jump is longer than among equal ones, and none in the open is shorter, on random paths. A hole whose ends miss is timed against one whose ends are equal.
- A wire that meets a baffle at over 4° doesn't heat its far side, wherever it ends and however they're cut. A point beside an insulated curve gets its own side, also by a bend, a foot or a wire, and at low step limits.
- A curve that's outside gets no hits from points on either side of the outline, apart from the exceptions above.
- An insulated boundary's number has no effect on an estimate or its errors.
- Added walks end where a plain version's do. They don't repeat earlier ones with the same seed, or change sides on an insulated curve. Adding one to a large result, among 200,000 boundaries, is timed against making it alone. The errors stay honest in a square where walks are added until the margin is narrow enough.
- Segments with no length change nothing.
- Checking a point on a long straight edge, or in line with it, doesn't search the whole edge. It does look at every segment that runs from below the point's height to above it, as a comb's teeth do.
- New values give what walking again would, and the examples above print what they show.
- A point gets the same answer on one core or many.

## What's checked at run time

An option outside its range, such as 0 walks, panics. So would a hit on a boundary that doesn't exist or is insulated, a rounding that isn't above 0 and at most 1e-6 of the region's size, or an accepted precision of half that size, though only a bug here could cause those, or adding walks in a different region that has the same hash. When walks are added, it's checked and not proved that none of them hit a boundary that the earlier result has as insulated.
