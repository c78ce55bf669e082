# Reviews

Bugs 1, 3, 4 and 5 and gap 2 have since been fixed. The other findings stay as limits, which README.md gives.

## 2027-01-09, at b5a3155

Tried through a caller that isn't committed. Times are on four cores, and `max_steps` is 100,000 unless a case says otherwise. "The bar" is README.md's, at 100 on the left and 20 on the right.

- 3,900 random plates whose true field is u = x, with holes, curves and covered boundaries, turned, scaled, moved and typed, and with points on edges and corners. None was wrong.
- 4,700 random plates that insulation parts into rooms at all angles, with a fixed wire in each room. Two showed bug 1.
- Discs and bars of up to a million segments, exact and typed, and up to 10,000 insulated spokes. That showed bug 2.
- Adding walks with extreme seeds and other options, and in regions that were moved, scaled, reordered or made again. No bug was found.

### Bug 1: a wire that ends on a baffle heats the far side, if the baffle is cut into segments

**Input.** The bar, with `precision: 0.02` and two more boundaries, in this order:
- an insulated curve right across it, through (15, 0), (15, 1), (15, 2) and so on to (15, 10)
- a fixed curve at 100, from (15, 5.2) to (14.4, 1.2).

Walk from (16, 5).

**Right answer.** Exactly 20. The wire is on the left, so only the cold end is on the point's side. README.md says that a fixed boundary that meets insulation at an angle shares only a point with it, unless they part at under 4° or their segments are only a few precisions long. These part at 8.5°, and the shortest segment is 50 precisions long.

**What it did.** 65.8 ± 1.3, with no warning: 5,724 of the 10,000 walks hit the wire. It gives exactly 20 if the baffle is one segment, if the wire is listed first, or with no precision. It depends on where along a segment the wire ends, and was also seen at 5° with segments of 1.25, at 15° with 0.5, and at 20° with 0.25.

### Bug 2: with insulation, the center of a finely drawn disc takes minutes

**Input.** A circle of radius 1 around (0, 0), with 100,000 sides. The upper half is fixed, and the lower half is insulated. Make a million walks from (0, 0).

**Right answer.** A result in seconds. README.md gives 7 s for that many walks and sides with half insulated, and the center is the likeliest point to ask about.

**What it did.** It took 112 s, against 6.5 s from (0.001, 0). With a million sides, the default 10,000 walks took 38 s, against 0.1 s from (0.001, 0) and 0.03 s from the center with no insulation.

### For the owner to decide

These are gaps that README.md or NOTES.md names, or that may be deliberate, but each could hurt a user.

1. **A wire that meets a baffle at under 4° heats both sides.** In bug 1's bar, with the baffle in one segment and the wire from (15, 5) to (14.8, 1), the far side gives 74.3 ± 1.2 in place of 20.
2. **A point just beside a baffle can get the other side's value.** Give the bar a baffle from (15, 0) to (15, 8) and a precision of 0.02. (15.01, 2) gives 39.4, but 82.6 ± 8.2 from 2,000 walks at the default step limit. At that limit, 9 of 10 points along that side got the other side's value.
3. **Added walks don't keep the earlier options, and the mix can't be undone in the new result.** Beside that baffle, with no precision, (14, 5) gives a margin of 1.2. Adding 30,000 walks at the default step limit widens it to 5.3. In README.md's square, (0.5, 0.92) with a tolerance of 0.1, plus 10,000 default walks, gives 93.6 ± 0.5, where default walks alone give 87.3 ± 0.9.
4. **A point that's shut off takes minutes to refuse.** In an insulated box from (10, 3) to (14, 7) in the bar, 10,000 walks from (12, 5) took 115 s. A grid of points would pay that for each one in the box.
5. **Jagged insulation can be far slower than README.md's 5 s, and outrun its advised limit.** Take bug 2's disc with radius 10, typed to three decimals, with a precision of 0.002. 10,000 walks from (0, -3) took 45 s, and 395 were abandoned.
6. **A curve that's wholly outside still widens the margin.** One at 1,000,000, from (40, 0) to (40, 10), takes the bar's margin at (7.5, 5) from 1.1 to 1,024. NOTES.md says that a part outside affects only the tolerance and the rounding.
7. **A precision of exactly a hundredth of the side can be refused.** A square from (0.3, 0.3) to (2.3, 2.3) refuses 0.02, and says that the limit is 0.019999999999999997. One from (0, 0) to (2, 2) accepts it.

## 2027-01-09, at 4418983

A second review of the same code, with the same conventions, so the bugs above still stand. It looked at the field round insulated corners, which u = x and sealed rooms say little about, and at corners that are drawn twice and differ by rounding.

- About 530 random plates with square baffles, wires, joints and crossings, against a finite-volume solver. All agreed.
- 1,900 random plates with overlaps and holes, turned, moved, typed and cut into as many as 1,000 segments a side. Each was compared with the same plate with its overlaps cut away by hand, and most had a fixed ring outside to catch leaks. Nothing leaked. Two showed gap 8, and two that were finely cut and typed abandoned 1 or 2 walks in 100, as in gap 5.
- Pipes and bent baffles whose corners miss by rounding, up to 100,000 from the origin. That showed bugs 3 and 5.
- Points just outside an edge, which showed bug 4.
- Large spirals, hatching, scribbles and grids, lists of up to 144,000 points, the demos, and adding the package to another project. Only gaps 9 and 10 showed.

### Bug 3: insulation whose corners miss by rounding gives a wrong answer, far outside the margin

**Input.** The bar, moved to run from (100, 100) to (130, 110), with a lagged pipe through it, in this order:
- a fixed outline at 60, with the 360 corners (115 + 4 cos a, 105 + 4 sin a) for a = tau × i / 360, closed on the first
- an insulated curve through the same corners, each rounded to 15 significant digits, as a spreadsheet exports them.

Walk from (109, 105).

**Right answer.** About 86.7. The corners differ by at most 6.2e-13, and README.md's rounding here is 1.3e-12, so the insulation covers the pipe. A million walks give 86.68 ± 0.09 with a plain insulated hole, and the same if the two lists of corners are equal, whether both are rounded or neither is.

**What it did.** 89.6 ± 0.9, with no walk abandoned, no hit on the pipe and no warning. Seeds 1 to 10 all missed too, and a million walks gave 89.23 ± 0.08. A precision of 0.002 doesn't help.

It doesn't take two boundaries, or a plate that's moved. Give the bar one insulated curve with the segments (5, 0) to (15.0000000000001, 5.00000000000005) and (14.9999999999999, 5.00000000000005) to (25, 0). A million walks from (7, 8) give 85.14 ± 0.09, against 84.19 ± 0.10 if both end at (15, 5).

### Bug 4: a point on the outline gets the value of a curve that's outside it

**Input.** An outline at 20 round (0, 0), (30, 0), (30, 10) and (0, 10), then a curve at 100 from (10, -0.03) to (20, -0.03), with `precision: 0.02`. Walk from (15, -0.016).

**Right answer.** Exactly 20. README.md says that a point within the precision of the outline is on it, and that a curve that's further out than the precision gets no hits. NOTES.md says that a curve's part outside has no effect.

**What it did.** 100.00 ± 0.08, with every hit on the curve, in either order. It gives 20 from (15, -0.014). It also gives 20 from (15, -0.016) once an unrelated baffle is added, from (1, 4) to (1, 5).

### Bug 5: an insulated hole whose ends are joined across rounding is 100 times slower, and loses walks

**Input.** The bar, moved to run from (5000, 5000) to (5030, 5010), with an insulated hole of 10,000 sides and radius 4 around (5015, 5005). Work out each side by itself, for a = tau × (i + 0.5) / 10,000. Its middle is 4 cos(pi / 10,000) from the center in the direction (cos a, sin a), and its ends are 4 sin(pi / 10,000) to either side, along (-sin a, cos a). Neighbors' ends then miss by at most 1.3e-12, where the rounding is 5e-11. Walk from (5009, 5005).

**Right answer.** About 86.7 ± 1, in under a second. README.md gives 0.3 s for such a hole, and says that a limit of 10,000 is enough. With the ends made equal, it took 0.4 s and abandoned none at that limit.

**What it did.** It took 41 to 52 s, abandoned 601 walks at a limit of 100,000, and gave 88.4 ± 5.1. At 10,000, it abandoned 5,634 and gave 99.5 ± 46.7. A precision of 0.000001 doesn't help. With 1,000 sides it took 5 s against 0.2 s. At the origin it isn't slow.

### For the owner to decide

8. **A precision blurs far more than its size suggests where fixed boundaries meet on insulation.** Give the bar a wire at 100 from (15, 0) to (25, 10), and then a curve at 20 from (15, 0) to (30, 0). Everything to the left of the wire is at exactly 100. With a precision of 0.02, 100,000 walks give 97.73 ± 0.13 at (14, 1), and 99.32 ± 0.08 at (10, 5), which is 350 precisions from the joint.
9. **With insulation, trying new values can take longer than walking.** In a disc of 100,000 boundaries, one of them insulated, 16 walks from each of 144,000 points took 13 s, and one set of estimates took 18 s. With none insulated, the estimates took 0.1 s. A picture pays that for each channel.
10. **`Region` is slow where many wires cross baffles.** In a square, 1,000 fixed segments across 1,000 insulated ones took 21 s, and 300 across 300 took 1.3 s. README.md warns only of boundaries that share a stretch.
