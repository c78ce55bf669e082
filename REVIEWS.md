# Reviews

## 2027-01-09, at b5a3155

Tried through a caller that isn't committed. Times are on four cores, and `max_steps` is 100,000 unless a case says otherwise. "The bar" is README.md's, at 100 on the left and 20 on the right.

- 3,900 random plates whose true field is u = x, with holes, curves and covered boundaries, turned, scaled, moved and typed, and with points on edges and corners. None was wrong.
- 4,700 random plates that insulation parts into rooms at all angles, with a fixed wire in each room. Two showed bug 1.
- Discs and bars of up to a million segments, exact and typed, and up to 10,000 insulated spokes. That showed bug 2.
- Adding walks with extreme seeds and other options, and in regions that were moved, scaled, reordered or made again. No bug was found.

### Bug 1: a wire that ends on a baffle heats the far side, if the baffle is cut into segments

**Input.** The bar, with `precision: 0.02` and two more boundaries, in this order:
- an insulated curve right across it, through (15, 0), (15, 1), (15, 2) and so on to (15, 10)
- a fixed curve at 100, from (15, 5.2) to (14.4, 1.2).

Walk from (16, 5).

**Right answer.** Exactly 20. The wire is on the left, so only the cold end is on the point's side. README.md says that a fixed boundary that meets insulation at an angle shares only a point with it, unless they part at under 4° or their segments are only a few precisions long. These part at 8.5°, and the shortest segment is 50 precisions long.

**What it did.** 65.8 ± 1.3, with no warning: 5,724 of the 10,000 walks hit the wire. It gives exactly 20 if the baffle is one segment, if the wire is listed first, or with no precision. It depends on where along a segment the wire ends, and was also seen at 5° with segments of 1.25, at 15° with 0.5, and at 20° with 0.25.

### Bug 2: with insulation, the center of a finely drawn disc takes minutes

**Input.** A circle of radius 1 around (0, 0), with 100,000 sides. The upper half is fixed, and the lower half is insulated. Make a million walks from (0, 0).

**Right answer.** A result in seconds. README.md gives 7 s for that many walks and sides with half insulated, and the center is the likeliest point to ask about.

**What it did.** It took 112 s, against 6.5 s from (0.001, 0). With a million sides, the default 10,000 walks took 38 s, against 0.1 s from (0.001, 0) and 0.03 s from the center with no insulation.

### For the owner to decide

These are gaps that README.md or NOTES.md names, or that may be deliberate, but each could hurt a user.

1. **A wire that meets a baffle at under 4° heats both sides.** In bug 1's bar, with the baffle in one segment and the wire from (15, 5) to (14.8, 1), the far side gives 74.3 ± 1.2 in place of 20.
2. **A point just beside a baffle can get the other side's value.** Give the bar a baffle from (15, 0) to (15, 8) and a precision of 0.02. (15.01, 2) gives 39.4, but 82.6 ± 8.2 from 2,000 walks at the default step limit. At that limit, 9 of 10 points along that side got the other side's value.
3. **Added walks don't keep the earlier options, and the mix can't be undone in the new result.** Beside that baffle, with no precision, (14, 5) gives a margin of 1.2. Adding 30,000 walks at the default step limit widens it to 5.3. In README.md's square, (0.5, 0.92) with a tolerance of 0.1, plus 10,000 default walks, gives 93.6 ± 0.5, where default walks alone give 87.3 ± 0.9.
4. **A point that's shut off takes minutes to refuse.** In an insulated box from (10, 3) to (14, 7) in the bar, 10,000 walks from (12, 5) took 115 s. A grid of points would pay that for each one in the box.
5. **Jagged insulation can be far slower than README.md's 5 s, and outrun its advised limit.** Take bug 2's disc with radius 10, typed to three decimals, with a precision of 0.002. 10,000 walks from (0, -3) took 45 s, and 395 were abandoned.
6. **A curve that's wholly outside still widens the margin.** One at 1,000,000, from (40, 0) to (40, 10), takes the bar's margin at (7.5, 5) from 1.1 to 1,024. NOTES.md says that a part outside affects only the tolerance and the rounding.
7. **A precision of exactly a hundredth of the side can be refused.** A square from (0.3, 0.3) to (2.3, 2.3) refuses 0.02, and says that the limit is 0.019999999999999997. One from (0, 0) to (2, 2) accepts it.
