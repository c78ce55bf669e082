# Notes

## Open questions about the spec
- **Should the parts of curves outside the region count toward the tolerance and the rounding?** Taken as: yes, since both are measured over all the boundaries. So a far-off curve can spoil an answer with no warning. Beside a unit square, one that runs out to 1e9 turns 34 into 100.0 ± 0.1, and one that runs out to 1e15 makes (5, 5) inside, against rules 6 and 3. The alternative is to measure both by the outline alone, and to refuse a curve that's too long to place that precisely.
- **Should a boundary that's smaller than the tolerance be refused?** Taken as: no, and the margin doesn't cover it. A pipe of radius 1e-12 in a unit disc gives 3.3 ± 0.1 where 2.5 is right. Refusing would also turn away the tiny boundaries that are harmless, such as short parts of an edge.
- **Should a curve that's hidden just outside the outline be reported?** Taken as: no, it gets no hits. So a heater on a slanted edge is ignored, giving 20.00 ± 0.08 for 85.6, if its ends were typed to six decimals and rounded outward. The same can happen to a plate of size 30 that's 1e12 from the origin, where an F64's own rounding is over the limit of 1e-6 of its size, against rule 8. The alternatives are an option for how near counts as along, and refusing a plate that's so far out.
- **Should crowded loose ends be paired so that all are joined, where that's possible?** Taken as: no, each takes the first mate that it finds. Four ends in a row, 0.9 of a rounding apart, are then refused as an open outline for about 1 order of the boundaries in 13.
- **What if A lies along B, and B along C, but A and C are further apart than rounding?** Taken as: each pair follows the rule. Listed in that order, A loses the stretch to B and B loses it to C, so C gets all the hits. Listed as B, A, C, both A and C keep theirs.

## Rules that must always hold
1. No walk goes missing or counts twice: hits on all boundaries plus abandoned walks are exactly the walks that I asked for.
2. An estimate is never above my highest boundary value or below my lowest.
3. A point outside my region is refused, and a point inside it never is.
4. A walk that reaches the step limit is reported, and is never passed off as a hit.
5. Trying new values gives just what walking again with them would.
6. Estimates close in on the true field, and their errors say honestly how far off they may be.
7. The same input and seed give the same answer, on any number of cores.
8. A stretch that several boundaries share has the latest one's value, wherever the plate is and however it's turned.

## Other rules
- A boundary has one value, which is the same on both sides. A value that varies is given as many short boundaries.
- Abandoned walks are left out of the mean, and covered by the margin.
- Where outlines nest or cross, a point is inside if an odd number of them surround it.
- Distances under 1e-14 of the largest coordinate, but at most 1e-6 of the region's size, count as rounding. A point that near the outline is on it, and ends that near each other are joined. An end with several such neighbors may be joined to any of them. Ends that are left over may be joined across up to three times that distance, depending on where they lie. A tolerance finer than twice that distance acts as twice that distance.
- A boundary with no length is refused. A repeated corner, or any other segment with no length, is ignored wherever it is.
- A curve may cross the outline. Its part outside has no effect, except on the tolerance and the rounding, which are measured over all the boundaries.
- A walk counts for the boundary that owns the spot nearest to where it stopped. If separate spots are equally near, either may take the hit.
- Where ends are joined across rounding, both ends and the gap belong to the later boundary.
- If only one walk finished, the standard error is infinite.
- The share of a boundary that no walk reached is 0, and so is that of a number that isn't a boundary's.
