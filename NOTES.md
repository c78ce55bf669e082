# Notes

## Open questions about the spec
- **What if A lies along B, and B along C, but A and C are further apart than rounding?** Taken as: each pair follows the rule. Listed in that order, A loses the stretch to B and B loses it to C, so C gets all the hits. Listed as B, A, C, both A and C keep theirs.

## Rules that must always hold
1. No walk goes missing or counts twice: hits on all boundaries plus abandoned walks are exactly the walks that I asked for.
2. An estimate is never above my highest boundary value or below my lowest.
3. A point outside my region is refused, and a point inside it never is.
4. A walk that reaches the step limit is reported, and is never passed off as a hit.
5. Trying new values gives just what walking again with them would.
6. Estimates close in on the true field, and their errors say honestly how far off they may be.
7. The same input and seed give the same answer, on any number of cores.
8. A stretch that several boundaries share has the latest one's value, wherever the plate is and however it's turned.

## Other rules
- A boundary has one value, which is the same on both sides. A value that varies is given as many short boundaries.
- Abandoned walks are left out of the mean, and covered by the margin.
- Where outlines nest or cross, a point is inside if an odd number of them surround it.
- Distances under 1e-14 of the largest coordinate, but at most 1e-6 of the region's size, count as rounding. A point that near the outline is on it, and ends within one to three times that of each other are joined. Ends within that distance itself are paired first, and one with several such neighbors may be joined to any of them. A tolerance finer than twice that distance acts as twice that distance.
- A boundary with no length is refused. A repeated corner, or any other segment with no length, is ignored wherever it is.
- A curve may cross the outline. Its part outside has no effect, except on the box that the tolerance is measured by.
- A walk counts for the boundary that owns the spot nearest to where it stopped. If separate spots are equally near, either may take the hit.
- Where ends are joined across rounding, both ends and the gap belong to the later boundary.
- If only one walk finished, the standard error is infinite.
- The share of a boundary that no walk reached is 0, and so is that of a number that isn't a boundary's.
