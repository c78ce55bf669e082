# Notes

## Rules that must always hold
1. No walk goes missing or counts twice: hits on all boundaries plus abandoned walks are exactly the walks that I asked for.
2. An estimate is never above my highest fixed boundary's value or below my lowest.
3. A point that's further outside my region than the rounding and my stated precision is refused, and a point inside it never is.
4. A walk that reaches the step limit is reported, and is never passed off as a hit.
5. Trying new values gives just what walking again with them would.
6. Estimates close in on the true field, and their errors say honestly how far off they may be.
7. The same input and seed give the same answer, on any number of cores.
8. A stretch that several boundaries share has the latest one's value, wherever the plate is, however it's turned and whichever way my numbers were rounded. This holds for boundaries that are within the rounding or my stated precision of each other.
9. No walk leaks through a gap whose ends were joined, or through insulation at any edge, corner, joint or seal, however the plate is turned or moved.
10. An insulated boundary gets no hits, and its number has no effect on an estimate or its errors.
11. Walks are only added to a result in the region that it came from, and from the same point. They never repeat its earlier walks, even with the same seed. Adding them loses none of the earlier counts, leaves the earlier result as it was, and takes about as long as the added walks alone would.
12. A point that's within the precision of an insulated curve gets all its hits from one side, even after walks are added. That's the side that it's nearer to, unless that one is outside the plate or hardly any walk from there arrives. A point that's on the curve to within rounding may get either side.
13. Corners that miss by rounding, and how a straight baffle is cut into segments, change an answer by no more than chance does, apart from the limits in README.md. Such corners take about the time and the steps that equal ones do.
14. A curve that's further outside my region than the rounding and my stated precision gets no hits from any point that's accepted, apart from the two limits in README.md.

## Other rules
Here "the slack" is the rounding, or the stated precision if that's greater.

- Things that are exactly the precision apart count as within it. To make sure of that, it's widened by the rounding, or by a thousandth of itself if that's less.
- An outline's loose ends each take the first mate that they find within the slack. Ends that are left over may be joined across up to three slacks, depending on where they lie. So where ends are crowded, an outline may be refused as open, depending on the boundaries' order, though another pairing would have closed it. With insulation, crowded ends that miss only by rounding are paired first.
- Where ends are joined, both ends and the gap belong to the later boundary.
- Insulation that's between one and three slacks from another boundary may be sealed to it or not.
- A walk counts for the boundary that owns the spot nearest to where it stopped. If separate spots are equally near, either may take the hit.
- If A lies along B, and B along C, but A and C are further apart than the slack, each pair follows rule 8. Listed in that order, C gets all the hits. Listed as B, A, C, both A and C keep theirs. If some of the three are fixed and some insulated, A may keep its side of the stretch in any order.
- With a stated precision, a hit stops being passed to later boundaries once it has moved one precision along them. So on a jagged edge of boundaries that are shorter than the precision, it stays within a few precisions of where the walk stopped.
- A point that's within the precision of both a fixed stretch and insulation gets the fixed value. But if the fixed stretch ends on the insulation's other side, that only holds within the precision of its end.
- A boundary that's smaller than the tolerance isn't refused.
- A repeated corner, or any other segment with no length, is ignored wherever it is.
- If only one walk finished, the standard error is infinite.
- A number that isn't a boundary's has no hits, and a share of 0.
- Segments with no length, the sign of a zero and a precision that's no greater than the rounding don't make a region a different one. Any other change does, even listing a boundary's segments in another order or direction.
