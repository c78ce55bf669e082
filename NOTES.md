# Notes

## Open questions about the spec
A curve that's further outside than the rounding or the precision should get no hits. Two other rules clash with that, for a curve that's listed late and is within a few precisions of the plate. They're kept. Should they be?
- By rule 8, it takes over the stretch of an earlier curve that it lies along, even if that one lies along the outline.
- By rule 12, with no insulation, it still takes hits from points that are strictly inside, where a walk stops within a precision of a blunt corner between two boundaries.

## Rules that must always hold
1. No walk goes missing or counts twice: hits on all boundaries plus abandoned walks are exactly the walks that I asked for. Added walks never repeat a result's earlier ones, even with the same seed.
2. An estimate is never above my highest fixed boundary's value or below my lowest.
3. A point that's further outside my region than the rounding and my stated precision is refused, and a point inside it never is.
4. A walk that reaches the step limit is reported, and is never passed off as a hit.
5. Trying new values gives just what walking again with them would.
6. Estimates close in on the true field, and their errors say honestly how far off they may be.
7. The same input and seed give the same answer, on any number of cores.
8. A stretch that several boundaries share has the latest one's value, wherever the plate is, however it's turned and whichever way my numbers were rounded. This holds for boundaries that are within the rounding or my stated precision of each other.
9. No walk leaks out through a gap whose ends were joined.
10. No walk passes through insulation, at any edge, corner, joint or seal, however the plate is turned or moved.
11. An insulated boundary gets no hits, and its number has no effect on an estimate or its errors.
12. With no insulation, a point that's strictly inside gets the same answer as it did before there was any, as fast.
13. Adding walks loses none of the earlier counts, leaves the earlier result as it was, and takes about as long as the added walks alone would.
14. Walks are only added to a result in the region that it came from, and from the same point. On an insulated curve, a result's hits all come from one side.
15. A point that's within the precision of an insulated curve gets the side that it's nearer to. It gets another only if that one is outside the plate, or hardly any walk from there arrives. One that's on the curve to within rounding may get either.
16. Corners that miss by rounding, and how a straight baffle is cut into segments, change an answer by no more than chance does, except as README.md says. Such corners take about the time and the steps that equal ones do.
17. A curve that's further outside my region than the rounding and my stated precision gets no hits, from any point that's accepted, except as the open question says.

## Other rules
- A boundary has one value, which is the same on both sides. A value that varies is given as many short boundaries.
- Abandoned walks are left out of the mean, and covered by the margin.
- Where outlines nest or cross, a point is inside if an odd number of them surround it.
- Distances under 1e-14 of the largest coordinate, but at most 1e-6 of the region's size, count as rounding. A point that near the outline is on it, and ends that near each other are joined. An end with several such neighbors may be joined to any of them. Ends that are left over may be joined across up to three times that distance, depending on where they lie. A tolerance finer than twice that distance acts as twice that distance.
- A stated precision that's greater than the rounding takes its place in every rule here. Things that are exactly the precision apart count as within it. To make sure of that, it's stretched by the rounding, or by a thousandth of itself if that's less.
- Crowded loose ends each take the first mate that they find. So an outline may be refused as open, depending on the boundaries' order, though another pairing would have closed it. With insulation, crowded ends that miss only by rounding are paired first.
- If A lies along B, and B along C, but A and C are further apart than rounding, each pair follows the rule. Listed in that order, C gets all the hits. Listed as B, A, C, both A and C keep theirs. If some of the three are fixed and some insulated, A may keep its side of the stretch in any order.
- With a stated precision, a hit stops being passed to later boundaries once it has moved one precision along them. So on a jagged edge of boundaries that are shorter than the precision, it stays within a few precisions of where the walk stopped.
- A boundary that's smaller than the tolerance isn't refused, and nor is a plate that's too far from the origin for its size.
- A boundary with no length is refused. A repeated corner, or any other segment with no length, is ignored wherever it is.
- A curve may cross the outline. Its part outside has no effect, except on the tolerance and the rounding, which are measured over all the boundaries, and on the margin, since a fixed curve's value counts toward the range of values even if it's wholly outside.
- Refusals come in this order: a coordinate that isn't finite or a boundary with no length, no outline, nothing fixed, a curve that's too far out, a bad precision, and a loose end.
- A walk counts for the boundary that owns the spot nearest to where it stopped. If separate spots are equally near, either may take the hit.
- Where ends are joined across rounding, both ends and the gap belong to the later boundary.
- If only one walk finished, the standard error is infinite.
- The share of a boundary that no walk reached is 0, and so is that of a number that isn't a boundary's.
- A point that's within the precision of both a fixed stretch and insulation gets the fixed value. But if the fixed stretch ends on the insulation's other side, that only holds within the precision of its end.
- Insulation that's between one and three times the rounding or the precision from another boundary may be sealed to it or not.
- A fixed boundary that's wholly covered by insulation still counts toward the range of values, and so toward the margin.
- With insulation, a walk arrives only if the nearest fixed spot is in sight. So nothing is hit through insulation, however coarse the tolerance.
- Segments with no length, the sign of a zero and a precision that's no greater than the rounding don't make a region a different one. Any other change does, even listing a boundary's segments in another order or direction.
