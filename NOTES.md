# Notes

## Open questions about the spec
None.

## Rules that must always hold
1. A pairing starts at both beginnings, finishes at both ends, skips no point and never moves backward on either path. When a recording is matched to a part of a route, the dog's beginning and end are the part's.
2. If my leash is accepted, I get a pairing that respects it, up to rounding.
3. A leash that's long enough is never refused. For a part, it's long enough if any part fits it.
4. The true distance lies between the bounds, and they're no further apart than the precision that I asked for. For a part, that's the least distance over all parts.
5. In vertex-only mode, integer points give the exact squared distance: the pairing achieves it, and no pairing does better. For a part, no pairing with any part does better, and the choice of part is exact too.
6. The leash is nowhere tauter than at the spot that I'm shown.
7. The part that I'm told is the part that's paired: the pairing covers all of it and all of my recording.
8. With no margin, or a margin of 0, nothing moves. A margin never changes whether my leash is accepted.
9. A margin only widens the part, and only to the route's own first or last point.
10. When I ask for a distance, the spot that I'm shown is a real bottleneck, to within my precision. If every way of walking, on every part, needs the whole distance at one place, and the best way is slacker everywhere else by more than the precision, the spot is there. That holds even if another way or part comes within the precision of the best. Among places that are closer than that, any will do.

## Other rules that a user would notice
- A path may be a single point, and may repeat points.
- An infinite leash or precision is allowed.
- If several pairs share the widest gap, the tautest is the first of them.
- One bad fix leaves a call along segments taking seconds at most. A stop that repeats one point costs the vertex-only calls no time that a user would notice.
- A path that's compared with itself is paired point by point, in every mode and whatever the leash: pair k has both walkers at index k, even where points repeat. Both of its bounds are 0.
- The vertex-only verdicts return the best pairing, and not just one that fits.
- A position's fraction is less than 1, so the end of a segment is given as the next vertex. No pair is listed twice.

### Parts of a route
- The recording is the person, and the route is the dog. Errors and rounding are those of the two whole paths.
- A part runs forward, and never wraps around. It may be a single place or the whole route. Its start and end may be in mid-segment, except in the vertex-only modes.
- Positions count in the whole route's points. With floats, the start and end are also given as lengths along the route, which are infinite if they're too large for a float.
- The candidates are the parts that fit the given leash, for a verdict along segments, and otherwise those that fit the returned pairing's leash. The end is the one nearest to the recording's last point, and the earliest on a tie. Of the candidates with that end, the start is the one nearest to the recording's first point, and the latest on a tie.
- With floats, fitting and nearness are judged up to rounding.
- A recording that equals the route gets the whole route, whatever the rule for ends and starts would choose.
- A recording that follows a long route is matched in seconds, wherever on the route it lies.

### A margin
- Only the verdict for a part along segments takes one. It's a length along the route, is 0 if it's left out, and may be infinite. One that's negative or NaN fails as a bad margin, after every other check.
- The part is chosen first. Then a start that's at most the margin from the route's first point moves back to it, and an end that's at most the margin from the last point moves on to it. It's then at that point's index with fraction 0, even where points repeat.
- That's measured along the route, and never around the join of a loop. A length that's over the margin by less than the rounding counts as within it, unless the margin is 0.
- A start or end stays only if no pairing with the wider part fits the leash, up to rounding.
- Where the leash allows it, the person waits at the recording's first or last point while the dog walks what was added, and the other pairs stay as they were.
- A margin of a few points' length adds no time that a user would notice.

### Decided by the owner
- Points have three dimensions: x, y and a z that defaults to 0. Distances are Euclidean.
- Rounding is 1e-13 of the widest side of the box around both paths. A leash that's too short by less than that may be accepted.
- Each integer coordinate is within ±10^18, so that every squared distance fits in an i128.
- A precision that's finer than the rounding is refused, and the error names the finest that's allowed. So 0 is always refused, even for equal paths.
- The pairing from a verdict along segments only fits the leash, so its tautest spot needn't be the real bottleneck.
- Rounding covers a pair's `gap`, and not a position's `point`, which is rounded like any float of its size.
- A call has no time limit. README.md names the slow shapes.
- A part of a route with hundreds of laps may be slow. So may a stop with jitter, a mowing pattern against a third of itself as whole paths, and a fix that's far off in the vertex-only modes.
- Near ties count as ties. Two distances that differ only by how floats round are a tie, so laps of the same points tie, and so do the way out and the way back.
- A leash that's as wide as a loop of the route may get a much shorter part.
- A start or end that's within the margin stays if the wider part doesn't fit the leash. If only one can move, the start does.
- A program that matches every case of `InputError` may need an arm for `bad_margin`.
- A recording did the whole route if the two whole paths fit the leash. So it may miss whatever lies within the leash.
- If two ways or parts tie up to rounding, the spot may be a bottleneck of either, and the rules for choosing a part stand.
- Where the leash is nearly as taut in two places, a distance may take about as long as at the finest precision.
- A part's start or end may move by the rounding, to keep the spot at the bottleneck. If the nearest one that fits would be just as taut, `part_distance` gives the one for a leash that's shorter by less than the rounding.
- A pairing is kept slack by local choices, and may stay loose where a road crosses itself. It isn't always the closest possible, and swapping the two paths may change it.
- A path that wanders over one small area may be slow.
