# Notes

## Open questions about the spec
There are none. The earlier ones are under "Decided by the owner".

## Rules that must always hold
1. A pairing starts at both beginnings, finishes at both ends, skips no point and never moves backward on either path. When a recording is matched to a part of a route, the dog's beginning and end are the part's.
2. If my leash is accepted, I get a pairing that respects it, up to rounding.
3. A leash that's long enough is never refused. For a part, it's long enough if any part fits it.
4. The true distance lies between the bounds, and they're no further apart than the precision that I asked for. For a part, that's the least distance over all parts.
5. In vertex-only mode, integer points give the exact squared distance: the pairing achieves it, and no pairing does better. For a part, no pairing with any part does better, and the choice of part is exact too.
6. The leash is nowhere tauter than at the spot that I'm shown.
7. The part that I'm told is the part that's paired: the pairing covers all of it and all of my recording.

## Other rules that a user would notice
- A path may be a single point, and may repeat points.
- An infinite leash or precision is allowed.
- If several pairs share the widest gap, the tautest is the first of them.
- Away from its tautest spot, a pairing is kept slack by local choices. It isn't always the closest possible there, and swapping the two paths may change it.
- A path that's compared with itself is paired point by point, in every mode and whatever the leash: pair k has both walkers at index k, even where points repeat. Both of its bounds are 0.
- The vertex-only verdicts return the best pairing, and not just one that fits.
- A position's fraction is less than 1, so the end of a segment is given as the next vertex. No pair is listed twice.

### Parts of a route
- The recording is the person, and the route is the dog. Errors and rounding are those of the two whole paths.
- A part runs forward, and never wraps around. It may be a single place or the whole route. Its start and end may be in mid-segment, except in the vertex-only modes.
- Positions count in the whole route's points. With floats, the start and end are also given as lengths along the route, which are infinite if they're too large for a float.
- The candidates are the parts that fit the given leash, for a verdict along segments, and otherwise those that fit the returned pairing's leash. The end is the one nearest to the recording's last point, and the earliest on a tie. Of the candidates with that end, the start is the one nearest to the recording's first point, and the latest on a tie.
- With floats, fitting and nearness are judged up to rounding. Two distances that differ only by how floats round are a tie, so laps of the same points tie, and so do the way out and the way back.
- A recording that equals the route gets the whole route, whatever the rule for ends and starts would choose.
- A recording that follows a long route is matched in seconds, wherever on the route it lies. A route with hundreds of laps is one of the slow shapes.

### Decided by the owner
- Points have three dimensions: x, y and a z that defaults to 0. Distances are Euclidean.
- Rounding is 1e-13 of the widest side of the box around both paths. A leash that's too short by less than that may be accepted.
- Each integer coordinate is within ±10^18, so that every squared distance fits in an i128.
- A precision that's finer than the rounding is refused, and the error names the finest that's allowed. So 0 is always refused, even for equal paths.
- The pairing from a verdict along segments only fits the leash, so its tautest spot needn't be the real bottleneck.
- Rounding covers a pair's `gap`, and not a position's `point`, which is rounded like any float of its size.
- A call has no time limit. README.md names the slow shapes.
