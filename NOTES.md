# Notes

## Open questions about the spec
- **How many dimensions has a point?** The spec doesn't say. Points have x, y and a z that defaults to 0, and distances are Euclidean.
- **How large is "rounding"?** It's taken as 1e-13 of the widest side of the box around both paths. A leash that's too short by less than that may be accepted. One that's long enough is never refused.
- **How large may an integer point be?** Each coordinate is within ±10^18, so that every squared distance fits in an i128.
- **What if the precision is finer than the rounding?** `distance` fails, and names the finest that it allows. So 1e-9 is refused for a route that's 20,000 across, and 0 is always refused, even for equal paths, whose bounds are exact. It could return its tightest bounds instead, but then rule 4 would have an exception.
- **Should an accepted leash come with the best pairing?** From `within` it only fits the leash, so its tautest spot needn't be the real bottleneck. Finding the best would take as long as `distance` does.
- **Does "up to rounding" cover a position's coordinates?** It's taken to cover the `gap`, and not the `point`, which is rounded like any float of its size. For paths 10 across at 5,000,000 from the origin, the distance between a pair's points can be 1e-10 off, where the rounding is 1e-12. Covering them would make verdicts coarser away from the origin.
- **How long may a call take?** The spec sets no limit, and the calls have none. Long stops, and far-apart paths in vertex-only mode, take quadratic time (see README.md). Avoiding that would take a different search.

## Rules that must always hold
1. A pairing starts at both beginnings, finishes at both ends, skips no point and never moves backward on either path.
2. If my leash is accepted, I get a pairing that respects it, up to rounding.
3. A leash that's long enough is never refused.
4. The true distance lies between the bounds, and they're no further apart than the precision that I asked for.
5. In vertex-only mode, integer points give the exact squared distance: the pairing achieves it, and no pairing does better.
6. The leash is nowhere tauter than at the spot that I'm shown.

## Other rules that a user would notice
- A path may be a single point, and may repeat points.
- An infinite leash or precision is allowed.
- If several pairs share the widest gap, the tautest is the first of them.
- Away from its tautest spot, a pairing is kept slack by local choices. It isn't always the closest possible there, and swapping the two paths may change it.
- A path that's compared with itself is paired point by point, in every mode and whatever the leash: pair k has both walkers at index k, even where points repeat. Both of its bounds are 0.
- `vertex_within` and `grid_within` return the best pairing, and not just one that fits.
- A position's fraction is less than 1, so the end of a segment is given as the next vertex. No pair is listed twice.
