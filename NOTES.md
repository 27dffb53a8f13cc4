# Notes

## Open questions about the spec
None.

## Rules that must always hold
1. A pairing starts at both beginnings, finishes at both ends, skips no point and never moves backward on either path. For a part, it covers all of my recording and just the part that I'm told.
2. A leash that's long enough is never refused, and an accepted one comes with a pairing that respects it, up to rounding. For a part, it's long enough if any part fits it.
3. The true distance lies between the bounds, and they're no further apart than the precision that I asked for. For a part, that's the least distance over all parts.
4. In vertex-only mode, integer points give the exact squared distance: the pairing achieves it, and no pairing does better. For a part, no pairing with any part does better, and the choice of part is exact too.
5. The leash is nowhere tauter than at the spot that I'm shown.
6. When I ask for a distance, that spot is a real bottleneck, to within my precision. If every way of walking, on every part, needs the whole distance at one place, and the best way is slacker everywhere else by more than the precision, the spot is there. That holds even if another way or part comes within the precision of the best. Among places that are closer than that, any will do.
7. A margin only widens the part, and only to the route's own first or last point. It never changes whether my leash is accepted. With no margin, or a margin of 0, nothing moves.

## Other rules that a user would notice
- A path may be a single point, and may repeat points. A leash or a precision may be infinite.
- A path that's compared with itself has bounds of 0, and pair k has both walkers at index k even where points repeat.
- A position's fraction is less than 1, so the end of a segment is given as the next vertex.
- A pairing is kept slack by local choices, so it may stay loose where a road crosses itself, and swapping the two paths may change it.
- Two distances that differ only by how floats round are a tie, so the way out along a route ties with the way back.
- A part's start or end may move by the rounding, to keep the spot at the bottleneck. If the nearest one that fits would be just as taut, `part_distance` gives the one for a leash that's shorter by less than the rounding.
- When a margin widens a part, the person waits at the recording's first or last point while the dog walks what was added, and the other pairs don't change. That's so wherever the leash allows it.
- The error for a precision that's too fine names the finest that's allowed. A precision of 0 is always refused, even for equal paths.
- A call for a part has the errors of the two whole paths, with the recording as the person. A bad margin is reported after every other check.
- A call has no time limit, and the slow shapes in README.md are allowed. But a recording that follows a long route has to be matched in seconds, and one bad fix has to leave a call along segments taking seconds at most. A stop that repeats one point mustn't slow the vertex-only calls noticeably, and nor may a margin of a few points' length slow a verdict.
