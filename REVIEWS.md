# Reviews

## 2027-01-07, at a710e1d
I found one bug, in speed, and no wrong answer or panic.

### Tried
All of it was from a program that imports the package.
- About 19,000 pairs of paths against a separate 70-digit model: verdicts, bounds, gaps, the choice of part along segments, `start_along`, margins and the float vertex-only distances. They had repeated points, laps, out-and-back routes, exact slices and scales from 3e-319 to 1e300. Leashes were at the limit of acceptance, and margins were exactly as long as needed, random or infinite.
- 21 shapes of up to 100,000 points, timed on 16 float calls each. They included stops, bad GPS fixes, sparse against dense, loops, a street grid and going the wrong way.
- README's three examples, which print what it says.

I read the integer calls and their claims, but ran their search only through the float vertex-only calls.

### Bug: one bad GPS fix can make a call take minutes
**Input.** The route is a straight road in projected meters, with the points (400000 + 5k, 5000000) for k from 0 to 199,999. The recording is the same points with 3 added to y, except that point 180,000 is (0, 0), as a receiver may log when it has no fix.

**Right answer.** A distance of 5,015,974.48, in seconds. NOTES.md says that a recording that follows a long route is matched in seconds, and this isn't one of the slow shapes that README.md names. The same question takes seconds when the paths are reversed or swapped. And finding such a point is what the tautest spot is for.

**What it did.** The answers are right, but take about three minutes.

| Call | Time | The same question, asked another way |
|-|-|-|
| `part_distance(recording, route, 0.001)` | 188 s | 2.4 s with both paths reversed |
| `part_within(recording, route, 5016000.0)` | 172 s | |
| `distance(recording.reversed(), route.reversed(), 0.001)` | 170 s | 5.7 s with the two swapped, and 8.8 s with neither reversed |
| `within(recording.reversed(), route.reversed(), 5016000.0)` | 168 s | 0.4 s with the two swapped |

Without the bad point, `part_distance` takes 0.13 s. Twice the points take about four times as long. It also happens on a winding road of 100,000 points with 3 m of noise: `part_distance` took 51 s against 0.9 s reversed, and `distance` 42 s against 2.4 s swapped. These times are from `stet build`, with four calls running at once on four cores.

### For the owner to decide
The first two follow the rules as they're written, but README's `did_whole_route` says no to someone who did the whole route. The leash is 30 and the margin is 10.
1. **A route that was itself recorded, with a pause at its ends.** Its jitter counts as length, and uses up the margin. I tried 500 recordings of a whole 2 km route, with 3 m of noise. 499 were told that they did it all. With 10 points of 1 m jitter at each end of the route, 121 were, and with 30 such points, 16 were. `within` accepted all 500 each time. Should README.md warn of this, or suggest `within`?
2. **A route that ends with a short spur, out and back.** The route is (0,0), (100,0), (100,15), (100,0), and the recording is the same with (50,0) added, so their distance is 0. The part ends at 100 of 130 along, since the earliest end wins a tie. Is that wanted?
3. **A start that's within the margin may stay** (open question 1 in NOTES.md). I confirmed its example: the part starts at 8 along, and nothing in the answer says that the leash held it back.
4. **More slow shapes than README.md names.** `distance` takes about 20 s, either way round, between a mowing pattern of 100,000 points (rows 2.5 km long and 10 m apart) and a recording of 30,000 of them. A first fix that's 20 km off takes `vertex_distance` 13 s on a 500 km road, and I stopped `vertex_part_distance` at 15 s. Are these acceptable?
