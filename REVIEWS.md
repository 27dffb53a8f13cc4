# Reviews

## 2027-01-07, at a710e1d
I found one bug, in speed, and no wrong answer or panic.

### Tried
All of it was from a program that imports the package.
- About 19,000 pairs of paths against a separate 70-digit model: verdicts, bounds, gaps, the choice of part along segments, `start_along`, margins and the float vertex-only distances. They had repeated points, laps, out-and-back routes, exact slices and scales from 3e-319 to 1e300. Leashes were at the limit of acceptance, and margins were exactly as long as needed, random or infinite.
- 21 shapes of up to 100,000 points, timed on 16 float calls each. They included stops, bad GPS fixes, sparse against dense, loops, a street grid and going the wrong way.
- README's three examples, which print what it says.

I read the integer calls and their claims, but ran their search only through the float vertex-only calls.

### Bug: one bad GPS fix can make a call take minutes
**Input.** The route is a straight road in projected meters, with the points (400000 + 5k, 5000000) for k from 0 to 199,999. The recording is the same points with 3 added to y, except that point 180,000 is (0, 0), as a receiver may log when it has no fix.

**Right answer.** A distance of 5,015,974.48, in seconds. NOTES.md says that a recording that follows a long route is matched in seconds, and this isn't one of the slow shapes that README.md names. The same question takes seconds when the paths are reversed or swapped. And finding such a point is what the tautest spot is for.

**What it did.** The answers are right, but take about three minutes.

| Call | Time | The same question, asked another way |
|-|-|-|
| `part_distance(recording, route, 0.001)` | 188 s | 2.4 s with both paths reversed |
| `part_within(recording, route, 5016000.0)` | 172 s | |
| `distance(recording.reversed(), route.reversed(), 0.001)` | 170 s | 5.7 s with the two swapped, and 8.8 s with neither reversed |
| `within(recording.reversed(), route.reversed(), 5016000.0)` | 168 s | 0.4 s with the two swapped |

Without the bad point, `part_distance` takes 0.13 s. Twice the points take about four times as long. It also happens on a winding road of 100,000 points with 3 m of noise: `part_distance` took 51 s against 0.9 s reversed, and `distance` 42 s against 2.4 s swapped. These times are from `stet build`, with four calls running at once on four cores.

### For the owner to decide
The first two follow the rules as they're written, but README's `did_whole_route` says no to someone who did the whole route. The leash is 30 and the margin is 10.
1. **A route that was itself recorded, with a pause at its ends.** Its jitter counts as length, and uses up the margin. I tried 500 recordings of a whole 2 km route, with 3 m of noise. 499 were told that they did it all. With 10 points of 1 m jitter at each end of the route, 121 were, and with 30 such points, 16 were. `within` accepted all 500 each time. Should README.md warn of this, or suggest `within`?
2. **A route that ends with a short spur, out and back.** The route is (0,0), (100,0), (100,15), (100,0), and the recording is the same with (50,0) added, so their distance is 0. The part ends at 100 of 130 along, since the earliest end wins a tie. Is that wanted?
3. **A start that's within the margin may stay** (open question 1 in NOTES.md). I confirmed its example: the part starts at 8 along, and nothing in the answer says that the leash held it back.
4. **More slow shapes than README.md names.** `distance` takes about 20 s, either way round, between a mowing pattern of 100,000 points (rows 2.5 km long and 10 m apart) and a recording of 30,000 of them. A first fix that's 20 km off takes `vertex_distance` 13 s on a 500 km road, and I stopped `vertex_part_distance` at 15 s. Are these acceptable?

## 2027-01-07, second review, at f1e7951
I found one bug: the tautest spot can be in the wrong place. I saw no wrong distance or verdict, and no panic.

### Tried
All of it was from a program that imports the package, and looks where the review above didn't.
- The four integer calls, on 6,000 pairs of paths against a separate exact model: distances, the choice of part, and verdicts at the limit and one below it. They had many ties, laps and coordinates of ±10^18.
- Where the tautest spot is, with one planted bottleneck, on eight kinds of route, dense and sparse, at precisions from 0.001 to 5.
- About 8,400 pairs of up to 600 points, at the finest precision and with leashes at the limit. I checked the gaps, that swapping the paths keeps the distance, and that a margin keeps the verdict and only widens the part.
- 15 shapes of up to 100,000 points, timed on 19 float calls each, with leashes, margins and precisions up to infinite. They included a stop in just one path, turning back, and running past either end of the route.

### Bug: on a noisy walk, the tautest spot is often nowhere near the bottleneck
**Input.** The route is a straight 10 km with a point every meter. The recording follows it with 3 m of noise, except for one point that's 100 m off.

```stet
route = List.filled_by(10_000, k => Point { x: F64(k), y: 0.0 })
var rng = random.new(1)
var recording = route.map(p => Point { x: p.x + 3.0 * rng.normal(), y: 3.0 * rng.normal() })
recording[9000] = Point { x: 9000.0, y: 100.0 }
spot = frechet.distance(recording, route, 0.01).pairing.tautest
```

**Right answer.** The spot is at the recording's point 9000. Without that point's detour the distance is 10.72, so nowhere else needs a leash anywhere near 100. README.md says "To find the real bottleneck, use `distance` or `part_distance`", and NOTES.md excuses only the verdicts from that. `vertex_distance` does give point 9000.

**What it did.** The bounds are right, but the spot is at point 5603, which is 3.4 km from the bottleneck and 5 m from the route. The person is at (5609.9, 5.0), and the dog is 100 m behind at (5510, 0). Nothing in the answer warns of this, and swapping the paths gives the same spot. Of the seeds 1 to 100, this many got a wrong spot:

| Precision | 1 | 0.1 | 0.01 | 0.001 |
|-|-|-|-|-|
| `distance` | 90 | 54 | 22 | 2 |
| `part_distance` | 81 | 56 | 20 | 2 |

The rest of the pairing is off too, even at a precision of 0.000001, where this seed's spot is right. 4,625 of its 19,922 pairs have a gap over 50 m, against one pair from `vertex_distance`. NOTES.md says that away from its tautest spot a pairing is kept slack.

It takes points that are close together for their noise, as when a walk is logged every second. On winding roads of 10,000 points, at a precision of 1, the spot was wrong on 91 of 100 with a point every meter, 68 with one every 1.4 m, 3 with one every 2 m, and none with one every 5 m. On 100,000 points a meter apart, it was wrong on 3 of 10 even at 0.001. I didn't see it with 1 m of noise, which the benchmark has, or with the same noise on both paths.

### For the owner to decide
1. **A stop with no jitter is slow in the vertex-only modes, even for a path against itself.** Take a road of 199 points, and repeat one of them 50,000 more times, as a parked tracker may. Against itself, `grid_distance` takes 60 s and 400 MB, and `vertex_distance` 54 s. `distance` takes 6 ms, or 0.14 s against a copy that's moved by 1 m. README.md names a long stop as slow, but speaks only of jitter and `distance`. Is this acceptable?
