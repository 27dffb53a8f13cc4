// However one point of a long recording strays, a call takes seconds. This draws where the point is
// and where it lands, on noisy roads that wind more or less. Each is tried in both directions, with
// either path first, and as a part.
import frechet { Point }
import math { tau }
import random
import ./helpers { confirm, timed }
import ./road { Road }

const size = 100_000
const limit = 10s
const start = Point { x: 400_000.0, y: 5_000_000.0 }

// The tightest leash is the one that leaves the fewest ways through.
fn measure(name: Str, recording: [Point], road: [Point]) {
  leash = timed("{name}: distance", limit, () => frechet.distance(recording, road, 100.0).high)
  confirm("{name}: swapped", limit, () => frechet.within(road, recording, leash) is not none)
  confirm("{name}: part", limit, () => frechet.part_within(recording, road, leash) is not none)
  confirm("{name}: swapped part", limit, () => {
    frechet.part_within(road, recording, leash) is not none
  })
}

fn main() {
  for seed, (bend, away) in [(0.002, 5e6), (0.05, 5e6), (0.0, 3e5), (0.01, 3e5), (0.02, 2e4)] {
    var rng = random.new(seed)
    road = Road { bend, step: 5.0, end: start, heading: tau * rng.float() }.points(edit rng, size)
    var recording = road.map(point => {
      Point { x: point.x + 3.0 * rng.normal(), y: point.y + 3.0 * rng.normal() }
    })

    (at, bearing) = (rng.below(size), tau * rng.float())
    recording[at].x += away * bearing.cos()
    recording[at].y += away * bearing.sin()
    measure("seed {seed}", recording, road)
    measure("seed {seed}, reversed", recording.reversed(), road.reversed())
  }
}
