// However one point of a long recording strays, a call takes seconds. This draws where the point is
// and where it lands, on noisy roads that wind more or less. Each is tried in both directions, with
// either path first, and as a part.
import frechet { Point }
import math { tau }
import random

const size = 100_000

fn in_seconds(what: Str, call: fn() -> F64? fails frechet.InputError) -> F64 {
  start = Clock.monotonic()
  leash = call() else panic("{what} was refused")
  taken = Clock.monotonic() - start
  if taken > 10s { panic("{what} took {taken}") }
  leash
}

fn winding_road(edit rng: random.Rng, bend: F64) -> List<Point> {
  var x = 400_000.0, y = 5_000_000.0, heading = tau * rng.float()
  List.filled_by(size, _ => {
    heading += bend * rng.normal()
    (x, y) = (x + 5.0 * heading.cos(), y + 5.0 * heading.sin())
    Point { x, y }
  })
}

// The tightest leash is the one that leaves the fewest ways through.
fn measure(name: Str, recording: [Point], road: [Point]) {
  leash = in_seconds("{name}: distance", () => frechet.distance(recording, road, 100.0).high)
  _ = in_seconds("{name}: swapped", () => frechet.within(road, recording, leash)?.leash())
  _ = in_seconds("{name}: part", () => frechet.part_within(recording, road, leash)?.pairing.leash())
  _ = in_seconds("{name}: swapped part", () => {
    frechet.part_within(road, recording, leash)?.pairing.leash()
  })
}

fn main() {
  for seed, (bend, away) in [(0.002, 5e6), (0.05, 5e6), (0.0, 3e5), (0.01, 3e5), (0.02, 2e4)] {
    var rng = random.new(seed)
    road = winding_road(edit rng, bend)
    var recording = road.map(point => {
      Point { x: point.x + 3.0 * rng.normal(), y: point.y + 3.0 * rng.normal() }
    })

    (at, bearing) = (rng.below(size), tau * rng.float())
    recording[at].x += away * bearing.cos()
    recording[at].y += away * bearing.sin()
    measure("seed {seed}", recording, road)
    measure("seed {seed}, reversed", recording.reversed(), road.reversed())
  }
}
