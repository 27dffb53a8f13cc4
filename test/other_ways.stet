// The spot is at the detour on paths of 100,000 points, though another way is nearly as good. Each
// call has to find it within 10 seconds.
import frechet { Point, Position }

const size = 100_000

fn confirm(what: Str, detour: Point, spot: fn() -> Position fails frechet.InputError) {
  start = Clock.monotonic()
  if spot().point != detour { panic("wrong spot: {what}") }

  taken = Clock.monotonic() - start
  if taken > 10s { panic("{what} took {taken}") }
}

// A long road that leads to the origin, and then on through these points.
fn after_road(points: [(F64, F64)]) -> List<Point> {
  road = List.filled_by(size, k => Point { x: 5.0 * F64(k - size), y: 0.0 })
  road + points.map(((x, y)) => Point { x, y })
}

fn past_spur(precision: F64) {
  route = after_road([(0.0, 0.0), (200.0, 0.0), (202.0, 40.5), (202.0, 0.0)])
  recording = after_road([(40.0, 0.0), (50.0, -40.2), (60.0, 0.0), (202.0, 0.0)])
  for (person, dog) in [(recording, route), (recording.reversed(), route.reversed())] {
    confirm("spur at {precision}", recording[size + 1], () => {
      frechet.part_distance(person, dog, precision).part.pairing.tautest.person
    })
  }
}

fn round_laps(precision: F64) {
  lap: List<(F64, F64)> = [(0.0, 0.0), (40.0, 0.0), (40.0, 10.0), (0.0, 10.0)]
  route = after_road(lap + lap + lap[..1])
  recording = after_road(lap + [(10.0, -25.0)] + lap + lap[..1])
  confirm("laps at {precision}", recording[size + 4], () => {
    frechet.distance(recording, route, precision).pairing.tautest.person
  })

  confirm("swapped laps at {precision}", recording[size + 4], () => {
    frechet.distance(route, recording, precision).pairing.tautest.dog
  })
}

fn main() {
  for precision in [10.0, 1.0] {
    past_spur(precision)
    round_laps(precision)
  }
}
