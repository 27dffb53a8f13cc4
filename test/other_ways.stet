// The spot is at the detour on paths of 100,000 points, though another way is nearly as good. Each
// call has to find it within 10 seconds.
import frechet { Point }
import ./helpers { confirm }

const size = 100_000
const limit = 10s

// A long road that leads to the origin, and then on through these points.
fn after_road(points: [(F64, F64)]) -> List<Point> {
  road = List.filled_by(size, k => Point { x: 5.0 * F64(k - size), y: 0.0 })
  road + points.map(((x, y)) => Point { x, y })
}

fn past_spur(precision: F64) {
  route = after_road([(0.0, 0.0), (200.0, 0.0), (202.0, 40.5), (202.0, 0.0)])
  recording = after_road([(40.0, 0.0), (50.0, -40.2), (60.0, 0.0), (202.0, 0.0)])
  detour = recording[size + 1]
  for (person, dog) in [(recording, route), (recording.reversed(), route.reversed())] {
    confirm("spur at {precision}", limit, () => {
      frechet.part_distance(person, dog, precision).part.pairing.tautest.person.point == detour
    })
  }
}

fn round_laps(precision: F64) {
  lap: List<(F64, F64)> = [(0.0, 0.0), (40.0, 0.0), (40.0, 10.0), (0.0, 10.0)]
  route = after_road(lap + lap + lap[..1])
  recording = after_road(lap + [(10.0, -25.0)] + lap + lap[..1])
  detour = recording[size + 4]
  confirm("laps at {precision}", limit, () => {
    frechet.distance(recording, route, precision).pairing.tautest.person.point == detour
  })

  confirm("swapped laps at {precision}", limit, () => {
    frechet.distance(route, recording, precision).pairing.tautest.dog.point == detour
  })
}

fn main() {
  for precision in [10.0, 1.0] {
    past_spur(precision)
    round_laps(precision)
  }
}
