// One point of a recording of 100,000 is (0,0), as a receiver may log when it has no fix. Each call
// has to give its known answer within 10 seconds.
import frechet { Point, Position }
import ./helpers { confirm }

const size = 100_000
const limit = 10s
const no_fix = Point { x: 0.0, y: 0.0 }

fn is_bad_fix(low: F64, high: F64, spot: Position) -> Bool {
  low.is_near(5_015_974.48, 0.01) and high.is_near(5_015_974.48, 0.01) and spot.point == no_fix
}

fn measure(name: Str, recording: [Point], road: [Point]) {
  confirm("{name}: distance", limit, () => {
    bounds = frechet.distance(recording, road, 0.001)
    is_bad_fix(bounds.low, bounds.high, bounds.pairing.tautest.person)
  })

  confirm("{name}: swapped distance", limit, () => {
    bounds = frechet.distance(road, recording, 0.001)
    is_bad_fix(bounds.low, bounds.high, bounds.pairing.tautest.dog)
  })

  confirm("{name}: part distance", limit, () => {
    bounds = frechet.part_distance(recording, road, 0.001)
    is_bad_fix(bounds.low, bounds.high, bounds.part.pairing.tautest.person)
  })

  for (leash, is_short) in [(5_016_000.0, false), (5_015_974.0, true)] {
    confirm("{name}: {leash}", limit, () => {
      (frechet.within(recording, road, leash) is none) == is_short
    })

    confirm("{name}: swapped {leash}", limit, () => {
      (frechet.within(road, recording, leash) is none) == is_short
    })

    confirm("{name}: part {leash}", limit, () => {
      (frechet.part_within(recording, road, leash) is none) == is_short
    })
  }
}

fn main() {
  road = List.filled_by(size, k => Point { x: 400_000.0 + 5.0 * F64(k), y: 5_000_000.0 })
  for at in [90_000, 50_000, 10_000] {
    var recording = road.map(point => Point { ..point, y: point.y + 3.0 })
    recording[at] = no_fix
    measure("fix at {at}", recording, road)
    measure("fix at {at}, reversed", recording.reversed(), road.reversed())
  }
}
