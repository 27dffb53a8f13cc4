// Times each mode on long paths. Give it the number of points on a path.
import frechet { Pairing, Point }
import math { tau }
import random
import ../test/road { Road }

data Case { name: Text, person: List<Point>, dog: List<Point> }

// Two noisy recordings of one winding road, with a point every meter. Halfway along, the dog makes
// a detour of this many meters.
fn recordings(name: Str, size: Size, detour: F64) -> Case {
  var rng = random.new(1), tracks = Case { name, person: [], dog: [] }
  var road = Road { bend: 0.02 }
  for k in 0..size {
    Point { x, y, .. } = road.next_point(edit rng)
    aside = max(detour - F64((k - size / 2).abs()), 0.0)
    tracks.person.push(Point { x: x + rng.normal(), y: y + rng.normal() })
    tracks.dog.push(Point { x: x + rng.normal(), y: y + rng.normal(), z: aside })
  }

  tracks
}

// Two clouds of points in one square. Much of the map can be reached, and it's full of holes.
fn scribbles(size: Size) -> Case {
  var rng = random.new(2)
  person = List.filled_by(size, _ => Point { x: rng.float(), y: rng.float() })
  dog = List.filled_by(size, _ => Point { x: rng.float(), y: rng.float() })
  Case { name: "scribbles", person, dog }
}

// A route round and round a track, with a point every 5 meters, and a noisy recording of it.
fn laps(size: Size, count: Int) -> Case {
  var rng = random.new(3)
  lap = max(size / count, 1)
  dog = List.filled_by(size, k => {
    (angle, radius) = (tau * F64(k % lap) / F64(lap), 5.0 * F64(lap) / tau)
    Point { x: radius * angle.cos(), y: radius * angle.sin() }
  })

  person = dog.map(point => Point { x: point.x + rng.normal(), y: point.y + rng.normal() })
  Case { name: "{count} laps", person, dog }
}

fn time(label: Str, measure: fn() -> Pairing fails frechet.InputError) {
  start = Clock.monotonic()
  pairing = measure()
  Console.print("  {label}: {pairing.leash().to_fixed(6)} in {(Clock.monotonic() - start).ms()} ms")
}

fn main() -> u8 {
  size = Env.args().first()?.to_int() else 100_000
  for case in [
    recordings("close", size, 0.0),
    recordings("detour", size, 500.0),
    scribbles(size / 50),
  ] {
    Console.print("{case.name}, {case.person.size.with_commas()} points each")
    time("distance", () => frechet.distance(case.person, case.dog, 1e-6).pairing)
    time("within", () => frechet.within(case.person, case.dog, 600.0) else panic("it's enough"))
    time("vertex_distance", () => frechet.vertex_distance(case.person, case.dog))
  }

  for case in [recordings("close", size, 0.0), recordings("detour", size, 500.0), laps(size, 100)] {
    (recording, route) = (case.person[size / 3..size * 2 / 3 + 1], case.dog[..])
    Console.print("{case.name}, with only the middle third recorded")
    time("part_distance", () => frechet.part_distance(recording, route, 1e-6).part.pairing)
    time(
      "part_within",
      () => frechet.part_within(recording, route, 600.0)?.pairing else panic("it's enough"),
    )
    time("vertex_part_distance", () => frechet.vertex_part_distance(recording, route).pairing)
  }

  0
}
