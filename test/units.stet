// The time that vertex-only mode takes should depend on the shape of the paths, and not on the size
// of their unit. Each call is timed against the same paths in whole meters.
import frechet { GridPoint }
import random
import ./helpers { as_floats }

// The best of a few runs leaves out whatever else the machine is doing.
fn time(measure: fn() fails frechet.InputError) -> Duration {
  var best = 1h
  for _ in 0..5 {
    start = Clock.monotonic()
    measure()
    best = min(best, Clock.monotonic() - start)
  }

  best
}

fn in_picometers(path: [GridPoint]) -> List<GridPoint> {
  path.map(point => GridPoint { x: point.x * 1_000_000_000_000, y: point.y * 1_000_000_000_000 })
}

fn compare_units(person: [GridPoint], dog: [GridPoint]) {
  in_meters = time(() => { _ = frechet.grid_distance(person, dog) })

  (fine_person, fine_dog) = (in_picometers(person), in_picometers(dog))
  (float_person, float_dog) = (as_floats(person), as_floats(dog))
  for (what, taken) in [
    ("grid_distance", time(() => { _ = frechet.grid_distance(fine_person, fine_dog) })),
    (
      "grid_within",
      time(() => {
        _ = frechet.grid_within(fine_person, fine_dog, i128.max_value())
      }),
    ),
    ("vertex_distance", time(() => { _ = frechet.vertex_distance(float_person, float_dog) })),
    ("vertex_within", time(() => { _ = frechet.vertex_within(float_person, float_dog, 10.0) })),
  ] {
    if taken > in_meters * 3 {
      panic("{what} took {taken}, and {in_meters} in whole meters")
    }
  }
}

// A walk with one long stop, and a copy in which a point after the stop is moved, dropped or
// swapped with the next.
fn edited_walk(edit rng: random.Rng, change: Int) -> (List<GridPoint>, List<GridPoint>) {
  var x = 0, y = 0
  stop = rng.between(0, 300)
  recorded = List.filled_by(1000, k => {
    if not (stop <= k < stop + 500) { (x, y) = (x + rng.between(1, 2), y + rng.between(-1, 1)) }
    GridPoint { x, y }
  })

  var edited = copy recorded
  at = rng.between(850, 990)
  match change {
    0 => edited[at].y += 3
    1 => _ = edited.remove(at)
    else => edited.swap(at, at + 1)
  }

  (recorded, edited)
}

fn main() {
  // A van is parked for 1,000 points and then drives off. In the copy, one point has been moved.
  parked = List.filled_by(2000, k => GridPoint { x: max(k - 1000, 0), y: 0 })
  var moved = copy parked
  moved[1995].y = 3
  compare_units(parked, moved)

  var rng = random.new(1)
  for change in 0..3 {
    (recorded, edited) = edited_walk(edit rng, change)
    compare_units(recorded, edited)
    compare_units(edited, recorded)
  }
}
