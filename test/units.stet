// The time that vertex-only mode takes should depend on the shape of the paths, and not on the size
// of their unit. Each call is timed against the same paths in whole meters.
import frechet { GridPoint, Point }

// The best of a few runs leaves out whatever else the machine is doing.
fn time(measure: fn() fails frechet.InputError) -> Duration {
  var best = 1h
  for _ in 0..5 {
    start = Clock.monotonic()
    measure()
    best = min(best, Clock.monotonic() - start)
  }

  best
}

fn confirm_as_quick(what: Str, taken: Duration, in_meters: Duration) {
  if taken > in_meters * 3 {
    panic("{what} took {taken}, and {in_meters} in whole meters")
  }
}

fn as_floats(path: [GridPoint]) -> List<Point> {
  path.map(point => Point { x: F64(point.x), y: F64(point.y) })
}

fn compare_units(person: [GridPoint], dog: [GridPoint]) {
  in_meters = time(() => { _ = frechet.grid_distance(person, dog) })

  (float_person, float_dog) = (as_floats(person), as_floats(dog))
  in_floats = time(() => { _ = frechet.vertex_distance(float_person, float_dog) })
  confirm_as_quick("vertex_distance", in_floats, in_meters)
}

fn main() {
  // A van is parked for 1,000 points and then drives off. In the copy, one point has been moved.
  recorded = List.filled_by(2000, k => GridPoint { x: max(k - 1000, 0), y: 0 })
  var edited = copy recorded
  edited[1995].y = 3
  compare_units(recorded, edited)
}
