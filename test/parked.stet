// A tracker on a short road is parked for 50,000 points. Each vertex-only call has to give its
// known answer in about a second at most. They all take well under that.
import frechet { GridPairing, GridPoint, Pairing, Point }

const stop = 50_000

fn confirm(what: Str, check: fn() -> Bool fails frechet.InputError) {
  start = Clock.monotonic()
  if not check() { panic("wrong answer: {what}") }

  taken = Clock.monotonic() - start
  if taken > 1s { panic("{what} took {taken}") }
}

fn as_floats(path: [GridPoint]) -> List<Point> {
  path.map(point => Point { x: F64(point.x), y: F64(point.y) })
}

fn is_in_step(found: Pairing?, size: Size, leash: Int) -> Bool {
  found is some(pairing)
    and pairing.leash() == F64(leash)
    and pairing.pairs.map(pair => (pair.person.vertex, pair.dog.vertex)) == diagonal(size)
}

fn is_in_step_on_grid(found: GridPairing?, size: Size, leash: Int) -> Bool {
  found is some(pairing)
    and pairing.squared_leash() == leash * leash
    and pairing.pairs.map(pair => (pair.person, pair.dog)) == diagonal(size)
}

fn diagonal(size: Size) -> List<(Size, Size)> { List.filled_by(size, k => (k, k)) }

// The dog's path is the person's, moved sideways by the leash.
fn measure(person: [GridPoint], leash: Int) {
  dog = person.map(point => GridPoint { ..point, y: point.y + leash })
  (a, b, size, squared) = (as_floats(person), as_floats(dog), person.size, leash * leash)

  confirm(
    "grid_distance",
    () => is_in_step_on_grid(frechet.grid_distance(person, dog), size, leash),
  )
  confirm("grid_within", () => {
    is_in_step_on_grid(frechet.grid_within(person, dog, squared), size, leash)
  })

  confirm("grid_part_distance", () => {
    is_in_step_on_grid(frechet.grid_part_distance(person, dog).pairing, size, leash)
  })

  confirm("grid_part_within", () => {
    is_in_step_on_grid(frechet.grid_part_within(person, dog, squared)?.pairing, size, leash)
  })

  confirm("vertex_distance", () => is_in_step(frechet.vertex_distance(a, b), size, leash))
  confirm("vertex_within", () => is_in_step(frechet.vertex_within(a, b, F64(leash)), size, leash))
  confirm("vertex_part_distance", () => {
    is_in_step(frechet.vertex_part_distance(a, b).pairing, size, leash)
  })

  confirm("vertex_part_within", () => {
    is_in_step(frechet.vertex_part_within(a, b, F64(leash))?.pairing, size, leash)
  })

  if leash == 0 { return }

  confirm("short grid_within", () => frechet.grid_within(person, dog, 0) is none)
  confirm("short grid_part_within", () => frechet.grid_part_within(person, dog, 0) is none)
  confirm("short vertex_within", () => frechet.vertex_within(a, b, 0.0) is none)
  confirm("short vertex_part_within", () => frechet.vertex_part_within(a, b, 0.0) is none)
}

fn main() {
  parked = List.filled_by(199 + stop, k => {
    GridPoint { x: 5 * (min(k, 99) + max(k - 99 - stop, 0)), y: 0 }
  })

  for leash in [0, 1] { measure(parked, leash) }
}
