// A tracker on a short road is parked for 50,000 points. Each vertex-only call has to give its
// known answer in about a second at most. They all take well under that.
import frechet { GridPairing, GridPoint, Pairing }
import random
import ./helpers { as_floats, confirm }

const stop = 50_000
const limit = 1s

fn is_in_step(found: Pairing?, size: Size, leash: Int) -> Bool {
  found is some(pairing)
    and pairing.leash() == F64(leash)
    and pairing.pairs.map(pair => (pair.person.vertex, pair.dog.vertex)) == diagonal(size)
}

fn is_in_step_on_grid(found: GridPairing?, size: Size, leash: Int) -> Bool {
  found is some(pairing)
    and pairing.squared_leash() == leash * leash
    and pairing.pairs.map(pair => (pair.person, pair.dog)) == diagonal(size)
}

fn diagonal(size: Size) -> List<(Size, Size)> { List.filled_by(size, k => (k, k)) }

// The dog's path is the person's, moved sideways by the leash.
fn measure(person: [GridPoint], leash: Int) {
  dog = person.map(point => GridPoint { ..point, y: point.y + leash })
  (a, b, size, squared) = (as_floats(person), as_floats(dog), person.size, leash * leash)

  confirm("grid_distance", limit, () => {
    is_in_step_on_grid(frechet.grid_distance(person, dog), size, leash)
  })

  confirm("grid_within", limit, () => {
    is_in_step_on_grid(frechet.grid_within(person, dog, squared), size, leash)
  })

  confirm("grid_part_distance", limit, () => {
    is_in_step_on_grid(frechet.grid_part_distance(person, dog).pairing, size, leash)
  })

  confirm("grid_part_within", limit, () => {
    is_in_step_on_grid(frechet.grid_part_within(person, dog, squared)?.pairing, size, leash)
  })

  confirm("vertex_distance", limit, () => is_in_step(frechet.vertex_distance(a, b), size, leash))
  confirm("vertex_within", limit, () => {
    is_in_step(frechet.vertex_within(a, b, F64(leash)), size, leash)
  })

  confirm("vertex_part_distance", limit, () => {
    is_in_step(frechet.vertex_part_distance(a, b).pairing, size, leash)
  })

  confirm("vertex_part_within", limit, () => {
    is_in_step(frechet.vertex_part_within(a, b, F64(leash))?.pairing, size, leash)
  })

  if leash == 0 { return }

  confirm("short grid_within", limit, () => frechet.grid_within(person, dog, 0) is none)
  confirm("short grid_part_within", limit, () => frechet.grid_part_within(person, dog, 0) is none)
  confirm("short vertex_within", limit, () => frechet.vertex_within(a, b, 0.0) is none)
  confirm("short vertex_part_within", limit, () => frechet.vertex_part_within(a, b, 0.0) is none)
}

// Shares the stop out among some of a path's points.
fn with_stops(edit rng: random.Rng, path: [GridPoint], places: [Size]) -> List<GridPoint> {
  var repeats = List.filled(path.size, 1)
  for _ in 0..stop { repeats[places[rng.below(places.size)]] += 1 }
  List.filled_by(path.size, k => List.filled(repeats[k], path[k])).flat_map(run => run)
}

// Stops change no distance, wherever they are and however many, and should cost little.
fn measure_drawn(seed: Int) {
  var rng = random.new(seed)
  road = List.filled_by(200, k => GridPoint { x: 5 * k, y: rng.between(-3, 3) })
  driven = road.map(point => GridPoint { x: point.x + rng.between(-3, 3), y: rng.between(-3, 3) })
  places: List<Size> = [0, 199, rng.below(200), rng.below(200), rng.below(200)]
  person = with_stops(edit rng, driven, places[seed % 5..])
  dog = with_stops(edit rng, road, places[rng.below(5)..])

  whole = frechet.grid_distance(driven, road).squared_leash()
  part = frechet.grid_part_distance(driven, road).pairing.squared_leash()
  confirm("seed {seed}: integers", limit, () => {
    frechet.grid_distance(person, dog).squared_leash() == whole
  })

  confirm("seed {seed}: integer part", limit, () => {
    frechet.grid_part_distance(person, dog).pairing.squared_leash() == part
  })

  (a, b) = (as_floats(person), as_floats(dog))
  confirm("seed {seed}: floats", limit, () => {
    frechet.vertex_distance(a, b).leash().is_near(F64(whole).sqrt(), 1e-9)
  })

  confirm("seed {seed}: float part", limit, () => {
    frechet.vertex_part_distance(a, b).pairing.leash().is_near(F64(part).sqrt(), 1e-9)
  })
}

fn main() {
  for seed in 0..10 { measure_drawn(seed) }

  parked = List.filled_by(199 + stop, k => {
    GridPoint { x: 5 * (min(k, 99) + max(k - 99 - stop, 0)), y: 0 }
  })

  for leash in [0, 1] { measure(parked, leash) }
}
