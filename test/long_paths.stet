// Runs each mode on long paths whose distance is known. Their map has ten billion cells, so this
// only finishes in time if the searches keep to the part that can be reached.
import frechet { GridPoint, Point }
import ./helpers { confirm }

const size = 100_000
const limit = 10s

// How far the dog is from the person's straight line. There's one detour, which peaks at 40.
fn aside(k: Int) -> Int { max(40 - (k - size / 2).abs(), k % 3) }

fn main() {
  person = List.filled_by(size, k => Point { x: F64(k), y: 0.0 })
  dog = List.filled_by(size, k => Point { x: F64(k), y: F64(aside(k)) })

  confirm("bounds and spot", limit, () => {
    bounds = frechet.distance(person, dog, 0.001)
    bounds.low <= 40.0 <= bounds.high and bounds.pairing.tautest.dog.vertex == size / 2
  })

  confirm("short leash", limit, () => frechet.within(person, dog, 39.99) is none)
  confirm("endless leash", limit, () => frechet.within(person, dog, F64.infinity()) is not none)
  confirm("vertex distance", limit, () => frechet.vertex_distance(person, dog).leash() == 40.0)

  grid_person = List.filled_by(size, k => GridPoint { x: k, y: 0 })
  grid_dog = List.filled_by(size, k => GridPoint { x: k, y: aside(k) })
  confirm("squared distance", limit, () => {
    frechet.grid_distance(grid_person, grid_dog).squared_leash() == 1600
  })

  confirm("endless squared leash", limit, () => {
    frechet.grid_within(grid_person, grid_dog, i128.max_value()) is not none
  })
}
