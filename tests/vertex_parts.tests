import frechet { Part, Point }
import random
import ./helpers {
  along_x, awkward_paths, expect_sound_part, lattice_path, moved, on_grid, path, threshold,
}
import ./model { leash_works_at_vertices }

fn checked_part(recording: [Point], route: [Point]) -> Part {
  found = frechet.vertex_part_distance(recording, route)
  expect_sound_part(recording, route, found)
  expect found.pairing.pairs.all(pair => pair.person.fraction == 0.0 and pair.dog.fraction == 0.0)
  found
}

fn indexes(found: Part) -> (Int, Int) { (found.start.vertex, found.end.vertex) }

fn some_part_fits(recording: [Point], route: [Point], leash: F64) -> Bool {
  for end in 0..route.size {
    for start in 0..=end {
      if leash_works_at_vertices(recording, route[start..=end], leash) { return true }
    }
  }

  false
}

test "a part is given by its indexes, and by lengths along the route" {
  route = along_x([0.0, 10.0, 10.0, 20.0, 30.0, 30.0, 40.0])
  recording = path([(11.0, 2.0), (29.0, 1.0)])
  found = checked_part(recording, route)
  expect found.pairing.leash().is_near(9.055, 0.001) and indexes(found) == (2, 4)
  expect found.start_along == 10.0 and found.end_along == 30.0
  expect frechet.vertex_part_within(recording, route, 9.05) is none
  expect frechet.vertex_part_within(recording, route, each(9.06, 1000.0)) == found
  expect frechet.vertex_part_within(recording, route, each(-1.0, F64.nan())) fails :bad_leash
}

test "a length that's too large for a float is infinite" {
  far = frechet.max_coordinate
  route = along_x(List.filled_by(12, k => if k % 2 == 0 { far } else { -far }) + [0.0])
  expect checked_part(along_x([-far]), route).end_along == 2.0 * far

  found = checked_part(along_x([0.0]), route)
  expect found.start_along == F64.infinity() and found.end_along == F64.infinity()
}

test "floats get the part that integers do, at any scale" (seed: u32) {
  var rng = random.new(seed)
  (a, b) = (lattice_path(edit rng, 6), lattice_path(edit rng, 14))
  exponent = rng.between(-1000, 980)
  exact = frechet.grid_part_distance(on_grid(a), on_grid(b))
  expect indexes(checked_part(moved(a, exponent), moved(b, exponent))) == (exact.start, exact.end)
}

// Each leash and each distance here is a tie, which the move to the first point rounds apart.
test "a tie is still a tie when it's rounded" {
  first = Point { x: 9.0 + F64(each(1..40)) / 21.0, y: 0.3 }
  expect indexes(checked_part([first, Point { x: 24.0, y: 0.0 }], along_x([10.0, 17.0, 31.0])))
    == (0, 1)

  recording = [first, Point { x: 10.0, y: 0.0 }, Point { x: 50.0, y: 0.0 }, first]
  expect indexes(checked_part(recording, along_x([10.0, 43.0, 10.0, 57.0, 10.0]))) == (0, 2)
}

test "only a recording that really equals the route gets all of it" {
  route = along_x([0.0, 1.0, 1.0])
  expect indexes(checked_part(along_x([1e-200, 1.0, 1.0]), route)) == (0, 1)
}

test "awkward floats get the least distance of any part" (seed: u32) {
  var rng = random.new(seed)
  (recording, route) = awkward_paths(edit rng, 5)
  rounding = frechet.rounding(recording, route)
  found = checked_part(recording, route)
  distance = found.pairing.leash()
  (short, enough) = threshold(distance - rounding, distance + rounding, leash => {
    some_part_fits(recording, route, leash)
  })

  expect frechet.vertex_part_within(recording, route, enough) == found
  expect short < rounding or frechet.vertex_part_within(recording, route, short - rounding) is none
}
