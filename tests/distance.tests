import frechet { Bounds, Point }
import random
import ./helpers {
  along_x, awkward_paths, drifting_path, expect_sound, lattice_path, path, sampled, slanted_paths,
}
import ./model { leash_works }

// Checks all that the bounds promise. The model has no rounding, so there's no tolerance.
fn checked_bounds(person: [Point], dog: [Point], precision: F64) -> Bounds {
  bounds = frechet.distance(person, dog, precision)
  expect bounds.high - bounds.low <= precision
  expect 0.0 <= bounds.low <= bounds.pairing.leash() <= bounds.high
  expect leash_works(person, dog, bounds.high)
  expect bounds.low == 0.0 or not leash_works(person, dog, bounds.low)
  expect_sound(person, dog, bounds.pairing)
  bounds
}

fn finest_bounds(person: [Point], dog: [Point]) -> Bounds {
  checked_bounds(person, dog, frechet.rounding(person, dog))
}

test "the leash is tautest at the top of a detour" {
  person = along_x([0.0, 10.0])
  dog = path([(0.0, 1.0), (4.0, 1.0), (5.0, 3.0), (6.0, 1.0), (10.0, 1.0)])
  tautest = checked_bounds(person, dog, 1e-6).pairing.tautest
  expect tautest.gap == 3.0 and tautest.dog.vertex == 2
  expect tautest.person.vertex == 0 and tautest.person.fraction == 0.5
}

test "a loop walked the other way round is far away" {
  square = path([(0.0, 0.0), (4.0, 0.0), (4.0, 4.0), (0.0, 4.0), (0.0, 0.0)])
  expect finest_bounds(square, square).pairing.leash() == 0.0
  expect finest_bounds(square, square.reversed()).pairing.leash() == 4.0
}

test "lattice paths get true bounds at any precision" (seed: u32) {
  var rng = random.new(seed)
  (person, dog) = (lattice_path(edit rng, 7), lattice_path(edit rng, 7))
  _ = finest_bounds(person, dog)
  for precision in [0.3, 100.0, F64.infinity()] { _ = checked_bounds(person, dog, precision) }
}

test "longer paths get true bounds" (seed: u32) {
  var rng = random.new(seed)
  _ = finest_bounds(drifting_path(edit rng, 20), drifting_path(edit rng, 40))
}

test "awkward floats get true bounds, at any scale and place" (seed: u32) {
  var rng = random.new(seed)
  (person, dog) = awkward_paths(edit rng, 7)
  _ = finest_bounds(person, dog)
}

test "paths that slant through space get true bounds" (seed: u32) {
  var rng = random.new(seed)
  (person, dog) = slanted_paths(edit rng, 7)
  _ = finest_bounds(person, dog)
}

test "the largest and smallest coordinates can be mixed" {
  far = frechet.max_coordinate
  corners = [Point { x: far, y: far, z: far }, Point { x: -far, y: -far, z: -far }]
  _ = finest_bounds(corners, corners.reversed())
  _ = finest_bounds([corners[0]], corners[..] + corners)
  _ = finest_bounds(along_x([0.0, 5e-324, far, 1e-200]), along_x([1e-100, 1.0, -far, far, 0.0]))
  _ = finest_bounds(path([(far, 0.0), (far, 5e-324)]), path([(far, 1e-300)]))
}

// The ends need no leash, so this takes the most doublings and halvings that any paths can.
test "the finest precision is reached across a whole cube" {
  far = each(1e-310, 1.0, frechet.max_coordinate)
  (corner, opposite) = (Point { x: far, y: far, z: far }, Point { x: -far, y: -far, z: -far })
  _ = finest_bounds([corner], [corner, opposite, corner])
}

// The first lengths are near the rounding. The squares of the last ones vanish, or nearly do.
test "a very short segment still counts, and doesn't overflow" {
  short = (1.0).ldexp(-each(40, 42, 43, 44, 46, 50, 98, 102, 510, 520, 530, 536, 540, 1074))
  for other in [
    along_x([-1.0]),
    along_x([1.0]),
    path([(0.0, 1.0), (1.0, 1.0), (-1.0, 0.0), (0.0, 1.0)]),
  ] {
    for tiny in [
      along_x([0.0, short]),
      along_x([0.0, short, -short, 0.0]),
      path([(0.0, 0.0), (0.0, short), (0.0, 0.5)]),
    ] {
      _ = finest_bounds(tiny, other)
      _ = finest_bounds(other, tiny)
    }
  }
}

// Vertex-only mode is proved against the definition, and knows nothing of cells or turns.
test "hopping along finely cut paths comes close to the distance" (seed: u32) {
  var rng = random.new(seed)
  (person, dog) = (lattice_path(edit rng, 5), lattice_path(edit rng, 5))
  bounds = frechet.distance(person, dog, 1e-9)
  (fine_person, fine_dog) = (sampled(person, 32), sampled(dog, 32))
  longest_piece = (53.0).sqrt() / 32.0
  expect bounds.low
    <= frechet.vertex_distance(fine_person, fine_dog).leash()
    <= bounds.high + longest_piece / 2.0

  // More vertices on the same lines change nothing, and nor does trading places.
  again = frechet.distance(fine_dog, fine_person, 1e-9)
  expect again.low <= bounds.high and bounds.low <= again.high
  expect_sound(fine_dog, fine_person, again.pairing)
}

test "a precision that floats can't give is refused" {
  line = along_x([0.0, 1.0])
  expect frechet.distance(line, line, each(9e-14, 0.0, -1.0, F64.nan())) fails :bad_precision(_)
  _ = frechet.distance(line, line, 0.0) catch e {
    expect "{e}" == "for these paths, the precision has to be 1e-13 or more"
  }
}

test "the finest precision is accepted, and the float just below it isn't" (seed: u32) {
  var rng = random.new(seed)
  (person, dog) = (drifting_path(edit rng, 6), drifting_path(edit rng, 6))
  finest = frechet.rounding(person, dog)
  expect frechet.distance(person, dog, finest) succeeds
  expect frechet.distance(person, dog, finest.nextafter(0.0)) fails :bad_precision(finest)
}
