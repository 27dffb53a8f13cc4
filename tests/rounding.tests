// The claims and the other tests allow for `frechet.rounding`, so a slip that made it larger would
// loosen them all. These work it out from README.md instead.

import frechet { Point }
import random
import ./helpers { awkward_paths, path, slanted_or_awkward_paths, threshold }
import ./model { is_true_gap, leash_works, leash_works_at_vertices }

fn side(coordinates: [F64]) -> F64 {
  sorted = coordinates.sorted()
  sorted[sorted.size - 1] - sorted[0]
}

fn promised(person: [Point], dog: [Point]) -> F64 {
  all = person + dog
  (x, y, z) = (side(all.map(p => p.x)), side(all.map(p => p.y)), side(all.map(p => p.z)))
  1e-13 * max(max(x, y), max(z, F64.smallest_normal()))
}

test "rounding is 1e-13 of the widest side, whichever axis that's on" (seed: u32) {
  var rng = random.new(seed)
  var (person, dog) = awkward_paths(edit rng, 5)
  for _ in 0..3 {
    // The two ways of working it out may differ in their last bits.
    expected = promised(person, dog)
    expect frechet.rounding(person, dog).is_near(expected, expected * 1e-15 + 5e-324)

    person = person.map(p => Point { x: p.y, y: p.z, z: p.x })
    dog = dog.map(p => Point { x: p.y, y: p.z, z: p.x })
  }
}

test "it stops shrinking at the smallest normal float" {
  dot = path([(3.0, 4.0)])
  expect frechet.rounding(dot, dot) == 1e-13 * F64.smallest_normal()
}

test "each gap is the true distance between its positions, well within the rounding" (seed: u32) {
  var rng = random.new(seed)
  (person, dog) = awkward_paths(edit rng, 7)
  for pair in frechet.distance(person, dog, frechet.rounding(person, dog)).pairing.pairs {
    expect is_true_gap(person, dog, pair, promised(person, dog) / 10.0)
  }
}

// The worst rounding is too rare for a test to meet, so a padding that's a little too thin would
// pass the tests of the verdict. This checks that half of its 64 epsilons are left over.
test "a verdict has room to spare on both sides" (seed: u32) {
  var rng = random.new(seed)
  (person, dog) = slanted_or_awkward_paths(edit rng, 5)
  rounding = promised(person, dog)
  spare = rounding * (32.0 * F64.epsilon() / 1e-13)
  ceiling = frechet.vertex_distance(person, dog).leash() + rounding

  (_, enough) = threshold(0.0, ceiling, leash => leash_works(person, dog, leash))
  expect frechet.within(person, dog, max(enough - spare, 0.0)) is not none
  expect enough < rounding or frechet.within(person, dog, enough - rounding / 2.0) is none

  (_, to_hop) = threshold(0.0, ceiling, leash => leash_works_at_vertices(person, dog, leash))
  expect frechet.vertex_within(person, dog, max(to_hop - spare, 0.0)) is not none
  expect to_hop < rounding or frechet.vertex_within(person, dog, to_hop - rounding / 2.0) is none
}
