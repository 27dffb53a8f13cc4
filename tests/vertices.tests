import frechet { Point }
import random
import ./helpers {
  awkward_paths, drifting_path, expect_sound, lattice_path, moved, on_grid, path, threshold,
}
import ./model { leash_works_at_vertices }

// Checks both calls against the model that has no rounding.
fn expect_least(person: [Point], dog: [Point]) {
  rounding = frechet.rounding(person, dog)
  pairing = frechet.vertex_distance(person, dog)
  expect_sound(person, dog, pairing)

  // This also checks that the true distance is within the rounding of the pairing's leash.
  (short, enough) = threshold(pairing.leash() - rounding, pairing.leash() + rounding, leash => {
    leash_works_at_vertices(person, dog, leash)
  })

  expect frechet.vertex_within(person, dog, enough) == pairing
  expect short < rounding or frechet.vertex_within(person, dog, short - rounding) is none

  // These may get either verdict, but an accepted one still comes with the best pairing.
  for share in [0.05, 0.1, 0.2, 0.5, 0.9] {
    found = frechet.vertex_within(person, dog, max(short - share * rounding, 0.0))
    expect found is none or found == pairing
  }
}

test "the two hop from point to point" {
  person = path([(0.0, 0.0), (4.0, 0.0)])
  dog = path([(0.0, 2.0), (1.5, 2.0), (4.0, 2.0)])
  pairing = frechet.vertex_distance(person, dog)
  expect pairing.leash() == 2.5
  expect pairing.tautest.person.point == person[0] and pairing.tautest.dog.point == dog[1]
  expect frechet.vertex_within(person, dog, each(2.5, 1e300, F64.infinity())) == pairing
  expect frechet.vertex_within(person, dog, 2.499_999_999) is none
}

test "floats agree with the exact answer, at any scale" (seed: u32) {
  var rng = random.new(seed)
  (a, b) = (lattice_path(edit rng, 12), lattice_path(edit rng, 12))
  exponent = rng.between(-1000, 980)
  (person, dog) = (moved(a, exponent), moved(b, exponent))

  exact =
    F64(Int(frechet.grid_distance(on_grid(a), on_grid(b)).squared_leash())).sqrt().ldexp(exponent)
  rounding = frechet.rounding(person, dog)
  pairing = frechet.vertex_distance(person, dog)
  expect_sound(person, dog, pairing)
  expect pairing.pairs.all(pair => pair.person.fraction == 0.0 and pair.dog.fraction == 0.0)
  expect (pairing.leash() - exact).abs() <= rounding
  expect frechet.vertex_within(person, dog, exact) == pairing
  expect exact == 0.0 or frechet.vertex_within(person, dog, exact - rounding) is none
}

test "points that the inner grid has to round get the least distance" (seed: u32) {
  var rng = random.new(seed)
  (person, dog) = awkward_paths(edit rng, 7)
  expect_least(person, dog)
}

test "so do longer paths" (seed: u32) {
  var rng = random.new(seed)
  expect_least(drifting_path(edit rng, 15), drifting_path(edit rng, 15))
}

test "a near tie goes to the closer point, until it's lost in the rounding" {
  lean = each(-1.0, 1.0) * (1.0).ldexp(-each(36..54))

  // The dog's middle point is all but halfway between the person's two, on a slant.
  person = [Point { x: 0.1, y: 0.2, z: 0.3 }, Point { x: 0.7, y: 1.6, z: 0.5 }]
  dog = [person[0], Point { x: 0.4, y: 0.9 + lean, z: 0.4 }, person[1]]
  expect_least(person, dog)
  expect_least(dog, person)
  if lean.abs() > frechet.rounding(person, dog) {
    expect frechet.vertex_distance(person, dog).tautest.person.vertex
      == if lean > 0.0 { 1 } else { 0 }
  }
}

test "the largest and smallest coordinates can be mixed" {
  far = frechet.max_coordinate
  corners = [Point { x: far, y: far, z: far }, Point { x: -far, y: -far, z: -far }]
  expect_least(corners, corners.reversed())
  expect_least(path([(0.0, 0.0), (5e-324, 0.0), (far, 0.0)]), path([(1e-100, 1.0), (far, 0.0)]))
  expect_least(path([(far, 0.0), (far, 5e-324)]), path([(far, 1e-300)]))
}

test "rounding follows the size of the paths, and not where they are" {
  x = each(0.0, 5e6)
  expect frechet.rounding(path([(x, 0.0), (x + 8.0, 1.0)]), path([(x, 3.0)])) == 8e-13
}

test "bad input is refused, and the error says where" {
  dot = path([(0.0, 0.0)])
  bad = path([(0.0, 0.0), (1.0, each(F64.nan(), F64.infinity(), -1.1e307))])
  expect frechet.vertex_distance(bad, dot) fails :bad_point(:person, 1)
  expect frechet.vertex_within(dot, bad, 1.0) fails :bad_point(:dog, 1)
  expect frechet.vertex_distance(dot, []) fails :empty_path(:dog)
  expect frechet.vertex_within(dot, dot, each(-1e-300, F64.nan())) fails :bad_leash
}

expect "{frechet.InputError.bad_point(:dog, 3)}"
  == "point 3 of the dog's path needs coordinates within ±1e+307"

expect "{frechet.InputError.empty_path(:person)}" == "the person's path has no points"
expect "{frechet.InputError.bad_leash}" == "the leash has to be a number that's 0 or more"
