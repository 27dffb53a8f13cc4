import frechet { GridPoint, Point }
import random
import ./helpers { expect_sound, lattice_path, path }

fn whole(n: F64) -> Int { n.to_int() else panic("it's on the lattice") }

fn on_grid(points: [Point]) -> List<GridPoint> {
  points.map(point => GridPoint { x: whole(point.x), y: whole(point.y), z: whole(point.z) })
}

// Moves a path far from the origin and scales it, without any rounding.
fn moved(points: [Point], exponent: Int) -> List<Point> {
  points.map(point => Point {
    x: point.x.ldexp(exponent),
    y: (point.y + 1e9).ldexp(exponent),
    z: point.z.ldexp(exponent),
  })
}

test "the two hop from point to point" {
  person = path([(0.0, 0.0), (4.0, 0.0)])
  dog = path([(0.0, 2.0), (1.5, 2.0), (4.0, 2.0)])
  pairing = frechet.vertex_distance(person, dog)
  expect pairing.leash() == 2.5
  expect pairing.tautest.person.point == person[0] and pairing.tautest.dog.point == dog[1]
  expect frechet.vertex_within(person, dog, each(2.5, 1e300, F64.infinity())) == pairing
  expect frechet.vertex_within(person, dog, 2.499_999_999) is none
}

test "floats agree with the exact answer, at any scale" (seed: u32) {
  var rng = random.new(seed)
  (a, b) = (lattice_path(edit rng, 12), lattice_path(edit rng, 12))
  exponent = rng.between(-1000, 980)
  (person, dog) = (moved(a, exponent), moved(b, exponent))

  exact =
    F64(Int(frechet.grid_distance(on_grid(a), on_grid(b)).squared_leash())).sqrt().ldexp(exponent)
  rounding = frechet.rounding(person, dog)
  pairing = frechet.vertex_distance(person, dog)
  expect_sound(person, dog, pairing)
  expect pairing.pairs.all(pair => pair.person.fraction == 0.0 and pair.dog.fraction == 0.0)
  expect (pairing.leash() - exact).abs() <= rounding
  expect frechet.vertex_within(person, dog, exact) == pairing
  expect exact == 0.0 or frechet.vertex_within(person, dog, exact - rounding) is none
}

test "rounding follows the size of the paths, and not where they are" {
  x = each(0.0, 5e6)
  expect frechet.rounding(path([(x, 0.0), (x + 8.0, 1.0)]), path([(x, 3.0)])) == 8e-13
}

test "bad input is refused, and the error says where" {
  dot = path([(0.0, 0.0)])
  bad = path([(0.0, 0.0), (1.0, each(F64.nan(), F64.infinity(), -1.1e307))])
  expect frechet.vertex_distance(bad, dot) fails :bad_point(:person, 1)
  expect frechet.vertex_within(dot, bad, 1.0) fails :bad_point(:dog, 1)
  expect frechet.vertex_distance(dot, []) fails :empty_path(:dog)
  expect frechet.vertex_within(dot, dot, each(-1e-300, F64.nan())) fails :bad_leash
}

expect "{frechet.InputError.bad_point(:dog, 3)}"
  == "point 3 of the dog's path needs coordinates within ±1e+307"
