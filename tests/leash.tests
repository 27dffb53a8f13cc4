import frechet { Pairing, Point }
import random
import ./helpers { along_x, awkward_paths, expect_sound, lattice_path, path, threshold }
import ./model { leash_works }

// Also checks the pairing that comes with an accepted leash.
fn is_accepted(person: [Point], dog: [Point], leash: F64) -> Bool {
  pairing = frechet.within(person, dog, leash) else return false
  expect_sound(person, dog, pairing)
  expect pairing.leash() <= leash + frechet.rounding(person, dog)
  true
}

fn pairing_for(person: [Point], dog: [Point], leash: F64) -> Pairing {
  frechet.within(person, dog, leash) else panic("the leash was refused")
}

test "the two may stop between points" {
  person = path([(0.0, 0.0), (8.0, 0.0)])
  dog = path([(0.0, 1.0), (3.0, 1.0), (8.0, 1.0)])
  expect is_accepted(person, dog, 1.0) and not is_accepted(person, dog, 0.999_999_999)
}

test "neither may back up" {
  line = path([(0.0, 0.0), (10.0, 0.0)])
  doubles_back = path([(0.0, 0.0), (7.0, 0.0), (3.0, 0.0), (10.0, 0.0)])
  expect is_accepted(line, doubles_back, 2.0) and not is_accepted(line, doubles_back, 1.999)
  expect is_accepted(doubles_back, line, 2.0) and not is_accepted(doubles_back, line, 1.999)
}

test "the same line with other vertices needs no leash" {
  person = path([(0.0, 0.0), (3.0, 7.0), (33.0, 77.0)])
  dog = path([(0.0, 0.0), (21.0, 49.0), (30.0, 70.0), (33.0, 77.0)])
  expect is_accepted(person, dog, 0.0)
}

test "a single point is paired with the whole of the other path" {
  (post, round) = (path([(0.0, 0.0)]), path([(1.0, 0.0), (3.0, 4.0), (0.0, 2.0)]))
  expect is_accepted(post, round, 5.0) and not is_accepted(post, round, 4.999)
  expect is_accepted(round, post, 5.0) and not is_accepted(round, post, 4.999)
  expect pairing_for(post, post, 0.0).pairs.size == 1
}

test "each vertex is paired with the nearest place that the order allows" {
  pairing = pairing_for(along_x([0.0, 32.0]), along_x([0.0, 2.0, 10.0, 4.0, 28.0, 20.0, 32.0]), 4.0)
  expect pairing.pairs.map(pair => pair.person.point.x.round_to(9))
    == [0.0, 2.0, 7.0, 7.0, 24.0, 24.0, 32.0]
  expect pairing.tautest.person.point.x.is_near(24.0, 1e-9)
}

// Equal paths need no search, so one of these waits at its end to make them differ.
test "the search keeps two copies of a path together, however long the leash" (seed: u32) {
  var rng = random.new(seed)
  points = lattice_path(edit rng, 12)
  pairing = pairing_for(points, points + points.last_items(1), each(0.0, 2.0, F64.infinity()))
  expect pairing.pairs.all(pair => pair.person.point == pair.dog.point)
  expect pairing.leash() == 0.0
}

test "the leash is slack past a lesser detour" {
  person = List.filled_by(200, x => Point { x: F64(x), y: 0.0 })
  var dog = copy person
  dog[20].y = 50.0
  dog[150].y = 30.0
  pairing = pairing_for(person, dog, 60.0)
  expect pairing.tautest.dog.point == dog[20] and pairing.leash() == 50.0
  expect pairing.pairs.count(pair => pair.gap > 1.0) == 2
}

test "jitter doesn't pull the two apart on a long leash" {
  var rng = random.new(1)
  person = List.filled_by(3000, x => Point { x: F64(x) + rng.normal(), y: rng.normal() })
  dog = List.filled_by(3000, x => Point { x: F64(x) + rng.normal(), y: rng.normal() })
  expect pairing_for(person, dog, 100.0).leash() <= 1.5 * frechet.distance(person, dog, 0.01).high
}

// The inner units are a power of two, so a side just below 1 makes the longest distance in them.
test "opposite corners of a cube are within a generous leash" {
  side = (1.0).nextafter(0.0)
  corners = [Point { x: 0.0, y: 0.0 }, Point { x: side, y: side, z: side }]
  leash = each(1.74, 1e300, F64.infinity())
  expect is_accepted(corners, corners.reversed(), leash)
  expect frechet.vertex_within(corners, corners.reversed(), leash) is not none
}

test "a leash that isn't a length is refused" {
  dot = along_x([0.0])
  expect frechet.within(dot, dot, each(-1.0, F64.nan())) fails :bad_leash
}

test "the verdict is the exact model's, up to rounding" (seed: u32) {
  var rng = random.new(seed)
  (person, dog) = (lattice_path(edit rng, 8), lattice_path(edit rng, 8))
  rounding = frechet.rounding(person, dog)

  // These leashes are often exactly as long as they need to be.
  for quarters in [0, 1, 4, 8, 9, 16, 20, 25, 32, 36, 40, 52, 64, 100] {
    leash = F64(quarters).sqrt() / 2.0
    if is_accepted(person, dog, leash) {
      expect leash_works(person, dog, leash + rounding)
    } else {
      expect not leash_works(person, dog, leash)
    }
  }
}

test "the shortest float that's long enough is accepted, at any scale and place" (seed: u32) {
  var rng = random.new(seed)
  (person, dog) = awkward_paths(edit rng, 5)
  rounding = frechet.rounding(person, dog)
  bounds = frechet.distance(person, dog, rounding)
  (short, enough) = threshold(bounds.low, bounds.high, leash => leash_works(person, dog, leash))
  expect is_accepted(person, dog, enough)
  expect short < rounding or not is_accepted(person, dog, short - rounding)

  // These may get either verdict. They're where the search and the way back could disagree.
  for step in 1..20 {
    _ = is_accepted(person, dog, max(short - F64(step) * rounding / 64.0, 0.0))
  }
}
