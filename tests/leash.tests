import frechet { Point }
import random
import ../space/reach
import ../space/scene { Scene }
import ./helpers { lattice_path, path }
import ./model { leash_works }

fn is_accepted(person: [Point], dog: [Point], leash: F64) -> Bool {
  reach.is_long_enough(Scene(person, dog), leash)
}

test "the two may stop between points" {
  person = path([(0.0, 0.0), (8.0, 0.0)])
  dog = path([(0.0, 1.0), (3.0, 1.0), (8.0, 1.0)])
  expect is_accepted(person, dog, 1.0) and not is_accepted(person, dog, 0.999_999_999)
}

test "neither may back up" {
  line = path([(0.0, 0.0), (10.0, 0.0)])
  doubles_back = path([(0.0, 0.0), (7.0, 0.0), (3.0, 0.0), (10.0, 0.0)])
  expect is_accepted(line, doubles_back, 2.0) and not is_accepted(line, doubles_back, 1.999)
  expect is_accepted(doubles_back, line, 2.0) and not is_accepted(doubles_back, line, 1.999)
}

test "the same line with other vertices needs no leash" {
  person = path([(0.0, 0.0), (3.0, 7.0), (33.0, 77.0)])
  dog = path([(0.0, 0.0), (21.0, 49.0), (30.0, 70.0), (33.0, 77.0)])
  expect is_accepted(person, dog, 0.0)
}

test "the verdict is the exact model's, up to rounding" (seed: u32) {
  var rng = random.new(seed)
  (person, dog) = (lattice_path(edit rng, 8), lattice_path(edit rng, 8))
  rounding = frechet.rounding(person, dog)

  // These leashes are often exactly as long as they need to be.
  for quarters in [0, 1, 4, 8, 9, 16, 20, 25, 32, 36, 40, 52, 64, 100] {
    leash = F64(quarters).sqrt() / 2.0
    if is_accepted(person, dog, leash) {
      expect leash_works(person, dog, leash + rounding)
    } else {
      expect not leash_works(person, dog, leash)
    }
  }
}
