// Moves both paths to the origin and scales them to fit a unit cube. Then squares neither overflow
// nor vanish, and rounding depends on the size of the paths and not on where they are.

import vectors { Vec3, vec3 }
import ../pairing { Point, offset }
import ./boxes { Boxes }
import ./padding { padding_share, rounding_share }

pub type Vector = Vec3<F64>

// No two points in a scene are this far apart.
const longest_leash = 2.0

// Says how much of its path the dog has to walk. The person always walks all of theirs.
pub type Scope = whole_path | any_part

pub type Scene {
  pub readonly scope: Scope = :whole_path,
  pub readonly person: List<Vector>,
  pub readonly dog: List<Vector>,
  pub readonly dog_boxes: Boxes,
  extent: F64,    // The widest side of the box around both paths, in the scene's units.
  exponent: Int,  // One of the scene's units is 2^exponent of the caller's.
}

pub fn Scene.new(person: [Point], dog: [Point]) -> Scene {
  claim result.has_sizes(person.size, dog.size) and result.scope is :whole_path
  claim if identical(person, dog) { identical(result.person, result.dog) }

  origin = person[0]
  var low = vec3(0.0, 0.0, 0.0), high = low
  for path in [person, dog] {
    for point in path {
      low = low.min(offset(origin, point))
      high = high.max(offset(origin, point))
    }
  }

  // Below the smallest normal float, rounding stops shrinking with the numbers.
  sides = high - low
  (extent, exponent) = max(max(sides.x, sides.y), max(sides.z, F64.smallest_normal())).frexp()

  scaled_dog = scaled(dog, origin, exponent)
  dog_boxes = Boxes(scaled_dog)
  Scene { person: scaled(person, origin, exponent), dog: scaled_dog, dog_boxes, extent, exponent }
}

pub fn Scene.for_any_part(take self) -> Scene { Scene { ..self, scope: :any_part } }

// Returns the scene in which both walk backward, and the dog has only its first few points.
pub fn Scene.reversed(self, dog_size: Size) -> Scene {
  dog = @dog.first_items(dog_size).reversed()
  dog_boxes = Boxes(dog)
  Scene { ..self, person: @person.reversed(), dog, dog_boxes }
}

pub fn Scene.with_person(self, take person: List<Vector>) -> Scene { Scene { ..self, person } }

// Returns a scene for all of two other paths, with the same units and rounding.
pub fn Scene.with_whole_paths(self, take person: List<Vector>, take dog: List<Vector>) -> Scene {
  dog_boxes = Boxes(dog)
  Scene { person, dog, dog_boxes, extent: @extent, exponent: @exponent }
}

pub spec fn Scene.has_sizes(self, person_size: Int, dog_size: Int) -> Bool {
  @person.size == person_size and @dog.size == dog_size
}

fn scaled(path: [Point], origin: Point, exponent: Int) -> List<Vector> {
  path.map(point => offset(origin, point).map(side => side.ldexp(-exponent)))
}

// Converts a caller's leash to the one to search with, in the scene's units.
pub fn Scene.padded(self, leash: F64) -> F64 {
  min(@scaled(leash) + @scaled_padding(), longest_leash)
}

pub fn Scene.squared_padded(self, leash: F64) -> F64 { @padded(leash) * @padded(leash) }

// Returns the index of the first of the distances that's the least, up to rounding. They're in the
// scene's units.
pub fn Scene.first_nearest(self, distances: [F64]) -> Size {
  least = distances.min() else panic("some part fits")
  distances.find_where(distance => distance <= least + @scaled_padding())
    else panic("the least is one of them")
}

pub fn Scene.scaled(self, length: F64) -> F64 { length.ldexp(-@exponent) }
pub fn Scene.unscaled(self, length: F64) -> F64 { length.ldexp(@exponent) }

// padding.stet says what the padding is for, and how much of the rounding it takes up.
pub fn Scene.scaled_padding(self) -> F64 { padding_share * @extent }

// These two are in the caller's units.
pub fn Scene.padding(self) -> F64 { @unscaled(@scaled_padding()) }
pub fn Scene.rounding(self) -> F64 { @unscaled(rounding_share * @extent) }
