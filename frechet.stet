// Measures how closely two paths follow each other.
//
// Picture a person on one path and a dog on the other, and neither may back up. The shortest leash
// that works is the Fréchet distance.

pub module

import ./grid/point as grid_point
import ./grid/table

// A point with integer coordinates, each within ±10^18. Leave out z for a point in the plane.
pub type GridPoint = grid_point.GridPoint
pub type Coordinate = grid_point.Coordinate

pub type GridPair = table.GridPair
pub type GridPairing = table.GridPairing

// Says which of the two paths is meant.
pub type Walker = person | dog

pub type InputError = empty_path(Walker) | bad_leash

InputError is Shown {
  fn text(self) -> Text {
    match self {
      :empty_path(walker) => "the {walker.name}'s path has no points"
      :bad_leash => "the leash has to be a number that's 0 or more"
    }
  }
}

// Vertex-only mode for integer points, where the two hop from point to point. Returns the best
// pairing, whose `squared_leash()` is the exact squared distance.
pub fn grid_distance(person: [GridPoint], dog: [GridPoint]) -> GridPairing fails InputError {
  claim never panics
  claim terminates
  claim fails == (person.is_empty() or dog.is_empty())
  claim if succeeds { result.is_best(person, dog) }

  check_not_empty(person.size, dog.size)
  table.closest_pairing(person, dog)
}

// Like `grid_distance`, but returns none if the squared distance is more than `squared_leash`.
pub fn grid_within(person: [GridPoint], dog: [GridPoint], squared_leash: i128) -> GridPairing?
    fails InputError {
  check_not_empty(person.size, dog.size)
  if squared_leash < 0 { fail :bad_leash }
  table.pair_within(person, dog, squared_leash)
}

fn check_not_empty(person_size: Size, dog_size: Size) fails InputError {
  if person_size == 0 { fail :empty_path(:person) }
  if dog_size == 0 { fail :empty_path(:dog) }
}
