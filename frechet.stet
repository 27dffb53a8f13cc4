// Measures how closely two paths follow each other.
//
// Picture a person on one path and a dog on the other, and neither may back up. The shortest leash
// that works is the Fréchet distance.

pub module

import ./grid/point as grid_point
import ./grid/table

// A point with integer coordinates, each within ±10^18. Leave out z for a point in the plane.
pub type GridPoint = grid_point.GridPoint
pub type Coordinate = grid_point.Coordinate

// Says which of the two paths is meant.
pub type Walker = person | dog

pub type InputError = empty_path(Walker)

InputError is Shown {
  fn text(self) -> Text {
    match self {
      :empty_path(walker) => "the {walker.name}'s path has no points"
    }
  }
}

// Returns the exact squared distance in vertex-only mode, where the two hop from point to point.
pub fn grid_distance(person: [GridPoint], dog: [GridPoint]) -> i128 fails InputError {
  check_not_empty(person.size, dog.size)
  table.squared_distance(person, dog)
}

fn check_not_empty(person_size: Size, dog_size: Size) fails InputError {
  if person_size == 0 { fail :empty_path(:person) }
  if dog_size == 0 { fail :empty_path(:dog) }
}
