// Measures how closely two paths follow each other, or finds the part of a route that a recording
// follows.
//
// Picture a person on one path and a dog on the other, and neither may back up. The shortest leash
// that works is the Fréchet distance.

pub module

import ./continuous
import ./continuous/brackets
import ./grid/fits { no_part_fits }
import ./grid/parts as grid_parts
import ./grid/point as grid_point
import ./grid/table
import ./pairing
import ./route_part { part_of }
import ./space/map
import ./space/scene { Scene }
import ./vertices
import ./widening { widened }

// Beyond this, the distance between two points might not fit in an F64.
pub const max_coordinate = 1e307

pub type Point = pairing.Point
pub type Fraction = pairing.Fraction
pub type Length = pairing.Length
pub type Position = pairing.Position
pub type Pair = pairing.Pair
pub type Pairing = pairing.Pairing
pub type Bounds = continuous.Bounds
pub type Part = route_part.Part
pub type PartBounds = route_part.PartBounds

// A point with integer coordinates, each within ±10^18. Leave out z for a point in the plane.
pub type GridPoint = grid_point.GridPoint
pub type Coordinate = grid_point.Coordinate

pub type GridPair = table.GridPair
pub type GridPairing = table.GridPairing
pub type GridPart = grid_parts.GridPart

// Says which of the two paths is meant.
pub type Walker = person | dog

pub type InputError =
  | empty_path(Walker)
  | bad_point(Walker, Size)  // This holds the point's index.
  | bad_leash
  | bad_precision(F64)  // This holds the finest precision that these paths allow.
  | bad_margin

InputError is Shown {
  fn text(self) -> Text {
    match self {
      :empty_path(walker) => "the {walker.name}'s path has no points"
      :bad_point(walker, index) =>
        "point {index} of the {walker.name}'s path needs coordinates within ±{max_coordinate}"
      :bad_leash => "the leash has to be a number that's 0 or more"
      :bad_precision(finest) => "for these paths, the precision has to be {finest} or more"
      :bad_margin => "the margin has to be a number that's 0 or more"
    }
  }
}

// Returns a pairing that respects the leash up to rounding, or none if the leash is too short.
pub fn within(person: [Point], dog: [Point], leash: F64) -> Pairing? fails InputError {
  claim terminates
  claim fails == not (is_path(person) and is_path(dog) and leash >= 0.0)
  claim if succeeds and result is some(found) {
    found.is_sound(person, dog) and found.leash() <= leash + rounding(person, dog)
  }

  claim if succeeds and result is none { map.is_blocked(Scene(person, dog), leash) }
  claim if succeeds and identical(person, dog) { result is some(found) and found.is_in_step() }

  scene = checked_scene(person, dog)
  check_leash(leash)
  respecting(try continuous.pair_within(person, dog, scene, leash), leash + scene.rounding())
}

// Returns bounds on the distance that are at most `precision` apart, and a pairing whose leash is
// between them. The precision is a length, and can't be less than `rounding(person, dog)`.
pub fn distance(person: [Point], dog: [Point], precision: F64) -> Bounds fails InputError {
  claim terminates
  claim fails == not (is_path(person) and is_path(dog) and precision >= rounding(person, dog))
  claim if succeeds { result.pairing.is_sound(person, dog) }
  claim if succeeds { result.high - result.low <= precision }
  claim if succeeds { 0.0 <= result.low <= result.pairing.leash() <= result.high }
  claim if succeeds {
    brackets.is_ruled_out(Scene(person, dog), brackets.gap_at_ends(person, dog), result.low)
  }

  claim if fails :bad_precision(finest) { identical(finest, rounding(person, dog)) }
  claim if succeeds and identical(person, dog) { result.pairing.is_in_step() }

  scene = checked_scene(person, dog)
  check_precision(scene, precision)
  as_tight_as(continuous.bounds(person, dog, scene, precision), precision)
}

// Returns the most that rounding can add to or take from a gap or a bound for these paths. It's
// 1e-13 of the widest side of the box around them both. A position's `point` may be coarser.
pub fn rounding(person: [Point], dog: [Point]) -> F64 fails InputError {
  claim terminates
  claim fails == not (is_path(person) and is_path(dog))

  checked_scene(person, dog).rounding()
}

// Vertex-only mode, where the two hop from point to point. Returns the best pairing, whose
// `leash()` is the distance, up to rounding.
pub fn vertex_distance(person: [Point], dog: [Point]) -> Pairing fails InputError {
  claim terminates
  claim fails == not (is_path(person) and is_path(dog))
  claim if succeeds { result.is_sound(person, dog) and result.is_at_vertices() }
  claim if succeeds { vertices.is_best_on_grid(Scene(person, dog), result) }
  claim if succeeds and identical(person, dog) { result.is_in_step() }

  vertices.closest_pairing(person, dog, checked_scene(person, dog))
}

// Like `vertex_distance`, but returns none if the leash is too short.
pub fn vertex_within(person: [Point], dog: [Point], leash: F64) -> Pairing? fails InputError {
  claim terminates
  claim fails == not (is_path(person) and is_path(dog) and leash >= 0.0)
  claim if succeeds and result is some(found) {
    found.is_sound(person, dog)
      and found.is_at_vertices()
      and found.leash() <= leash + rounding(person, dog)
      and vertices.is_best_on_grid(Scene(person, dog), found)
  }

  claim if succeeds and result is none { vertices.is_blocked_on_grid(Scene(person, dog), leash) }
  claim if succeeds and identical(person, dog) { result is some(found) and found.is_in_step() }

  scene = checked_scene(person, dog)
  check_leash(leash)
  respecting(try vertices.pair_within(person, dog, scene, leash), leash + scene.rounding())
}

// Vertex-only mode for integer points. Returns the best pairing, whose `squared_leash()` is the
// exact squared distance.
pub fn grid_distance(person: [GridPoint], dog: [GridPoint]) -> GridPairing fails InputError {
  claim never panics
  claim terminates
  claim fails == (person.is_empty() or dog.is_empty())
  claim if succeeds { result.is_best(person, dog) }
  claim if succeeds and person == dog { table.are_in_step(result.pairs) }

  check_not_empty(person.size, dog.size)
  table.closest_pairing(person, dog)
}

// Like `grid_distance`, but returns none if the squared distance is more than `squared_leash`.
pub fn grid_within(person: [GridPoint], dog: [GridPoint], squared_leash: i128) -> GridPairing?
    fails InputError {
  claim never panics
  claim terminates
  claim fails == (person.is_empty() or dog.is_empty() or squared_leash < 0)
  claim if succeeds {
    match result {
      some(found) => found.is_best(person, dog) and found.squared_leash() <= squared_leash
      none => table.every_pairing_needs(person, dog, squared_leash + 1)
    }
  }

  claim if succeeds and person == dog { result is some(found) and table.are_in_step(found.pairs) }

  check_not_empty(person.size, dog.size)
  if squared_leash < 0 { fail :bad_leash }
  table.pair_within(person, dog, squared_leash)
}

// Matches a whole recording (the person) to a part of a route (the dog), or returns none if no
// part fits the leash. Of the parts that fit, the end is the nearest to the recording's last point,
// and the earliest on a tie. Then the start is the nearest to its first point, and the latest on a
// tie. But a recording that equals the route gets all of it.
//
// Then a start or end that's at most `margin` along the route from its first or last point moves
// to that point, so long as the wider part fits the leash. A margin of 0 moves nothing.
pub fn part_within(recording: [Point], route: [Point], leash: F64, margin: F64 = 0.0) -> Part?
    fails InputError {
  claim terminates
  claim fails == not (is_path(recording) and is_path(route) and leash >= 0.0 and margin >= 0.0)
  claim if succeeds and result is some(found) {
    found.is_sound(recording, route) and found.pairing.leash() <= leash + rounding(recording, route)
  }

  claim if succeeds and result is none {
    map.is_blocked(Scene(recording, route).for_any_part(), leash)
  }

  claim if succeeds and identical(recording, route) {
    result is some(found) and found.is_in_step_with(route)
  }

  scene = checked_scene(recording, route).for_any_part()
  check_leash(leash)
  check_margin(margin)
  chosen = try continuous.pair_within(recording, route, scene, leash)
  found = widened(recording, route, scene, leash, margin, chosen)
  part_of(route, respecting(found, leash + scene.rounding()))
}

// A margin never changes the verdict. It only widens the part, to ends of the route that it
// reaches.
pub proof fn margin_only_widens(recording: [Point], route: [Point], leash: F64, margin: F64) {
  claim if part_within(recording, route, leash) returns plain
      and part_within(recording, route, leash, margin) returns wider {
    match (plain, wider) {
      (none, none) => true
      (some(chosen), some(found)) => widening.is_widened(
        route,
        Scene(recording, route).for_any_part(),
        margin,
        chosen.pairing,
        found.pairing,
      )
      else => false
    }
  }
}

// Like `distance`, but for the least distance between the recording and any part of the route. The
// part is chosen as in `part_within`, from those that fit its pairing's leash.
pub fn part_distance(recording: [Point], route: [Point], precision: F64) -> PartBounds
    fails InputError {
  claim terminates
  claim fails
    == not (is_path(recording) and is_path(route) and precision >= rounding(recording, route))
  claim if succeeds { result.part.is_sound(recording, route) }
  claim if succeeds { result.high - result.low <= precision }
  claim if succeeds {
    0.0 <= result.low <= result.part.pairing.leash() <= result.high
  }

  claim if succeeds {
    parts = Scene(recording, route).for_any_part()
    brackets.is_ruled_out(parts, brackets.gap_to_reach_ends(parts), result.low)
  }

  claim if fails :bad_precision(finest) { identical(finest, rounding(recording, route)) }
  claim if succeeds and identical(recording, route) { result.part.is_in_step_with(route) }

  scene = checked_scene(recording, route).for_any_part()
  check_precision(scene, precision)
  bounds = as_tight_as(continuous.bounds(recording, route, scene, precision), precision)
  PartBounds { low: bounds.low, high: bounds.high, part: part_of(route, bounds.pairing) }
}

// Vertex-only mode for a part. Its pairing's `leash()` is the least of any part, up to rounding.
// It's chosen from the parts that fit that leash, as in `part_within`.
pub fn vertex_part_distance(recording: [Point], route: [Point]) -> Part fails InputError {
  claim terminates
  claim fails == not (is_path(recording) and is_path(route))
  claim if succeeds {
    result.is_sound(recording, route) and result.pairing.is_at_vertices()
  }

  claim if succeeds and recording != route {
    vertices.is_closest_part_on_grid(Scene(recording, route), result.pairing)
  }

  claim if succeeds and identical(recording, route) { result.is_in_step_with(route) }

  vertex_part_within(recording, route, F64.infinity()) else panic("an endless leash is enough")
}

// Like `vertex_part_distance`, but returns none if no part fits the leash.
pub fn vertex_part_within(recording: [Point], route: [Point], leash: F64) -> Part?
    fails InputError {
  claim terminates
  claim fails == not (is_path(recording) and is_path(route) and leash >= 0.0)
  claim if succeeds and result is some(found) {
    found.is_sound(recording, route)
      and found.pairing.is_at_vertices()
      and found.pairing.leash() <= leash + rounding(recording, route)
      and (recording == route
        or vertices.is_closest_part_on_grid(Scene(recording, route), found.pairing))
  }

  claim if succeeds and result is none {
    vertices.has_no_part_on_grid(Scene(recording, route), leash)
  }

  claim if succeeds and identical(recording, route) {
    result is some(found) and found.is_in_step_with(route)
  }

  scene = checked_scene(recording, route)
  check_leash(leash)
  found = try vertices.pair_part_within(recording, route, scene, leash)
  part_of(route, respecting(found, leash + scene.rounding()))
}

// Like `vertex_part_distance`, for integer points. The squared distance and the choice are exact.
pub fn grid_part_distance(recording: [GridPoint], route: [GridPoint]) -> GridPart fails InputError {
  claim never panics
  claim terminates
  claim fails == (recording.is_empty() or route.is_empty())
  claim if succeeds { result.is_best(recording, route) }
  claim if succeeds and recording == route { result.is_in_step_with(route) }

  check_not_empty(recording.size, route.size)
  grid_parts.part_within(recording, route, grid_point.max_squared_gap)
    else panic("no two points are further apart")
}

// Like `grid_part_distance`, but returns none if no part fits `squared_leash`.
pub fn grid_part_within(
  recording: [GridPoint],
  route: [GridPoint],
  squared_leash: i128,
) -> GridPart? fails InputError {
  claim never panics
  claim terminates
  claim fails == (recording.is_empty() or route.is_empty() or squared_leash < 0)
  claim if succeeds {
    match result {
      some(found) =>
        found.is_best(recording, route) and found.pairing.squared_leash() <= squared_leash
      none => no_part_fits(recording, route, squared_leash)
    }
  }

  claim if succeeds and recording == route {
    result is some(found) and found.is_in_step_with(route)
  }

  check_not_empty(recording.size, route.size)
  if squared_leash < 0 { fail :bad_leash }
  grid_parts.part_within(recording, route, squared_leash)
}

// Nothing proves how large the rounding is, so each answer is measured before it's handed over.
fn respecting(take found: Pairing, longest: F64) -> Pairing {
  is_respected = found.leash() <= longest
  if not is_respected { panic("a pairing should respect an accepted leash") }
  found
}

fn as_tight_as(take bounds: Bounds, precision: F64) -> Bounds {
  is_tight = bounds.high - bounds.low <= precision
  if not is_tight {
    panic("rounding should leave the bounds within the precision")
  }

  is_in_order = 0.0 <= bounds.low <= bounds.pairing.leash() <= bounds.high
  if not is_in_order { panic("the pairing's leash should be between the bounds") }

  bounds
}

spec fn is_path(points: [Point]) -> Bool {
  points.size > 0 and every point in points { is_point(point) }
}

spec fn is_point(point: Point) -> Bool {
  point.x.abs() <= 1e307 and point.y.abs() <= 1e307 and point.z.abs() <= 1e307
}

fn checked_scene(person: [Point], dog: [Point]) -> Scene fails InputError {
  // An error blames a path or a point that really is at fault.
  claim if fails :empty_path(walker) {
    (if walker is :person { person } else { dog }).is_empty()
  }

  claim if fails :bad_point(walker, index) {
    (if walker is :person { person } else { dog }).get(index) is some(point) and not is_point(point)
  }

  check_not_empty(person.size, dog.size)
  if person.find_where(is_out_of_range) is some(index) { fail :bad_point(:person, index) }
  if dog.find_where(is_out_of_range) is some(index) { fail :bad_point(:dog, index) }
  Scene(person, dog)
}

// A NaN is out of range too.
fn is_out_of_range(point: Point) -> Bool {
  not [point.x, point.y, point.z].all(coordinate => coordinate.abs() <= max_coordinate)
}

fn check_leash(leash: F64) fails InputError {
  if leash.is_nan() or leash < 0.0 { fail :bad_leash }
}

fn check_margin(margin: F64) fails InputError {
  if margin.is_nan() or margin < 0.0 { fail :bad_margin }
}

fn check_precision(scene: Scene, precision: F64) fails InputError {
  is_possible = precision >= scene.rounding()  // A NaN isn't.
  if not is_possible { fail :bad_precision(scene.rounding()) }
}

fn check_not_empty(person_size: Size, dog_size: Size) fails InputError {
  if person_size == 0 { fail :empty_path(:person) }
  if dog_size == 0 { fail :empty_path(:dog) }
}
