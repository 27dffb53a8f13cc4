// The claims say when each call fails. These check that its error blames the right thing.

import frechet { GridPoint, InputError, Point }

type FloatCall =
  | verdict
  | distance
  | rounding
  | vertex_verdict
  | vertex_distance
  | part_verdict
  | part_distance
  | vertex_part_verdict
  | vertex_part_distance

fn FloatCall.run(self, person: [Point], dog: [Point]) fails InputError {
  match self {
    :verdict => _ = frechet.within(person, dog, 1.0)
    :distance => _ = frechet.distance(person, dog, 1.0)
    :rounding => _ = frechet.rounding(person, dog)
    :vertex_verdict => _ = frechet.vertex_within(person, dog, 1.0)
    :vertex_distance => _ = frechet.vertex_distance(person, dog)
    :part_verdict => _ = frechet.part_within(person, dog, 1.0)
    :part_distance => _ = frechet.part_distance(person, dog, 1.0)
    :vertex_part_verdict => _ = frechet.vertex_part_within(person, dog, 1.0)
    :vertex_part_distance => _ = frechet.vertex_part_distance(person, dog)
  }
}

const origin = Point { x: 0.0, y: 0.0 }

test "every float call says which path is empty" {
  call = each(FloatCall.all)
  expect call.run([], [origin]) fails :empty_path(:person)
  expect call.run([origin], []) fails :empty_path(:dog)
}

test "so does every integer call" {
  dot = [GridPoint { x: 0, y: 0 }]
  expect frechet.grid_distance([], dot) fails :empty_path(:person)
  expect frechet.grid_distance(dot, []) fails :empty_path(:dog)
  expect frechet.grid_within([], dot, 1) fails :empty_path(:person)
  expect frechet.grid_within(dot, [], 1) fails :empty_path(:dog)
  expect frechet.grid_part_distance([], dot) fails :empty_path(:person)
  expect frechet.grid_part_distance(dot, []) fails :empty_path(:dog)
  expect frechet.grid_part_within([], dot, 1) fails :empty_path(:person)
  expect frechet.grid_part_within(dot, [], 1) fails :empty_path(:dog)
}

test "every float call says which point is out of range, on any axis" {
  call = each(FloatCall.all)
  bad = each(F64.nan(), -F64.infinity(), frechet.max_coordinate.nextafter(F64.infinity()))
  for point in [
    Point { ..origin, x: bad },
    Point { ..origin, y: bad },
    Point { ..origin, z: bad },
  ] {
    expect call.run([origin, point], [origin]) fails :bad_point(:person, 1)
    expect call.run([origin], [origin, origin, point]) fails :bad_point(:dog, 2)
  }
}
