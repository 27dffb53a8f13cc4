// Vertex-only mode for float points. They're put on an integer grid that's much finer than a
// float's own rounding, and paired by the exact search.

import ./grid/fits { no_part_fits }
import ./grid/parts
import ./grid/point { GridPoint, exact_gap }
import ./grid/table { GridPairing }
import ./pairing { Pairing, Point, at_vertex, pair_of, pairing_of }
import ./space/scene { Scene, Vector }

// A scene's coordinates are within ±1, and 2^59 is the largest power of two that's a Coordinate.
const grid_bits = 59

pub fn closest_pairing(person: [Point], dog: [Point], scene: Scene) -> Pairing {
  proved require scene.has_sizes(person.size, dog.size)
  claim result.is_sound(person, dog) and result.is_at_vertices()
  claim is_best_on_grid(scene, result)
  claim if identical(scene.person, scene.dog) { result.is_in_step() }

  measure(person, dog, table.closest_pairing(snap(scene.person), snap(scene.dog)))
}

pub fn pair_within(person: [Point], dog: [Point], scene: Scene, leash: F64) -> Pairing? {
  proved require scene.has_sizes(person.size, dog.size)
  claim if result is some(found) { found.is_sound(person, dog) and found.is_at_vertices() }
  claim if result is some(found) {
    is_best_on_grid(scene, found)
  } else {
    is_blocked_on_grid(scene, leash)
  }

  claim if identical(scene.person, scene.dog) { result is some(found) and found.is_in_step() }

  hops = try table.pair_within(snap(scene.person), snap(scene.dog), squared_steps(scene, leash))
  measure(person, dog, hops)
}

// Returns the best pairing with the closest part of the dog's path, unless no part fits the leash.
pub fn pair_part_within(person: [Point], dog: [Point], scene: Scene, leash: F64) -> Pairing? {
  proved require scene.has_sizes(person.size, dog.size)
  claim if result is some(found) {
    found.is_sound_for_part(person, dog) and found.is_at_vertices()
  }

  claim if result is some(found) {
    person == dog or is_closest_part_on_grid(scene, found)
  } else {
    has_no_part_on_grid(scene, leash)
  }

  claim if person == dog and identical(scene.person, scene.dog) {
    result is some(found) and found.is_sound(person, dog) and found.is_in_step()
  }

  if person == dog { return closest_pairing(person, dog, scene) }

  (rows, columns) = (snap(scene.person), snap(scene.dog))
  least = try parts.least_leash(rows, columns, squared_steps(scene, leash))
  fitting = with_padding(scene, least)
  end = nearest(scene, scene.person[person.size - 1], parts.ends(rows, columns, fitting))
  start = nearest(scene, scene.person[0], parts.starts(rows, columns, end, fitting))
  measure(person, dog, parts.pair_with(rows, columns, start, end, fitting).pairing)
}

// Rounding can part two leashes that are really equal, so the shortest is padded to take in both.
fn with_padding(scene: Scene, squared_leash: i128) -> i128 {
  steps = i128(F64(squared_leash).sqrt().to_int() else panic("a scene's lengths are at most 2"))
  padding = i128(to_steps(scene.scaled_padding()))
  squared_leash + padding * (2 * steps + padding)
}

fn nearest(scene: Scene, point: Vector, indexes: [Size]) -> Size {
  claim indexes.has(result)

  indexes[scene.first_nearest(indexes.map(index => (point - scene.dog[index]).length()))]
}

// With the points on the grid, every pairing needs as long a leash as any of these pairs does.
pub spec fn is_best_on_grid(scene: Scene, pairing: Pairing) -> Bool {
  (person, dog) = (snap(scene.person), snap(scene.dog))
  every pair in pairing.pairs {
    person.get(pair.person.vertex) is some(a)
      and dog.get(pair.dog.vertex) is some(b)
      and table.every_pairing_needs(person, dog, exact_gap(a, b))
  }
}

// With the points on the grid, every pairing needs more than the leash and its padding.
pub spec fn is_blocked_on_grid(scene: Scene, leash: F64) -> Bool {
  table.every_pairing_needs(snap(scene.person), snap(scene.dog), squared_steps(scene, leash) + 1)
}

// With the points on the grid, these pairs need no more than every part does, and the padding.
pub spec fn is_closest_part_on_grid(scene: Scene, pairing: Pairing) -> Bool {
  (person, dog) = (snap(scene.person), snap(scene.dog))
  any least: i128 {
    least >= 0 and no_part_fits(person, dog, least - 1) and every pair in pairing.pairs {
      person.get(pair.person.vertex) is some(a)
        and dog.get(pair.dog.vertex) is some(b)
        and exact_gap(a, b) <= with_padding(scene, least)
    }
  }
}

// With the points on the grid, no part fits the leash and its padding.
pub spec fn has_no_part_on_grid(scene: Scene, leash: F64) -> Bool {
  no_part_fits(snap(scene.person), snap(scene.dog), squared_steps(scene, leash))
}

fn squared_steps(scene: Scene, leash: F64) -> i128 {
  steps = i128(to_steps(scene.padded(leash)))
  steps * steps
}

fn snap(path: [Vector]) -> List<GridPoint> {
  path.map(point => GridPoint { x: to_steps(point.x), y: to_steps(point.y), z: to_steps(point.z) })
}

fn to_steps(length: F64) -> Int {
  length.ldexp(grid_bits).round().to_int() else panic("a scene's lengths are at most 2")
}

fn measure(person: [Point], dog: [Point], hops: GridPairing) -> Pairing {
  pairing_of(hops.pairs.map(hop => {
    pair_of(person, dog, at_vertex(person, hop.person), at_vertex(dog, hop.dog))
  }))
}
