// Keeps a part's start and end from taking up the whole leash.
//
// If a recording ends by turning back, the nearest end that fits is at the very limit of the leash.
// It's then as taut there as at the real bottleneck. The end for a leash that's shorter by less
// than the rounding breaks the tie.

import ./scene { Scene, Vector }
import ./segment { Place, mirrored, point_at, segment_at, segment_count }

// The dog waits at `end` while the person passes `points`. Returns the first place from there on at
// which the leash reaches them all, or `end` if there's none close by.
pub fn loosened_end(scene: Scene, leash: F64, end: Place, points: [Vector]) -> Place {
  var at = end
  for point in points { at = drawn_on(scene, leash, at, point) else return end }

  is_slack = points.all(point => (point - point_at(scene.dog, at)).length() <= scene.padded(leash))
  if is_slack { at } else { end }
}

// The same for the start, which moves back.
pub fn loosened_start(scene: Scene, leash: F64, start: Place, points: [Vector]) -> Place {
  from = mirrored(scene.dog, start)
  to = loosened_end(scene.reversed(scene.dog.size), leash, from, points)
  if to == from { start } else { mirrored(scene.dog, to) }
}

// Moves the dog on until the leash reaches a point, unless it would get further from it first.
fn drawn_on(scene: Scene, leash: F64, from: Place, point: Vector) -> Place? {
  squared_leash = scene.scaled(leash) * scene.scaled(leash)
  widest = (point - point_at(scene.dog, from)).length() + scene.scaled_padding()
  for segment in from.segment..segment_count(scene.dog) {
    run = segment_at(scene.dog, segment)
    earliest = if segment == from.segment { from.fraction } else { 0.0 }
    if run.first_near(point, squared_leash, earliest) is some(fraction) {
      return Place { segment, fraction }
    }

    if (point - run.end).length() > widest { break }
  }

  none
}
