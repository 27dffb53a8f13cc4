// The geometry of one segment and one point.

import ../pairing { Fraction, Point, Position, on_segment }
import ./scene { Vector }

// A segment whose squared length is less than this is treated as a point, since dividing by it
// could overflow. In a scene's units, that's far below the rounding.
const negligible = 1e-60

pub data Segment { start: Vector, end: Vector }

// A part of a segment, as fractions of its length.
pub data Span { low: F64, high: F64 }

const whole = Span { low: 0.0, high: 1.0 }

// A path of one point has one segment, of no length.
pub fn segment_count(path: [Vector]) -> Size { max(path.size - 1, 1) }

pub fn segment_at(path: [Vector], index: Size) -> Segment {
  Segment { start: path[index], end: path[min(index + 1, path.size - 1)] }
}

// A place on a path. Unlike a Position, it may be at the very end of its segment.
pub data Place { segment: Size, fraction: Fraction }

pub const beginning = Place { segment: 0, fraction: 0.0 }

pub fn end_of(path: [Vector]) -> Place { Place { segment: segment_count(path) - 1, fraction: 1.0 } }

pub fn point_at(path: [Vector], place: Place) -> Vector {
  segment_at(path, place.segment).at(place.fraction)
}

// Returns the same place, as it's counted on the reversed path.
pub fn mirrored(path: [Vector], place: Place) -> Place {
  Place { segment: segment_count(path) - 1 - place.segment, fraction: 1.0 - place.fraction }
}

pub fn position_of(path: [Point], place: Place) -> Position {
  on_segment(path, place.segment, place.fraction)
}

// No segment starts at a path's last point, so that's given as the end of the one before.
pub fn place_of(path: [Point], position: Position) -> Place {
  claim if position.lies_on(path) { position_of(path, result).is_same(position) }

  if position.vertex == path.size - 1 and path.size > 1 {
    return Place { segment: position.vertex - 1, fraction: 1.0 }
  }

  Place { segment: position.vertex, fraction: position.fraction }
}

// Returns the piece of a path that leads from one place to a later one.
pub fn cut(path: [Vector], from: Place, to: Place) -> List<Vector> {
  [point_at(path, from)] + path[from.segment + 1..to.segment + 1] + [point_at(path, to)]
}

pub fn Segment.squared_length(self) -> F64 { (@end - @start).length_squared() }

pub fn Segment.at(self, fraction: F64) -> Vector { @start + (@end - @start) * fraction }

// Returns the vector from a place on the segment to a point. `point - @at(fraction)` would round
// differently, since it adds the step to a coordinate before it subtracts.
pub fn Segment.offset_from(self, fraction: F64, point: Vector) -> Vector {
  point - @start - (@end - @start) * fraction
}

// Returns the fraction at which the segment comes closest to a point.
pub fn Segment.nearest(self, point: Vector) -> F64 {
  step = @end - @start
  if step.length_squared() < negligible { return 0.0 }
  ((point - @start).dot(step) / step.length_squared()).clamp(0.0, 1.0)
}

pub fn Segment.squared_distance(self, point: Vector) -> F64 {
  @offset_from(@nearest(point), point).length_squared()
}

// Returns the fraction at which the segment's line is as near to one point as to the other, or none
// if it doesn't lead from `behind` toward `ahead`.
pub fn Segment.halfway(self, behind: Vector, ahead: Vector) -> F64? {
  apart = ahead - behind
  lead = (@end - @start).dot(apart)
  if lead > 0.0 { ((behind + ahead) * 0.5 - @start).dot(apart) / lead } else { none }
}

// Returns the squared distance from a point to the nearest place on a path.
pub fn squared_distance_to(path: [Vector], point: Vector) -> F64 {
  var nearest = F64.infinity()
  for index in 0..segment_count(path) {
    nearest = min(nearest, segment_at(path, index).squared_distance(point))
  }

  nearest
}

// Returns the part of the segment that the leash reaches from a point.
pub fn Segment.span_near(self, point: Vector, squared_leash: F64) -> Span? {
  claim if result is some(span) { 0.0 <= span.low <= span.high <= 1.0 }

  // A segment whose ends are both in range is in range all the way along.
  claim if (point - @start).length_squared() <= squared_leash
      and (point - @end).length_squared() <= squared_leash {
    result == Span { low: 0.0, high: 1.0 }
  }

  from_start = point - @start
  starts_near = from_start.length_squared() <= squared_leash
  if starts_near and (point - @end).length_squared() <= squared_leash { return whole }

  step = @end - @start
  squared_length = step.length_squared()
  if squared_length < negligible {
    return if starts_near { whole } else { none }
  }

  // This goes by the foot of the perpendicular. The quadratic formula would lose half the digits
  // of a leash that's much shorter than the segment.
  foot = from_start.dot(step) / squared_length
  spare = squared_leash - (from_start - step * foot).length_squared()
  if spare < 0.0 { return none }

  half = (spare / squared_length).sqrt()
  span = Span { low: max(foot - half, 0.0), high: min(foot + half, 1.0) }
  if span.low <= span.high { span } else { none }
}

// Returns the first fraction that the leash reaches from a point, without going back past `from`.
pub fn Segment.first_near(self, point: Vector, squared_leash: F64, from: F64) -> F64? {
  span = try @span_near(point, squared_leash)
  if from <= span.high { max(from, span.low) } else { none }
}

// Returns the last fraction that the leash reaches from a point, without going on past `until`.
pub fn Segment.last_near(self, point: Vector, squared_leash: F64, until: F64) -> F64? {
  span = try @span_near(point, squared_leash)
  if span.low <= until { min(until, span.high) } else { none }
}
