// Decides whether a leash works with no rounding at all, and with none of the package's code.
//
// A walk is a series of turns, in which one walker stays on a segment while the other passes some
// vertices. The model tries every such series, in integers of any size.

import big { Integer }
import frechet { Pair, Point, Position }

type Exact = List<Integer>

pub fn leash_works(person: [Point], dog: [Point], leash: F64) -> Bool {
  has_walk(person, dog, leash, is_whole: true)
}

// The same question for a dog that may start and finish anywhere on its path.
pub fn some_part_works(person: [Point], dog: [Point], leash: F64) -> Bool {
  has_walk(person, dog, leash, is_whole: false)
}

fn has_walk(person: [Point], dog: [Point], leash: F64, is_whole: Bool) -> Bool {
  unit = common_unit(person + dog, [leash])
  paths = [exact_path(person, unit), exact_path(dog, unit)]
  squared_leash = square(exactly(leash, unit))

  ends = [paths[0].size - 1, paths[1].size - 1]
  for (i, j) in [(0, 0), (ends[0], ends[1])] {
    gap = minus(paths[0][i], paths[1][j])
    if is_whole and dot(gap, gap).compare(squared_leash) > 0 { return false }
  }

  // Each turn is who stays, the segment that they're on, and the segment that the other is on.
  var turns: List<(Int, Int, Int)> = [(0, 0, 0), (1, 0, 0)], seen = Set<(Int, Int, Int)>()

  // A part's first turn has the dog on any segment, and the person yet to pass their first vertex.
  if not is_whole {
    turns = List.filled_by(ends[1], segment => (1, Int(segment), -1))
  }

  while turns.pop() is some((stayer, stays_on, from)) {
    passer = 1 - stayer
    if is_whole and stays_on == ends[stayer] - 1 and from == ends[passer] - 1 { return true }

    var passed = List<Chord>()
    last = if passer == 0 and not is_whole { ends[0] } else { ends[passer] - 1 }
    for vertex in from + 1..=last {
      chord = chord_of(paths[stayer][stays_on..stays_on + 2], paths[passer][vertex], squared_leash)
        else break
      if not passed.all(before => can_precede(before, chord)) { break }
      if vertex == ends[passer] { return true }
      passed.push(chord)
      if not seen.has((passer, vertex, stays_on)) {
        seen.add((passer, vertex, stays_on))
        turns.push((passer, vertex, stays_on))
      }
    }
  }

  false
}

// The leash reaches a segment's line from middle - sqrt(spread) to middle + sqrt(spread), where 0
// is the segment's start and its squared length is its end.
data Chord { middle: Integer, spread: Integer }

// Returns none if the chord misses the segment.
fn chord_of(segment: [Exact], point: Exact, squared_leash: Integer) -> Chord? {
  (step, to_point) = (minus(segment[1], segment[0]), minus(point, segment[0]))
  (length, excess) = (dot(step, step), dot(to_point, to_point).sub(squared_leash))
  if length.is_zero() and excess.sign() > 0 { return none }

  middle = dot(step, to_point)
  chord = Chord { middle, spread: square(middle).sub(length.mul(excess)) }
  zero = Integer.from_int(0)
  meets = chord.spread.sign() >= 0
    and can_precede(Chord { middle: zero, spread: zero }, chord)
    and can_precede(chord, Chord { middle: length, spread: zero })
  if meets { chord } else { none }
}

// Whether a starts no later than b ends. Squaring twice gets rid of the roots.
fn can_precede(a: Chord, b: Chord) -> Bool {
  lead = a.middle.sub(b.middle)
  rest = square(lead).sub(a.spread).sub(b.spread)
  lead.sign() <= 0
    or rest.sign() <= 0
    or square(rest).compare(a.spread.mul(b.spread).mul_int(4)) <= 0
}

// The same question in vertex-only mode, answered by marking every cell that can be hopped to.
pub fn leash_works_at_vertices(person: [Point], dog: [Point], leash: F64) -> Bool {
  unit = common_unit(person + dog, [leash])
  (rows, columns) = (exact_path(person, unit), exact_path(dog, unit))
  squared_leash = square(exactly(leash, unit))

  var reached = Set.of([(-1, -1)])
  for i, a in rows {
    for j, b in columns {
      if [(i - 1, j), (i, j - 1), (i - 1, j - 1)].any(cell => reached.has(cell))
          and dot(minus(a, b), minus(a, b)).compare(squared_leash) <= 0 {
        reached.add((i, j))
      }
    }
  }

  reached.has((rows.size - 1, columns.size - 1))
}

// Whether a pair's gap is within the tolerance of the true distance between its two positions.
pub fn is_true_gap(person: [Point], dog: [Point], pair: Pair, tolerance: F64) -> Bool {
  unit = common_unit(person + dog, [pair.gap, tolerance])
  fraction_unit = common_unit([], [pair.person.fraction, pair.dog.fraction, 1.0])
  between = minus(
    exact_place(exact_path(person, unit), pair.person, fraction_unit),
    exact_place(exact_path(dog, unit), pair.dog, fraction_unit),
  )

  one = exactly(1.0, fraction_unit)
  (gap, slack) = (exactly(pair.gap, unit).mul(one), exactly(tolerance, unit).mul(one))
  dot(between, between).compare(square(gap.add(slack))) <= 0
    and (pair.gap <= tolerance or dot(between, between).compare(square(gap.sub(slack))) >= 0)
}

// The result's unit is the path's times the fraction's.
fn exact_place(path: [Exact], position: Position, fraction_unit: Int) -> Exact {
  (from, to) = (path[position.vertex], path[min(position.vertex + 1, path.size - 1)])
  (one, share) = (exactly(1.0, fraction_unit), exactly(position.fraction, fraction_unit))
  List.filled_by(3, axis => from[axis].mul(one.sub(share)).add(to[axis].mul(share)))
}

// Returns a unit in which all these numbers are whole.
fn common_unit(points: [Point], lengths: [F64]) -> Int {
  numbers = points.flat_map(point => [point.x, point.y, point.z]) + lengths
  numbers.map(number => number.frexp().1).min() else panic("there's a number")
}

// A single point is repeated, so that the path has a segment.
fn exact_path(points: [Point], unit: Int) -> List<Exact> {
  path = points.map(point => [point.x, point.y, point.z].map(number => exactly(number, unit)))
  if path.size == 1 { path + path } else { path }
}

// Returns the number in units of 2^(unit - 53).
fn exactly(number: F64, unit: Int) -> Integer {
  (fraction, exponent) = number.frexp()
  (Integer.from_float(fraction.ldexp(53)) else panic("it's finite")).shl(exponent - unit)
}

fn minus(a: Exact, b: Exact) -> Exact { List.filled_by(3, axis => a[axis].sub(b[axis])) }
fn dot(a: Exact, b: Exact) -> Integer { a[0].mul(b[0]).add(a[1].mul(b[1])).add(a[2].mul(b[2])) }
fn square(n: Integer) -> Integer { n.mul(n) }

test "the model is exact to the last bit" {
  line = [Point { x: 0.0, y: 0.0 }, Point { x: 20.0, y: 0.0 }]
  doubles_back = [0.0, 14.0, 6.0, 20.0].map(x => Point { x, y: 3.0 })
  expect leash_works(line, doubles_back, 5.0) and leash_works(doubles_back, line, 5.0)
  expect not leash_works(line, doubles_back, (5.0).nextafter(0.0))
  expect not leash_works(doubles_back, line, (5.0).nextafter(0.0))
}

test "so is the model for parts" {
  line = [Point { x: -50.0, y: 0.0 }, Point { x: 7.0, y: 0.0 }, Point { x: 50.0, y: 0.0 }]
  wrong_way = [14.0, 6.0].map(x => Point { x, y: 3.0 })
  expect some_part_works(wrong_way, line, 5.0)
  expect not some_part_works(wrong_way, line, (5.0).nextafter(0.0))
}

test "the vertex-only model is too" {
  line = [Point { x: 0.0, y: 0.0 }, Point { x: 20.0, y: 0.0 }]
  beside = [0.0, 4.0, 20.0].map(x => Point { x, y: 3.0 })
  expect leash_works_at_vertices(line, beside, 5.0) and leash_works_at_vertices(beside, line, 5.0)
  expect not leash_works_at_vertices(line, beside, (5.0).nextafter(0.0))
}
