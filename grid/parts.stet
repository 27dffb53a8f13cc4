// Vertex-only mode for a part of the dog's path.

import ./point { GridPoint, squared_gap }
import ./sweep { last_row }
import ./table { GridPair, GridPairing }

// The dog's points from index `start` to index `end`, and their pairing with all of the person's.
// Its indexes count in the dog's whole path.
pub data GridPart { start: Size, end: Size, pairing: GridPairing }

// Returns the part with the shortest leash, unless the square of that is over the limit.
pub fn part_within(person: [GridPoint], dog: [GridPoint], limit: i128) -> GridPart? {
  require person.size > 0, dog.size > 0, limit >= 0

  if person == dog { return pair_with(person, dog, 0, dog.size - 1, 0) }

  squared_leash = try least_leash(person, dog, limit)
  end = nearest(person[person.size - 1], dog, ends(person, dog, squared_leash))
  start = nearest(person[0], dog, starts(person, dog, end, squared_leash))
  pair_with(person, dog, start, end, squared_leash)
}

// Returns the least squared leash that any part fits, unless that's over the limit.
pub fn least_leash(person: [GridPoint], dog: [GridPoint], limit: i128) -> i128? {
  require person.size > 0, dog.size > 0, limit >= 0

  // As for whole paths, the leash comes up from below, so that little of the table is filled.
  var squared_leash: i128 = 0
  loop {
    decreases limit - squared_leash

    row = last_row(person, dog, 0, dog.size - 1, squared_leash)
    if row.cells.min_by(cell => cell.cost) is some(cheapest) { return cheapest.cost }
    if squared_leash == limit { return none }
    squared_leash = min(max(4 * squared_leash + 1, row.barrier), limit)
  }
}

// Returns the ends of the parts that fit the leash, earliest first.
pub fn ends(person: [GridPoint], dog: [GridPoint], squared_leash: i128) -> List<Size> {
  require person.size > 0, dog.size > 0

  last_row(person, dog, 0, dog.size - 1, squared_leash).cells.map(cell => cell.column)
}

// Returns the starts of the parts that have this end and fit the leash, latest first. They're the
// ends that are reached by walking both paths backward.
pub fn starts(person: [GridPoint], dog: [GridPoint], end: Size, squared_leash: i128) -> List<Size> {
  require person.size > 0, end < dog.size

  from = dog.size - 1 - end
  row = last_row(person.reversed(), dog.reversed(), from, from, squared_leash)
  row.cells.map(cell => dog.size - 1 - cell.column)
}

// A tie goes to the one that's listed first.
fn nearest(point: GridPoint, dog: [GridPoint], indexes: [Size]) -> Size {
  indexes.min_by(index => squared_gap(point, dog[index])) else panic("some part fits")
}

// Returns the best pairing with a part that's known to fit the leash.
pub fn pair_with(
  person: [GridPoint],
  dog: [GridPoint],
  start: Size,
  end: Size,
  squared_leash: i128,
) -> GridPart {
  require person.size > 0, start <= end < dog.size, squared_leash >= 0

  found = table.pair_within(person, dog[start..end + 1], squared_leash) else panic("the part fits")
  pairs = found.pairs.map(pair => shifted(pair, start))
  GridPart { start, end, pairing: GridPairing { pairs, tautest: shifted(found.tautest, start) } }
}

fn shifted(pair: GridPair, start: Size) -> GridPair { GridPair { ..pair, dog: start + pair.dog } }
