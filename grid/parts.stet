// Vertex-only mode for a part of the dog's path.

import ./fits {
  fits, fits_backward, fits_itself, fits_when_cut, is_way, no_part_fits, runs_forward,
  some_part_fits,
}
import ./point { GridPoint, exact_gap, max_squared_gap, squared_gap }
import ./sweep { Table }
import ./table { GridPair, GridPairing }

// The dog's points from index `start` to index `end`, and their pairing with all of the person's.
// Its indexes count in the dog's whole path.
pub data GridPart { start: Size, end: Size, pairing: GridPairing }

// The pairing leads by single hops from the beginnings of the person's path and this part to their
// ends, its gaps are the true ones, and `tautest` is the first of the widest.
pub spec fn GridPart.is_sound(self, person: [GridPoint], dog: [GridPoint]) -> Bool {
  widest = @pairing.tautest.squared_gap
  is_way(person, dog, @pairing.pairs, @start, person.size - 1, @end, widest)
    and @pairing.pairs.first_where(pair => pair.squared_gap == widest) == @pairing.tautest
    and @pairing.squared_leash() == widest
}

// No part fits a shorter leash. Unless the paths are equal, none that fits this one comes first.
pub spec fn GridPart.is_best(self, person: [GridPoint], dog: [GridPoint]) -> Bool {
  squared_leash = @pairing.tautest.squared_gap
  @is_sound(person, dog)
    and no_part_fits(person, dog, squared_leash - 1)
    and (person == dog or @is_first_choice(person, dog, squared_leash))
}

// Of the parts that fit, this has the end that's nearest to the person's last point, and the
// earliest on a tie. Of those with its end, it has the start that's nearest to their first point,
// and the latest on a tie.
pub spec fn GridPart.is_first_choice(
  self,
  person: [GridPoint],
  dog: [GridPoint],
  squared_leash: Int,
) -> Bool {
  if not (person.size > 0 and @start <= @end < dog.size) { return false }

  (first, last) = (person[0], person[person.size - 1])
  (every end in 0..dog.size {
    every start in 0..end + 1 {
      if fits(person, dog, start, end, squared_leash) {
        exact_gap(last, dog[@end]) < exact_gap(last, dog[end])
          or (exact_gap(last, dog[@end]) == exact_gap(last, dog[end]) and @end <= end)
      }
    }
  })
    and every start in 0..@end + 1 {
      if fits(person, dog, start, @end, squared_leash) {
        exact_gap(first, dog[@start]) < exact_gap(first, dog[start])
          or (exact_gap(first, dog[@start]) == exact_gap(first, dog[start]) and @start >= start)
      }
    }
}

// It's the whole path, and the two are always at the same index.
pub spec fn GridPart.is_in_step_with(self, dog: [GridPoint]) -> Bool {
  @start == 0 and @end == dog.size - 1 and table.are_in_step(@pairing.pairs)
}

// Returns the part with the shortest leash, unless the square of that is over the limit.
pub fn part_within(person: [GridPoint], dog: [GridPoint], limit: i128) -> GridPart? {
  require person.size > 0, dog.size > 0, limit >= 0
  claim match result {
    some(found) => found.is_best(person, dog) and found.pairing.squared_leash() <= limit
    none => no_part_fits(person, dog, limit) and limit < max_squared_gap
  }

  claim if person == dog { result is some(found) and found.is_in_step_with(dog) }

  if person == dog {
    proof fits_itself(dog, dog.size - 1)
    return pair_with(person, dog, 0, dog.size - 1, 0)
  }

  squared_leash = try least_leash(person, dog, limit)
  end = nearest(person[person.size - 1], dog, ends(person, dog, squared_leash))
  start = nearest(person[0], dog, starts(person, dog, end, squared_leash))
  pair_with(person, dog, start, end, squared_leash)
}

// Returns the least squared leash that any part fits, unless that's over the limit.
pub fn least_leash(person: [GridPoint], dog: [GridPoint], limit: i128) -> i128? {
  require person.size > 0, dog.size > 0, limit >= 0
  claim match result {
    some(least) => 0 <= least <= min(limit, max_squared_gap)
      and not no_part_fits(person, dog, least)
      and no_part_fits(person, dog, least - 1)
    none => no_part_fits(person, dog, limit) and limit < max_squared_gap
  }

  proof some_part_fits(person, dog, person.size - 1)

  // As for whole paths, the leash comes up from below, so that little of the table is filled.
  var squared_leash: i128 = 0
  loop {
    invariant 0 <= squared_leash <= limit
    decreases limit - squared_leash

    row = Table { person, dog, first: 0, last: dog.size - 1 }.last_row(squared_leash)
    if row.cells.min_by(cell => cell.cost) is some(cheapest) { return cheapest.cost }
    if squared_leash == limit { return none }
    squared_leash = min(max(4 * squared_leash + 1, row.barrier), limit)
  }
}

// Returns the ends of the parts that fit the leash, earliest first.
pub fn ends(person: [GridPoint], dog: [GridPoint], squared_leash: i128) -> List<Size> {
  require person.size > 0, dog.size > 0
  claim every a in 0..result.size {
    every b in a + 1..result.size { result[a] < result[b] }
  }

  claim every end in result {
    end < dog.size and any start in 0..end + 1 { fits(person, dog, start, end, squared_leash) }
  }

  claim every end in 0..dog.size {
    every start in 0..end + 1 {
      if fits(person, dog, start, end, squared_leash) { result.has(end) }
    }
  }

  row = Table { person, dog, first: 0, last: dog.size - 1 }.last_row(squared_leash)
  prove every cell in row.cells {
    every start in 0..dog.size {
      if fits(person, dog, start, cell.column, cell.cost) {
        start <= cell.column and fits(person, dog, start, cell.column, squared_leash)
      }
    }
  } by {
    runs_forward(person, dog, start, cell.column, cell.cost)
  }

  row.cells.map(cell => cell.column)
}

// Returns the starts of the parts that have this end and fit the leash, latest first. They're the
// ends that are reached by walking both paths backward.
pub fn starts(person: [GridPoint], dog: [GridPoint], end: Size, squared_leash: i128) -> List<Size> {
  require person.size > 0, end < dog.size
  claim every a in 0..result.size {
    every b in a + 1..result.size { result[a] > result[b] }
  }

  claim every start in result {
    start <= end and fits(person, dog, start, end, squared_leash)
  }

  claim every start in 0..end + 1 {
    if fits(person, dog, start, end, squared_leash) { result.has(start) }
  }

  (back_person, back_dog, from) = (person.reversed(), dog.reversed(), dog.size - 1 - end)
  row = Table { person: back_person, dog: back_dog, first: from, last: from }.last_row(
    squared_leash
  )

  prove every cell in row.cells {
    cell.column >= from and fits(person, dog, dog.size - 1 - cell.column, end, squared_leash)
  } by {
    runs_forward(back_person, back_dog, from, cell.column, cell.cost)
    fits_backward(back_person, back_dog, person, dog, from, cell.column, squared_leash)
  }

  prove every start in 0..end + 1 {
    if fits(person, dog, start, end, squared_leash) {
      any cell in row.cells { cell.column == dog.size - 1 - start }
    }
  } by {
    fits_backward(person, dog, back_person, back_dog, start, end, squared_leash)
  }

  row.cells.map(cell => dog.size - 1 - cell.column)
}

// A tie goes to the one that's listed first.
fn nearest(point: GridPoint, dog: [GridPoint], indexes: [Size]) -> Size {
  require indexes.size > 0, every index in indexes { index < dog.size }
  claim any k in 0..indexes.size {
    indexes[k] == result and every before in 0..k {
      exact_gap(point, dog[result]) < exact_gap(point, dog[indexes[before]])
    }
  }

  claim every index in indexes {
    exact_gap(point, dog[result]) <= exact_gap(point, dog[index])
  }

  indexes.min_by(index => squared_gap(point, dog[index])) else panic("some part fits")
}

// Returns the best pairing with a part that's known to fit the leash.
pub fn pair_with(
  person: [GridPoint],
  dog: [GridPoint],
  start: Size,
  end: Size,
  squared_leash: i128,
) -> GridPart {
  require person.size > 0, start <= end < dog.size, squared_leash >= 0
  proved require fits(person, dog, start, end, squared_leash)
  claim result.start == start and result.end == end and result.is_sound(person, dog)
  claim 0 <= result.pairing.squared_leash() <= squared_leash
  claim if person == dog and start == 0 and end == dog.size - 1 {
    table.are_in_step(result.pairing.pairs)
  }

  proof fits_when_cut(person, dog, start, end, squared_leash)
  found = table.pair_within(person, dog[start..end + 1], squared_leash) else panic("the part fits")
  pairs = found.pairs.map(pair => shifted(pair, start))
  GridPart { start, end, pairing: GridPairing { pairs, tautest: shifted(found.tautest, start) } }
}

fn shifted(pair: GridPair, start: Size) -> GridPair { GridPair { ..pair, dog: start + pair.dog } }
