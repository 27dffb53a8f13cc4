// Why the table's answer is the best one.

part of table

// The cost of a cell, with no cap. Row and column -1 are a border that can only be left from its
// corner.
spec fn least(person: [GridPoint], dog: [GridPoint], i: Int, j: Int) -> Int {
  decreases max(i + j + 2, 0)
  claim result >= 0
  claim if person == dog and -1 <= i < person.size and i == j { result == 0 }

  if i == -1 and j == -1 { return 0 }
  if not (0 <= i < person.size and 0 <= j < dog.size) { return max_squared_gap + 1 }

  person_hopped = min(least(person, dog, i - 1, j - 1), least(person, dog, i - 1, j))
  max(min(person_hopped, least(person, dog, i, j - 1)), exact_gap(person[i], dog[j]))
}

spec fn Row.is_right(self, person: [GridPoint], dog: [GridPoint], cap: i128) -> Bool {
  -1 <= @index < person.size
    and -1 <= @first
    and @first + @costs.size <= dog.size
    and every j in -1..dog.size {
      exact_cost(@first, @costs.value, j, cap) == min(least(person, dog, @index, j), cap)
    }
}

spec fn exact_cost(first: Int, costs: [i128], column: Int, cap: i128) -> Int {
  if first <= column < first + costs.size { costs[column - first] } else { cap }
}

// The kept rows are right, start with the one before the first, and rise to below `end`.
spec fn are_kept(kept: [Row], person: [GridPoint], dog: [GridPoint], cap: i128, end: Int) -> Bool {
  (kept.size == 0 or kept[0].index == -1)
    and (every row in kept { row.index < end and row.is_right(person, dog, cap) })
    and every k in 1..kept.size { kept[k - 1].index < kept[k].index }
}

// The pairs lead back from both ends, through cells that cost no more than the last one does.
spec fn is_way_back(person: [GridPoint], dog: [GridPoint], pairs: [GridPair]) -> Bool {
  distance = least(person, dog, person.size - 1, dog.size - 1)
  pairs.size > 0
    and pairs[0].person == person.size - 1
    and pairs[0].dog == dog.size - 1
    and (every pair in pairs {
      is_measured(person, dog, pair) and least(person, dog, pair.person, pair.dog) <= distance
    })
    and every k in 1..pairs.size { is_hop(pairs[k], pairs[k - 1]) }
}

// The largest cap is above the cost of every cell.
proof fn is_reachable(person: [GridPoint], dog: [GridPoint], i: Int, j: Int) {
  require 0 <= i < person.size, 0 <= j < dog.size
  decreases i + j
  claim least(person, dog, i, j) <= max_squared_gap

  if i > 0 {
    is_reachable(person, dog, i - 1, j)
  } else if j > 0 {
    is_reachable(person, dog, i, j - 1)
  }
}

// If the person's point is the same as the one before, so is its row.
proof fn repeats_row(person: [GridPoint], dog: [GridPoint], i: Int, last: Int) {
  require 0 < i < person.size, person[i] == person[i - 1], -1 <= last < dog.size
  decreases last + 1
  claim every j in -1..last + 1 { least(person, dog, i, j) == least(person, dog, i - 1, j) }

  if last >= 0 { repeats_row(person, dog, i, last - 1) }
}

// Nothing gets past a row that has reached the cap all the way along.
proof fn blocks_the_rest(person: [GridPoint], dog: [GridPoint], i: Int, last: Int, cap: i128) {
  require 0 <= i <= last < person.size, cap <= max_squared_gap + 1
  require every j in -1..dog.size { least(person, dog, i, j) >= cap }
  decreases last - i
  claim every j in -1..dog.size { least(person, dog, last, j) >= cap }

  if i < last { blocks_the_rest(person, dog, i, last - 1, cap) }
}

// A cell's cost is no more than the widest gap of any pairing on its way there.
proof fn no_shortcut(person: [GridPoint], dog: [GridPoint], pairs: [GridPair], k: Int) {
  require is_pairing(person, dog, pairs), 0 <= k < pairs.size
  decreases k
  claim any pair in pairs {
    pair.squared_gap >= least(person, dog, pairs[k].person, pairs[k].dog)
  }

  if k > 0 { no_shortcut(person, dog, pairs, k - 1) }
}

proof fn none_is_closer(person: [GridPoint], dog: [GridPoint]) {
  claim every_pairing_needs(person, dog, least(person, dog, person.size - 1, dog.size - 1))

  prove every hops: Hops {
    if is_pairing(person, dog, hops.pairs) {
      any pair in hops.pairs {
        pair.squared_gap >= least(person, dog, person.size - 1, dog.size - 1)
      }
    }
  } by {
    no_shortcut(person, dog, hops.pairs, hops.pairs.size - 1)
  }
}
