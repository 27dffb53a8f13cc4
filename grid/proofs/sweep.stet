// Why a row has just the cells that can be reached, each at its least cost.

part of sweep

// The cost of a cell, with no limit. Row -1 is where the two wait at a start.
spec fn Table.least(self, i: Int, j: Int) -> Int {
  decreases max(i + j + 2, 0)
  claim 0 <= result <= out_of_reach

  if not (-1 <= i < @person.size and 0 <= j < @dog.size and @person.size > 0) {
    return out_of_reach
  }

  if i == -1 {
    return if @first <= j <= @last { squared_gap(@person[0], @dog[j]) } else { out_of_reach }
  }

  from_left = min(@least(i - 1, j - 1), @least(i, j - 1))
  max(min(from_left, @least(i - 1, j)), squared_gap(@person[i], @dog[j]))
}

// Up to the column `end`, the cells are in order, have their true costs, and leave out none that's
// within the leash.
spec fn Table.has_row(self, i: Int, cells: [Cell], squared_leash: Int, end: Int) -> Bool {
  are_in_order(cells)
    and (every cell in cells {
      cell.column < end and cell.cost < out_of_reach and cell.cost == @least(i, cell.column)
    })
    and every j in 0..end {
      if @least(i, j) <= min(squared_leash, max_squared_gap) {
        any cell in cells { cell.column == j }
      }
    }
}

// Nothing is reached in a row where nothing leads in from the left or from above.
proof fn no_way_in(table: Table, i: Int, from: Int, to: Int, cap: Int) {
  require 0 <= i, 0 <= from <= to, cap <= out_of_reach, table.least(i, from - 1) >= cap
  require every j in from - 1..to { table.least(i - 1, j) >= cap }
  decreases to - from
  claim every j in from - 1..to { table.least(i, j) >= cap }

  if from < to { no_way_in(table, i, from, to - 1, cap) }
}

// If the person's point is the same as the one before, so is its row.
proof fn repeats_row(table: Table, i: Int, last: Int) {
  require 0 < i < table.person.size, table.person[i] == table.person[i - 1], last >= -1
  decreases last + 1
  claim every j in -1..last + 1 { table.least(i, j) == table.least(i - 1, j) }

  if last >= 0 { repeats_row(table, i, last - 1) }
}

// A cell's cost is no more than any leash that reaches it.
proof fn no_shortcut(table: Table, pairs: [GridPair], start: Int, end: Int, leash: Int, k: Int) {
  require is_way(table.person, table.dog, pairs, start, table.person.size - 1, end, leash)
  require 0 <= k < pairs.size, table.first <= start <= table.last
  decreases k
  claim table.least(pairs[k].person, pairs[k].dog) <= min(leash, max_squared_gap)

  if k > 0 { no_shortcut(table, pairs, start, end, leash, k - 1) }
}

proof fn none_is_cheaper(table: Table, start: Int, end: Int, leash: Int) {
  require table.first <= start <= table.last, fits(table.person, table.dog, start, end, leash)

  spec is_bounded = table.least(table.person.size - 1, end) <= min(leash, max_squared_gap)
  claim is_bounded

  prove every hops: Hops {
    if is_way(table.person, table.dog, hops.pairs, start, table.person.size - 1, end, leash) {
      is_bounded
    }
  } by {
    no_shortcut(table, hops.pairs, start, end, leash, hops.pairs.size - 1)
  }
}

// And a leash as long as its cost does reach it, from some start.
proof fn is_reached(table: Table, i: Size, j: Size, leash: Int) {
  require table.least(i, j) <= leash < out_of_reach
  decreases i + j
  claim any start in table.first..table.last + 1 {
    reaches(table.person, table.dog, start, i, j, leash)
  }

  spec person = table.person
  spec dog = table.dog
  spec from_i = if table.least(i, j - 1) <= leash { i } else { i - 1 }
  spec from_j = if from_i < i and table.least(i - 1, j) <= leash { j } else { j - 1 }
  if from_i == -1 {
    sets_out(person, dog, from_j, leash)

    // A diagonal step out of row -1 stands for a hop of the dog's alone.
    if from_j < j { hops_on(person, dog, from_j, 0, from_j, 0, j, leash) }
  } else {
    is_reached(table, from_i, from_j, leash)
    prove every start in table.first..table.last + 1 {
      if reaches(person, dog, start, from_i, from_j, leash) {
        reaches(person, dog, start, i, j, leash)
      }
    } by {
      hops_on(person, dog, start, from_i, from_j, i, j, leash)
    }
  }
}
