// The table of vertex-only mode, for a dog that may start at any of several points.
//
// A route can pass the same place many times, so the cells that are in reach may lie far apart. A
// row lists just those, where one in table.stet would also hold everything between them.

part proofs/sweep

import ./fits { fits, hops_on, is_way, reaches, sets_out }
import ./point { GridPoint, max_squared_gap, squared_gap }
import ./table { GridPair, Hops }

const out_of_reach: i128 = max_squared_gap + 1

// The dog may start at any index from `first` to `last`.
pub data Table { person: [GridPoint], dog: [GridPoint], first: Size, last: Size }

// `cost` is the least squared leash that gets the dog to the point at `column`.
pub data Cell { column: Size, cost: i128 }

// The cells that a leash reaches at one of the person's points, in order. `barrier` is the
// narrowest gap that the leash has stopped a hop to, in this row or an earlier one.
pub data Row { cells: List<Cell>, barrier: i128 }

pub spec fn are_in_order(cells: [Cell]) -> Bool {
  every a in 0..cells.size {
    every b in a + 1..cells.size { cells[a].column < cells[b].column }
  }
}

// Returns the row for the person's last point.
pub fn Table.last_row(self, squared_leash: i128) -> Row {
  require @person.size > 0, @first <= @last < @dog.size
  claim are_in_order(result.cells)

  // Each cell is the end of a part that fits its cost.
  claim every cell in result.cells {
    cell.column < @dog.size
      and 0 <= cell.cost <= min(squared_leash, max_squared_gap)
      and any start in @first..@last + 1 { fits(@person, @dog, start, cell.column, cell.cost) }
  } by {
    is_reached(self, @person.size - 1, cell.column, cell.cost)
  }

  // No part that fits is left out, or needs less than its cell's cost.
  claim every start in @first..@last + 1 {
    every end in 0..@dog.size {
      every leash: i128 {
        if leash <= squared_leash and fits(@person, @dog, start, end, leash) {
          any cell in result.cells { cell.column == end and cell.cost <= leash }
        }
      }
    }
  } by {
    none_is_cheaper(self, start, end, leash)
  }

  // Before the first row, the two wait at a start. Any step from there still pairs it with the
  // person's first point.
  starts = List.filled_by(@last - @first + 1, k => {
    Cell { column: @first + k, cost: squared_gap(@person[0], @dog[@first + k]) }
  })

  var row = Row { cells: starts, barrier: max_squared_gap }
  for index in 0..@person.size {
    // `row` has the true costs of the row before `index`.
    invariant @has_row(index - 1, row.cells, squared_leash, @dog.size)
    invariant index == 0 or every cell in row.cells { cell.cost <= squared_leash }

    // A point that's repeated has the same row again, so a long stop costs no time.
    if index > 0 and @person[index] == @person[index - 1] {
      proof repeats_row(self, index, @dog.size - 1)
      continue
    }

    row = @row_at(index, row, squared_leash)
  }

  row
}

// Works out the row for one of the person's points from the row above it.
fn Table.row_at(self, index: Size, above: Row, squared_leash: i128) -> Row {
  proved require index < @person.size, @has_row(index - 1, above.cells, squared_leash, @dog.size)
  claim @has_row(index, result.cells, squared_leash, @dog.size)
  claim every cell in result.cells { cell.cost <= squared_leash }

  spec cap = min(squared_leash, max_squared_gap) + 1
  person_at = @person[index]
  var row = Row { cells: [], barrier: above.barrier }
  var column = 0, ahead = 0  // `ahead` is the first of the cells above that isn't before `column`.
  var from_left = out_of_reach  // The cheaper of the two cells that the dog can hop from.
  while column < @dog.size {
    invariant 0 <= column <= @dog.size
      and 0 <= ahead <= above.cells.size
      and from_left <= out_of_reach
    invariant every k in 0..ahead { above.cells[k].column < column }
    invariant every k in ahead..above.cells.size { above.cells[k].column >= column }
    invariant @has_row(index, row.cells, squared_leash, column)
    invariant min(from_left, cap)
      == min(min(@least(index, column - 1), @least(index - 1, column - 1)), cap)

    // Up to the next cell above, only a hop from the left can lead into this row.
    spec next_entry = above.cells.get(ahead)?.column else @dog.size
    proof if from_left == out_of_reach { no_way_in(self, index, column, next_entry, cap) }
    if from_left == out_of_reach { column = above.cells.get(ahead)?.column else break }

    var from_above = out_of_reach
    if above.cells.get(ahead) is some(cell) and cell.column == column {
      from_above = cell.cost
      ahead += 1
    }

    cost = max(min(from_left, from_above), squared_gap(person_at, @dog[column]))
    if cost <= squared_leash {
      row.cells.push(Cell { column, cost })
      from_left = min(cost, from_above)
    } else {
      row.barrier = min(row.barrier, cost)
      from_left = from_above
    }

    column += 1
  }

  row
}
