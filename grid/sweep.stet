// The table of vertex-only mode, for a dog that may start at any of several points.
//
// A route can pass the same place many times, so the cells that are in reach may lie far apart. A
// row lists just those, where one in table.stet would also hold everything between them.

import ./point { GridPoint, max_squared_gap, squared_gap }

// `cost` is the least squared leash that gets the dog to the point at `column`.
pub data Cell { column: Size, cost: i128 }

// The cells that a leash reaches at one of the person's points, in order. `barrier` is the
// narrowest gap that the leash has stopped a hop to, in this row or an earlier one.
pub data Row { cells: List<Cell>, barrier: i128 }

// Returns the row for the person's last point. The dog may start anywhere from `first` to `last`.
pub fn last_row(
  person: [GridPoint],
  dog: [GridPoint],
  first: Size,
  last: Size,
  squared_leash: i128,
) -> Row {
  require person.size > 0, first <= last < dog.size

  // Before the first row, the two wait at a start. Any step from there still pairs it with the
  // person's first point.
  starts = List.filled_by(last - first + 1, k => {
    Cell { column: first + k, cost: squared_gap(person[0], dog[first + k]) }
  })

  var row = Row { cells: starts, barrier: max_squared_gap }
  for person_at in person { row = row.next(person_at, dog, squared_leash) }
  row
}

fn Row.next(self, person_at: GridPoint, dog: [GridPoint], squared_leash: i128) -> Row {
  var row = Row { cells: [], barrier: @barrier }
  var column = 0, ahead = 0  // `ahead` is the first of the cells above that isn't before `column`.
  var from_left = out_of_reach  // The cheaper of the two cells that the dog can hop from.
  while column < dog.size {
    if from_left == out_of_reach { column = @cells.get(ahead)?.column else break }

    var from_above = out_of_reach
    if @cells.get(ahead) is some(above) and above.column == column {
      from_above = above.cost
      ahead += 1
    }

    cost = max(min(from_left, from_above), squared_gap(person_at, dog[column]))
    if cost <= squared_leash {
      row.cells.push(Cell { column, cost })
      from_left = min(cost, from_above)
    } else {
      row.barrier = min(row.barrier, cost)
      from_left = from_above
    }

    column += 1
  }

  row
}

const out_of_reach: i128 = max_squared_gap + 1
