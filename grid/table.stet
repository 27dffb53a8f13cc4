// The table behind vertex-only mode. It has a row for each of the person's points and a column for
// each of the dog's. A cell's cost is the least squared leash that gets them to those two points.
//
// Only costs below a cap are worked out, so paths that stay close fill just a narrow band.

import ./point { GridPoint, max_squared_gap, squared_gap }

// The costs of the columns that start at `first`. Every other column costs the cap or more.
type Row { first: Int, costs: List<i128> }

// The row before the first. Its one cell is a diagonal step away from the two beginnings.
fn Row.before_start() -> Row { Row { first: -1, costs: [0] } }

fn Row.end(self) -> Int { @first + @costs.size }

fn Row.cost(self, column: Int, cap: i128) -> i128 {
  if @first <= column < @end() { @costs[column - @first] } else { cap }
}

// Returns the row for the person's next point.
fn Row.next(self, person_at: GridPoint, dog: [GridPoint], cap: i128) -> Row {
  start = max(@first, 0)
  var row = Row { first: start, costs: [] }, cost = cap
  for column in start..dog.size {
    if cost == cap and column > @end() { break }
    before = min(cost, min(@cost(column - 1, cap), @cost(column, cap)))
    cost = min(max(before, squared_gap(person_at, dog[column])), cap)
    if cost == cap and row.costs.is_empty() { row.first += 1 } else { row.costs.push(cost) }
  }

  while row.costs.last() == cap { _ = row.costs.pop() }
  row
}

// Returns the cost of the last cell, if it's below the cap.
fn cost_below(person: [GridPoint], dog: [GridPoint], cap: i128) -> i128? {
  var row = Row.before_start()
  for point in person {
    row = row.next(point, dog, cap)
    if row.costs.is_empty() { return none }
  }

  cost = row.cost(dog.size - 1, cap)
  if cost < cap { cost } else { none }
}

// Starts from the leash that the ends need, and doubles it until it's long enough. So the band is
// never much wider than it has to be.
pub fn squared_distance(person: [GridPoint], dog: [GridPoint]) -> i128 {
  require person.size > 0, dog.size > 0

  at_ends = squared_gap(person[person.size - 1], dog[dog.size - 1])
  var cap = max(squared_gap(person[0], dog[0]), at_ends) + 1
  loop {
    if cost_below(person, dog, cap) is some(cost) { return cost }
    cap *= 4
  }
}
