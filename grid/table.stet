// The table behind vertex-only mode. It has a row for each of the person's points and a column for
// each of the dog's. A cell's cost is the least squared leash that gets them to those two points.
//
// Only costs below a cap are worked out, so paths that stay close fill just a narrow band.

import ./point { GridPoint, max_squared_gap, squared_gap }

// The index of a point on each path, and the square of the distance between those points.
pub data GridPair { person: Size, dog: Size, squared_gap: i128 }

// From each pair to the next, one or both of the walkers hop to their next point. `tautest` is the
// first pair with the widest gap.
pub data GridPairing { pairs: List<GridPair>, tautest: GridPair }

// The square of the leash that this pairing needs.
pub fn GridPairing.squared_leash(self) -> i128 { @tautest.squared_gap }

// The costs in row `index`, from the column `first` on. Every other column costs the cap or more.
type Row { index: Int, first: Int, costs: List<i128> }

// The row before the first. Its one cell is a diagonal step away from the two beginnings.
fn Row.before_start() -> Row { Row { index: -1, first: -1, costs: [0] } }

fn Row.end(self) -> Int { @first + @costs.size }

fn Row.cost(self, column: Int, cap: i128) -> i128 {
  if @first <= column < @end() { @costs[column - @first] } else { cap }
}

// Returns the row for the person's next point.
fn Row.next(self, person_at: GridPoint, dog: [GridPoint], cap: i128) -> Row {
  start = max(@first, 0)
  var row = Row { index: @index + 1, first: start, costs: [] }, cost = cap
  for column in start..dog.size {
    if cost == cap and column > @end() { break }
    before = min(cost, min(@cost(column - 1, cap), @cost(column, cap)))
    cost = min(max(before, squared_gap(person_at, dog[column])), cap)
    if cost == cap and row.costs.is_empty() { row.first += 1 } else { row.costs.push(cost) }
  }

  while row.costs.last() == cap { _ = row.costs.pop() }
  row
}

// Returns the pairing with the shortest leash, unless the square of that is over the limit.
pub fn pair_within(person: [GridPoint], dog: [GridPoint], squared_leash: i128) -> GridPairing? {
  require person.size > 0, dog.size > 0, squared_leash >= 0

  cap = min(squared_leash, max_squared_gap) + 1

  // The whole table may not fit in memory. So only one row in each stride is kept, and the others
  // are worked out again on the way back.
  stride = person.size.isqrt()
  var row = Row.before_start(), kept = List<Row>()
  for index, point in person {
    if index % stride == 0 { kept.push(row) }
    row = row.next(point, dog, cap)
    if row.costs.is_empty() { return none }
  }

  if row.cost(dog.size - 1, cap) == cap { return none }

  pairs = trace_back(person, dog, kept, cap)
  tautest = pairs.max_by(pair => pair.squared_gap) else panic("a pairing has a first pair")
  GridPairing { pairs, tautest }
}

// Starts from the leash that the ends need, and doubles it until it's long enough. So the band is
// never much wider than it has to be.
pub fn closest_pairing(person: [GridPoint], dog: [GridPoint]) -> GridPairing {
  require person.size > 0, dog.size > 0

  at_ends = squared_gap(person[person.size - 1], dog[dog.size - 1])
  var squared_leash = max(squared_gap(person[0], dog[0]), at_ends)
  loop {
    if pair_within(person, dog, squared_leash) is some(pairing) { return pairing }
    squared_leash = 4 * squared_leash + 1
  }
}

// Follows the cheapest cells from the last one to the first, and returns them in walking order.
fn trace_back(person: [GridPoint], dog: [GridPoint], kept: [Row], cap: i128) -> List<GridPair> {
  var at = pair_at(person, dog, person.size - 1, dog.size - 1)
  var pairs: List<GridPair> = [at]
  for kept_row in reverse kept {
    first = kept_row.index + 1
    var rows: List<Row> = [kept_row]
    for point in person[first..at.person + 1] {
      rows.push(rows[rows.size - 1].next(point, dog, cap))
    }

    while at.person >= first and at.person + at.dog > 0 {
      at = step_back(person, dog, rows[at.person - first], rows[at.person - first + 1], at, cap)
      pairs.push(at)
    }
  }

  pairs.reverse()
  pairs
}

// Returns the cheapest of the three cells that lead to `at`, which is in `row`.
fn step_back(
  person: [GridPoint],
  dog: [GridPoint],
  above: Row,
  row: Row,
  at: GridPair,
  cap: i128,
) -> GridPair {
  (i, j) = (at.person, at.dog)
  if i == 0 { return pair_at(person, dog, 0, j - 1) }
  if j == 0 { return pair_at(person, dog, i - 1, 0) }

  // Ties go to the narrower gap, so that the leash stays slack where it can.
  both = (above.cost(j - 1, cap), squared_gap(person[i - 1], dog[j - 1]))
  person_only = (above.cost(j, cap), gap_with_next(person, dog, i - 1, j))
  dog_only = (row.cost(j - 1, cap), gap_with_next(person, dog, i, j - 1))
  if both <= person_only and both <= dog_only {
    pair_at(person, dog, i - 1, j - 1)
  } else if person_only <= dog_only {
    pair_at(person, dog, i - 1, j)
  } else {
    pair_at(person, dog, i, j - 1)
  }
}

// Returns the wider of the gaps at a cell and one joint hop further back. Judged by the first
// alone, one walker would run on while the other put off a detour.
fn gap_with_next(person: [GridPoint], dog: [GridPoint], i: Size, j: Size) -> i128 {
  max(squared_gap(person[i], dog[j]), squared_gap(person[max(i - 1, 0)], dog[max(j - 1, 0)]))
}

fn pair_at(person: [GridPoint], dog: [GridPoint], i: Size, j: Size) -> GridPair {
  GridPair { person: i, dog: j, squared_gap: squared_gap(person[i], dog[j]) }
}
