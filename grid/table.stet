// The table behind vertex-only mode. It has a row for each of the person's points and a column for
// each of the dog's. A cell's cost is the least squared leash that gets them to those two points.
//
// Only costs below a cap are worked out, so paths that stay close fill just a narrow band.

part proofs/table

import ./point { GridPoint, exact_gap, max_squared_gap, squared_gap }

// The index of a point on each path, and the square of the distance between those points.
pub data GridPair { person: Size, dog: Size, squared_gap: i128 }

// From each pair to the next, one or both of the walkers hop to their next point. `tautest` is the
// first pair with the widest gap.
pub data GridPairing { pairs: List<GridPair>, tautest: GridPair }

// The square of the leash that this pairing needs.
pub fn GridPairing.squared_leash(self) -> i128 { @tautest.squared_gap }

// The pairs lead from both beginnings to both ends by single hops, and their gaps are the true
// ones.
pub spec fn is_pairing(person: [GridPoint], dog: [GridPoint], pairs: [GridPair]) -> Bool {
  pairs.size > 0
    and pairs[0].person == 0
    and pairs[0].dog == 0
    and pairs[pairs.size - 1].person == person.size - 1
    and pairs[pairs.size - 1].dog == dog.size - 1
    and (every pair in pairs { is_measured(person, dog, pair) })
    and every k in 1..pairs.size { is_hop(pairs[k - 1], pairs[k]) }
}

pub spec fn is_measured(person: [GridPoint], dog: [GridPoint], pair: GridPair) -> Bool {
  pair.person < person.size
    and pair.dog < dog.size
    and pair.squared_gap == exact_gap(person[pair.person], dog[pair.dog])
}

pub spec fn is_hop(from: GridPair, to: GridPair) -> Bool {
  0 <= to.person - from.person <= 1
    and 0 <= to.dog - from.dog <= 1
    and to.person + to.dog > from.person + from.dog
}

// A list of pairs for claims, which unlike one in memory may have any length.
pub spec data Hops { pairs: List<GridPair> }

// However the two hop along, they're at least this far apart at some point.
pub spec fn every_pairing_needs(person: [GridPoint], dog: [GridPoint], squared_leash: Int) -> Bool {
  every hops: Hops {
    if is_pairing(person, dog, hops.pairs) {
      any pair in hops.pairs { pair.squared_gap >= squared_leash }
    }
  }
}

// It's a pairing, `tautest` is the first of its widest pairs, and no other pairing does better.
pub spec fn GridPairing.is_best(self, person: [GridPoint], dog: [GridPoint]) -> Bool {
  is_pairing(person, dog, @pairs)
    and @pairs.first_where(pair => pair.squared_gap == @squared_leash()) == @tautest
    and @tautest.squared_gap == @squared_leash()
    and (every pair in @pairs { pair.squared_gap <= @squared_leash() })
    and every_pairing_needs(person, dog, @squared_leash())
}

// The two are always at the same index.
pub spec fn are_in_step(pairs: [GridPair]) -> Bool {
  every pair in pairs { pair.person == pair.dog }
}

type Cap = i128 where 1 <= it <= max_squared_gap + 1

// The costs in row `index`, from the column `first` on. Every other column costs the cap or more.
// `barrier` is the narrowest gap that the cap has stopped a hop to, in this row or an earlier one.
type Row { index: Int, first: Int, costs: Frozen<List<i128>>, barrier: i128 }

// The row before the first. Its one cell is a diagonal step away from the two beginnings.
fn Row.before_start() -> Row {
  Row { index: -1, first: -1, costs: Frozen.of([0]), barrier: max_squared_gap }
}

fn Row.end(self) -> Int { @first + @costs.size }

fn Row.cost(self, column: Int, cap: Cap) -> i128 {
  if @first <= column < @end() { @costs[column - @first] } else { cap }
}

// Returns the row for the person's next point.
fn Row.next(self, person: [GridPoint], dog: [GridPoint], cap: Cap) -> Row {
  proved require @is_right(person, dog, cap), @index + 1 < person.size
  claim result.index == @index + 1 and result.is_right(person, dog, cap)

  person_at = person[@index + 1]

  // A point that's repeated has the same row again, so a long stop costs no time or memory.
  if @index >= 0 and person_at == person[@index] {
    // This is shown a column at a time.
    proof repeats_row(person, dog, @index + 1, dog.size - 1)
    return Row { ..self, index: @index + 1 }
  }

  start = max(@first, 0)
  var first = start, costs = List<i128>(), barrier = @barrier, cost = cap
  for column in start..dog.size {
    invariant first >= 0 and first + costs.size == column
    invariant cost == min(least(person, dog, @index + 1, column - 1), cap)
    invariant every j in -1..column {
      exact_cost(first, costs, j, cap) == min(least(person, dog, @index + 1, j), cap)
    }

    if cost == cap and column > @end() { break }

    before = min(cost, min(@cost(column - 1, cap), @cost(column, cap)))
    cost = max(before, squared_gap(person_at, dog[column]))
    if cost < cap {
      costs.push(cost)
      continue
    }

    if before < cap { barrier = min(barrier, cost) }
    cost = cap
    if costs.is_empty() { first += 1 } else { costs.push(cost) }
  }

  while costs.last() == cap { _ = costs.pop() }

  Row { index: @index + 1, first, costs: Frozen.of(costs), barrier }
}

pub fn closest_pairing(person: [GridPoint], dog: [GridPoint]) -> GridPairing {
  require person.size > 0, dog.size > 0
  claim result.is_best(person, dog)
  claim if person == dog { are_in_step(result.pairs) }

  pair_within(person, dog, max_squared_gap) else panic("no two points are further apart")
}

// Returns the pairing with the shortest leash, unless the square of that is over the limit.
pub fn pair_within(person: [GridPoint], dog: [GridPoint], limit: i128) -> GridPairing? {
  require person.size > 0, dog.size > 0, limit >= 0
  claim match result {
    some(pairing) => pairing.is_best(person, dog) and pairing.squared_leash() <= limit
    none => every_pairing_needs(person, dog, limit + 1) and limit < max_squared_gap
  }

  claim if person == dog { result is some(pairing) and are_in_step(pairing.pairs) }

  // This starts from the leash that the ends need, and doubles it until it's enough. So the band is
  // never much wider than it has to be, however generous the limit. A leash that's short of the
  // barrier would only fill the same cells again, so those are skipped.
  at_ends = squared_gap(person[person.size - 1], dog[dog.size - 1])
  var squared_leash = min(max(squared_gap(person[0], dog[0]), at_ends), limit)
  loop {
    decreases limit - squared_leash

    match fill_and_trace(person, dog, squared_leash) {
      :paired(pairing) => return pairing
      :stopped(_) if squared_leash == limit => return none
      :stopped(barrier) => squared_leash = min(max(4 * squared_leash + 1, barrier), limit)
    }
  }
}

// A fill that's stopped gives its barrier, which is the least squared leash that gets any further.
type Fill = paired(GridPairing) | stopped(i128)

// Fills the band that one leash reaches, and returns the best pairing if it gets to the end.
fn fill_and_trace(person: [GridPoint], dog: [GridPoint], squared_leash: i128) -> Fill {
  require person.size > 0, dog.size > 0, squared_leash >= 0
  claim match result {
    :paired(pairing) => pairing.is_best(person, dog) and pairing.squared_leash() <= squared_leash
    :stopped(_) =>
      every_pairing_needs(person, dog, squared_leash + 1) and squared_leash < max_squared_gap
  }

  claim if person == dog { result is :paired(pairing) and are_in_step(pairing.pairs) }

  proof none_is_closer(person, dog)
  proof is_reachable(person, dog, person.size - 1, dog.size - 1)
  cap: Cap = min(squared_leash, max_squared_gap) + 1

  // The whole table may not fit in memory. So only one row in each stride is kept, and the others
  // are worked out again on the way back.
  stride = person.size.isqrt()
  var row = Row.before_start(), kept = List<Row>()
  for index in 0..person.size {
    // `row` has the true costs of the row before `index`.
    invariant row.index == index - 1 and row.is_right(person, dog, cap)
    invariant are_kept(kept, person, dog, cap, index - 1) and (index == 0) == kept.is_empty()

    if index % stride == 0 { kept.push(row) }
    row = row.next(person, dog, cap)
    if row.costs.is_empty() {
      proof blocks_the_rest(person, dog, index, person.size - 1, cap)
      return :stopped(row.barrier)
    }
  }

  if row.cost(dog.size - 1, cap) == cap { return :stopped(row.barrier) }

  pairs = trace_back(person, dog, kept, cap)
  tautest = pairs.max_by(pair => pair.squared_gap) else panic("a pairing has a first pair")
  :paired(GridPairing { pairs, tautest })
}

// Follows the cheapest cells from the last one to the first, and returns them in walking order.
fn trace_back(person: [GridPoint], dog: [GridPoint], kept: [Row], cap: Cap) -> List<GridPair> {
  proved require dog.size > 0, kept.size > 0, are_kept(kept, person, dog, cap, person.size - 1)
  spec distance = least(person, dog, person.size - 1, dog.size - 1)
  proved require distance < cap
  claim is_pairing(person, dog, result)
  claim every pair in result { pair.squared_gap <= distance }
  claim if person == dog { are_in_step(result) }

  var at = pair_at(person, dog, person.size - 1, dog.size - 1)
  var pairs: List<GridPair> = [at]
  for k, kept_row in reverse kept {
    invariant is_way_back(person, dog, pairs) and at == pairs[pairs.size - 1]
    invariant if person == dog { are_in_step(pairs) }
    invariant if k == 0 { at.person + at.dog == 0 } else { at.person > kept[k - 1].index }

    first = kept_row.index + 1
    var rows: List<Row> = [kept_row]
    for index in first..at.person + 1 {
      invariant rows.size == index - first + 1
      invariant every r, row in rows {
        row.index == first + r - 1 and row.is_right(person, dog, cap)
      }

      rows.push(rows[rows.size - 1].next(person, dog, cap))
    }

    while at.person >= first and at.person + at.dog > 0 {
      at = step_back(person, dog, rows[at.person - first], rows[at.person - first + 1], at, cap)
      pairs.push(at)
    }
  }

  pairs.reverse()
  pairs
}

// Returns the cheapest of the three cells that lead to `at`, which is in `row`.
fn step_back(
  person: [GridPoint],
  dog: [GridPoint],
  above: Row,
  row: Row,
  at: GridPair,
  cap: Cap,
) -> GridPair {
  proved require is_measured(person, dog, at), at.person + at.dog > 0
  proved require least(person, dog, at.person, at.dog) < cap
  proved require above.index == at.person - 1, above.is_right(person, dog, cap)
  proved require row.index == at.person, row.is_right(person, dog, cap)
  claim is_measured(person, dog, result) and is_hop(result, at)
  claim least(person, dog, result.person, result.dog) <= least(person, dog, at.person, at.dog)
  claim if person == dog and at.person == at.dog { result.person == result.dog }

  (i, j) = (at.person, at.dog)
  if i == 0 { return pair_at(person, dog, 0, j - 1) }
  if j == 0 { return pair_at(person, dog, i - 1, 0) }

  // Ties go to the narrower gap, so that the leash stays slack where it can.
  both = (above.cost(j - 1, cap), squared_gap(person[i - 1], dog[j - 1]))
  person_only = (above.cost(j, cap), gap_with_next(person, dog, i - 1, j))
  dog_only = (row.cost(j - 1, cap), gap_with_next(person, dog, i, j - 1))
  if both <= person_only and both <= dog_only {
    pair_at(person, dog, i - 1, j - 1)
  } else if person_only <= dog_only {
    pair_at(person, dog, i - 1, j)
  } else {
    pair_at(person, dog, i, j - 1)
  }
}

// Returns the wider of the gaps at a cell and one joint hop further back. Judged by the first
// alone, one walker would run on while the other put off a detour.
fn gap_with_next(person: [GridPoint], dog: [GridPoint], i: Size, j: Size) -> i128 {
  max(squared_gap(person[i], dog[j]), squared_gap(person[max(i - 1, 0)], dog[max(j - 1, 0)]))
}

fn pair_at(person: [GridPoint], dog: [GridPoint], i: Size, j: Size) -> GridPair {
  GridPair { person: i, dog: j, squared_gap: squared_gap(person[i], dog[j]) }
}
