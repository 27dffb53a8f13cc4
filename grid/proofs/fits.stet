// How ways through the table are built, turned around and cut out.

part of fits

pub proof fn sets_out(person: [GridPoint], dog: [GridPoint], start: Size, squared_leash: Int) {
  require person.size > 0, start < dog.size, exact_gap(person[0], dog[start]) <= squared_leash
  claim reaches(person, dog, start, 0, start, squared_leash)

  spec pair = GridPair { person: 0, dog: start, squared_gap: squared_gap(person[0], dog[start]) }
  prove is_way(person, dog, [pair], start, 0, start, squared_leash)
}

pub proof fn hops_on(
  person: [GridPoint],
  dog: [GridPoint],
  start: Int,
  from_i: Int,
  from_j: Int,
  i: Size,
  j: Size,
  squared_leash: Int,
) {
  require i < person.size, j < dog.size, exact_gap(person[i], dog[j]) <= squared_leash
  require 0 <= i - from_i <= 1, 0 <= j - from_j <= 1, i + j > from_i + from_j
  require reaches(person, dog, start, from_i, from_j, squared_leash)
  claim reaches(person, dog, start, i, j, squared_leash)

  spec pair = GridPair { person: i, dog: j, squared_gap: squared_gap(person[i], dog[j]) }
  prove every hops: Hops {
    if is_way(person, dog, hops.pairs, start, from_i, from_j, squared_leash) {
      reaches(person, dog, start, i, j, squared_leash)
    }
  } by {
    spec longer = Hops { pairs: hops.pairs + [pair] }
    prove is_way(person, dog, longer.pairs, start, i, j, squared_leash)
  }
}

proof fn keeps_order(pairs: [GridPair], from: Int, to: Int) {
  require every k in 1..pairs.size { is_hop(pairs[k - 1], pairs[k]) }
  require 0 <= from <= to < pairs.size
  decreases to - from
  claim pairs[from].dog <= pairs[to].dog

  if from < to { keeps_order(pairs, from, to - 1) }
}

pub proof fn runs_forward(
  person: [GridPoint],
  dog: [GridPoint],
  start: Int,
  end: Int,
  squared_leash: Int,
) {
  require fits(person, dog, start, end, squared_leash)
  claim 0 <= start <= end < dog.size and squared_leash >= 0
}

// A part that fits also fits when both paths are walked backward.
pub proof fn fits_backward(
  person: [GridPoint],
  dog: [GridPoint],
  back_person: [GridPoint],
  back_dog: [GridPoint],
  start: Int,
  end: Int,
  squared_leash: Int,
) {
  require is_reverse(person, back_person), is_reverse(dog, back_dog)
  require fits(person, dog, start, end, squared_leash)
  claim fits(back_person, back_dog, dog.size - 1 - end, dog.size - 1 - start, squared_leash)

  prove every hops: Hops {
    if is_way(person, dog, hops.pairs, start, person.size - 1, end, squared_leash) {
      fits(back_person, back_dog, dog.size - 1 - end, dog.size - 1 - start, squared_leash)
    }
  } by {
    spec back = Hops {
      pairs: hops.pairs.reversed().map(pair => mirrored(pair, person.size, dog.size)),
    }

    prove is_way(
      back_person,
      back_dog,
      back.pairs,
      dog.size - 1 - end,
      person.size - 1,
      dog.size - 1 - start,
      squared_leash,
    )
  }
}

pub spec fn is_reverse(path: [GridPoint], back: [GridPoint]) -> Bool {
  back.size == path.size
    and path.size <= Size.max_items()
    and every k in 0..path.size { back[k] == path[path.size - 1 - k] }
}

spec fn mirrored(pair: GridPair, rows: Size, columns: Size) -> GridPair {
  GridPair { ..pair, person: max(rows - 1 - pair.person, 0), dog: max(columns - 1 - pair.dog, 0) }
}

// A part that fits can be cut out, and paired as a whole path.
pub proof fn fits_when_cut(
  person: [GridPoint],
  dog: [GridPoint],
  start: Size,
  end: Size,
  squared_leash: Int,
) {
  require start <= end < dog.size, fits(person, dog, start, end, squared_leash)
  claim not table.every_pairing_needs(person, dog[start..end + 1], squared_leash + 1)

  prove every hops: Hops {
    if is_way(person, dog, hops.pairs, start, person.size - 1, end, squared_leash) {
      not table.every_pairing_needs(person, dog[start..end + 1], squared_leash + 1)
    }
  } by {
    prove every k in 0..hops.pairs.size { start <= hops.pairs[k].dog <= end } by {
      keeps_order(hops.pairs, 0, k)
    }

    spec cut = Hops {
      pairs: hops.pairs.map(pair => GridPair { ..pair, dog: max(pair.dog - start, 0) }),
    }

    prove table.is_pairing(person, dog[start..end + 1], cut.pairs)
  }
}

// The dog can wait at its first point, on a leash that spans any two.
pub proof fn some_part_fits(person: [GridPoint], dog: [GridPoint], i: Size) {
  require i < person.size, dog.size > 0
  decreases i
  claim reaches(person, dog, 0, i, 0, max_squared_gap)

  if i == 0 {
    sets_out(person, dog, 0, max_squared_gap)
  } else {
    some_part_fits(person, dog, i - 1)
    hops_on(person, dog, 0, i - 1, 0, i, 0, max_squared_gap)
  }
}

pub proof fn fits_itself(path: [GridPoint], i: Size) {
  require i < path.size
  decreases i
  claim reaches(path, path, 0, i, i, 0)

  if i == 0 {
    sets_out(path, path, 0, 0)
  } else {
    fits_itself(path, i - 1)
    hops_on(path, path, 0, i - 1, i - 1, i, i, 0)
  }
}
