// What it means for a part of the dog's path to fit a leash. Only claims use this, and it says
// nothing of how parts are searched for.

part proofs/fits

import ./point { GridPoint, exact_gap, max_squared_gap, squared_gap }
import ./table { GridPair, Hops, is_hop, is_measured }

// Some pairing of all the person's points with the dog's from `start` to `end` respects the leash.
pub spec fn fits(
  person: [GridPoint],
  dog: [GridPoint],
  start: Int,
  end: Int,
  squared_leash: Int,
) -> Bool {
  reaches(person, dog, start, person.size - 1, end, squared_leash)
}

// If the dog sets out from `start`, the leash lets the two hop to the points `i` and `j`.
pub spec fn reaches(
  person: [GridPoint],
  dog: [GridPoint],
  start: Int,
  i: Int,
  j: Int,
  squared_leash: Int,
) -> Bool {
  opaque

  any hops: Hops { is_way(person, dog, hops.pairs, start, i, j, squared_leash) }
}

pub spec fn is_way(
  person: [GridPoint],
  dog: [GridPoint],
  pairs: [GridPair],
  start: Int,
  i: Int,
  j: Int,
  squared_leash: Int,
) -> Bool {
  pairs.size > 0
    and pairs[0].person == 0
    and pairs[0].dog == start
    and pairs[pairs.size - 1].person == i
    and pairs[pairs.size - 1].dog == j
    and (every pair in pairs {
      is_measured(person, dog, pair) and pair.squared_gap <= squared_leash
    })
    and every k in 1..pairs.size { is_hop(pairs[k - 1], pairs[k]) }
}

pub spec fn no_part_fits(person: [GridPoint], dog: [GridPoint], squared_leash: Int) -> Bool {
  every end in 0..dog.size {
    every start in 0..end + 1 { not fits(person, dog, start, end, squared_leash) }
  }
}
