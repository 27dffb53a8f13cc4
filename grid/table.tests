// The answers don't depend on the barrier. But if it's too low a fill is wasted, and if it's too
// high the next band is wider than it has to be.
test "a barrier is beyond the leash, and no further than the distance" (
  a: GridPoint,
  b: GridPoint,
  more_a: [GridPoint],
  more_b: [GridPoint],
) {
  (person, dog) = ([a] + more_a, [b] + more_b)
  distance = closest_pairing(person, dog).squared_leash()
  var squared_leash: i128 = 0
  while fill_and_trace(person, dog, squared_leash) is :stopped(barrier) {
    expect squared_leash < barrier <= distance
    expect person.any(from => dog.any(to => squared_gap(from, to) == barrier))
    squared_leash = barrier
  }
}
