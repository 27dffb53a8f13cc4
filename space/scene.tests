import random
import ../tests/helpers { drifting_path }
import ./reach

test "the boxes don't change what a search reaches" (seed: u32) {
  var rng = random.new(seed)
  boxed = Scene(drifting_path(edit rng, 150), drifting_path(edit rng, 150))
  plain = Scene { ..boxed, dog_boxes: Boxes(boxed.dog[..1]) }
  for leash in [3.0, 4.0, 5.0, 6.0, 8.0, 12.0] {
    expect reach.explore(boxed, leash) == reach.explore(plain, leash)
  }
}
