import random
import ../route_part { part_of }
import ../tests/helpers { expect_sound_part, noisy, road_and_route }
import ./brackets { narrow_bracket }

// Otherwise the call would be right, but would take as long as at the finest precision.
test "one wide detour doesn't leave the spot in doubt" {
  var rng = random.new(each(0..40))
  (road, route) = road_and_route(edit rng)
  var recording = noisy(edit rng, road, 2.0)
  (top, width) = (rng.between(100, 900), rng.between(10, 60))
  for k in -width..=width {
    recording[top + k].z = 43.0 * (1.0 - F64(k * k) / F64(width * width))
  }

  (person, dog) = each((recording, route), (route, recording))
  scene = if each(true, false) { Scene(person, dog) } else { Scene(person, dog).for_any_part() }
  for precision in [10.0, 1.0] {
    bracket = narrow_bracket(scene, 0.0, precision)
    sure = quick_pairing(person, dog, scene, bracket, precision) else panic("it's in doubt")
    expect_sound_part(person, dog, part_of(dog, sure))
    if has_several_taut(first_pairing(person, dog, scene, bracket), bracket.too_short(scene)) {
      expect reach.explore(scene, sure.leash() - 2.0 * scene.rounding()) is none
    }
  }
}
