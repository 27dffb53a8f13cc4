// How the paddings add up to the rounding that callers are promised.
//
// A search's errors come to about 30 epsilons of the scene's extent. So that they can't make it
// refuse a leash that works, every search adds one padding of 64 epsilons to the leash that it's
// given (`Scene.padded`). The promised rounding is just over 7 paddings.
//
// A place that one search chose may be at the very limit of its leash, so a search that sets out
// from there needs one padding more than that one had. And an upper bound is one above its pairing.
// Leaving out the errors, which add half a padding, this is how far an answer can be above the
// leash that was tried:
//
//   Answer                                  Paddings   Room for them
//   a verdict for the whole paths           1          7, which is all of the rounding
//   a verdict for a part                    2          7
//   the same, once a margin has widened it  3          7
//   `high` for the whole paths              2          3.5, which `goal` keeps back
//   `high` for a part                       3          5.3, which `goal` keeps back
//
// The vertex-only verdicts have the first two rows' counts. The functions here all work in the
// caller's units.

import ./scene { Scene, Scope }

// These two are shares of the scene's extent.
pub const padding_share = 64.0 * F64.epsilon()
pub const rounding_share = 1e-13

// The share of the rounding that's kept back from a precision, for the paddings in `high`.
table kept_back(scope: Scope) -> F64 {
  :whole_path => 0.5
  :any_part   => 0.75
}

expect 3.5 * padding_share < rounding_share
expect 2.5 * padding_share < kept_back(:whole_path) * rounding_share
expect 3.5 * padding_share < kept_back(:any_part) * rounding_share

// Returns how narrow a bracket has to be, for its bounds to be within the precision.
pub fn goal(scene: Scene, precision: F64) -> F64 {
  precision - kept_back(scene.scope) * scene.rounding()
}

// A bracket this narrow adds little to a search's own padding, so only the best ways get through.
// It's still several floats wide, so halving can get there.
pub fn finest_goal(scene: Scene) -> F64 { scene.padding() / 4.0 }

// A gap is measured in floats, so a bound that comes from one leaves a padding for its errors.
pub fn lower_bound(scene: Scene, gap: F64) -> F64 { gap - scene.padding() }
pub fn upper_bound(scene: Scene, gap: F64) -> F64 { gap + scene.padding() }

// Returns the leash that a search really uses when it's given this one.
pub fn as_searched(scene: Scene, leash: F64) -> F64 { leash + scene.padding() }

// The same for the choice of a part, which searches once for the end and again for the start.
pub fn as_chosen(scene: Scene, leash: F64) -> F64 { leash + 2.0 * scene.padding() }

// Returns a leash that's just too short for a distance of at least `low`. One padding makes up for
// the search's own, and the other for its errors.
pub fn too_short(scene: Scene, low: F64) -> F64 { low - 2.0 * scene.padding() }

// Returns a leash that only a better pairing can fit. One padding makes up for the search's own.
// The other two are because even a best pairing comes from searches, which leave it that far above
// the distance at most.
pub fn just_short_of(scene: Scene, pairing_leash: F64) -> F64 {
  pairing_leash - 3.0 * scene.padding()
}
