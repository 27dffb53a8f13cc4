// Follows the dog's segment that runs beside the person, as a way is traced back. It only steers
// a choice among ways that all fit the leash, so it's free to guess.
//
// A stray point can pull the dog far from there. The guide stays beside the person meanwhile, so
// the dog knows where to come back to.

import ./scene { Vector }
import ./segment { Segment, segment_at }

// Gaps are squared throughout, and so are these factors. They're rules of thumb for noisy roads.
// Other values would give other pairings, which would fit the leash too but might be less slack.

// Going back, the guide looks past any gap that's up to three times the current one.
const widest_bump = 9.0

// A segment that isn't the next one has to be nearer by this much, and not just by chance.
const worth_a_jump = 0.9

// A gap still counts as usual at twice the usual one, since noise varies from point to point.
const usual_spread = 4.0

// For a gap that isn't usual, the guide only moves if that halves it. So it keeps up when the paths
// really draw apart, but isn't led off by a stray point, which is about as far from every segment.
const clearly_nearer = 4.0

// The usual gap rises faster than it falls, so it settles where about seven gaps in eight are below
// it. Both steps are small, so that one stray point counts for little.
const usual_rise = 2.0
const usual_fall = 0.9

pub type Guide {
  pub readonly segment: Size,
  usual: F64 = 0.0,        // Most recent gaps have been no wider than this.
  is_apart: Bool = false,  // The dog's last gap wasn't a usual one.
}

pub fn Guide.new(segment: Size) -> Guide { Guide { segment } }

pub fn Guide.is_usual(self, squared_gap: F64) -> Bool { squared_gap <= usual_spread * @usual }

// Moves back with the person, to the start of `walked`. A point that's far from everywhere has no
// segment beside it, so the guide lets it go by.
pub fn Guide.follow(edit self, dog: [Vector], walked: Segment, squared_leash: F64) {
  here = segment_at(dog, @segment)
  (segment, gap) = nearest_back(dog, @segment, walked, squared_leash)
  if @is_usual(gap) or clearly_nearer * gap < here.squared_distance(walked.start) {
    @segment = segment
  }

  // A gap that's no wider than the points are apart is always usual, even on paths with no noise.
  spacing = min(walked.squared_length(), here.squared_length())
  @usual = max(@usual * (if gap > @usual { usual_rise } else { usual_fall }), spacing)
}

// Takes up the segment that the dog is really on, if it's beside the person. If the dog has just
// left them, it may have come through a detour of its own, so this looks once on the far side.
pub fn Guide.rejoin(edit self, dog: [Vector], walked: Segment, squared_leash: F64, actual: Size) {
  was_apart = @is_apart
  @is_apart = not @is_usual(segment_at(dog, actual).squared_distance(walked.start))
  if not @is_apart {
    @segment = actual
  } else if not was_apart {
    (segment, gap) = nearest_back(dog, actual, walked, squared_leash)
    if @is_usual(gap) { @segment = segment }
  }
}

// Goes back along the dog's path for as long as it comes nearer to the start of `walked`. Returns
// the segment and its gap. It looks past jitter in growing strides, but not around a lap.
fn nearest_back(dog: [Vector], from: Size, walked: Segment, squared_leash: F64) -> (Size, F64) {
  var best = from, nearest = segment_at(dog, from).squared_distance(walked.start), back = 1
  widest = widest_bump * nearest
  while back <= best {
    decreases (best, best - back)

    run = segment_at(dog, best - back)
    gap = run.squared_distance(walked.start)
    if gap < (if back == 1 { nearest } else { worth_a_jump * nearest }) {
      (best, nearest, back) = (best - back, gap, 1)
      continue
    }

    // The first two segments may meet at a stray point, which is stepped over.
    if gap > widest or (back > 2 and walked.squared_distance(run.end) > squared_leash) { break }
    back += 1 + back / 4  // Each stride grows by a quarter, so a long stop takes few of them.
  }

  (best, nearest)
}
