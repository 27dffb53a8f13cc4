import frechet { Part, Point }
import random
import ./helpers {
  along_x, cut, expect_sound_part, lattice_path, lies_along, path, place, plain_gap,
  slanted_or_awkward_paths, threshold,
}
import ./model { leash_works }

// Also checks what has to hold for any margin, against the answer without one.
fn verdict(recording: [Point], route: [Point], leash: F64, margin: F64) -> Part? {
  plain = frechet.part_within(recording, route, leash)
  wider = frechet.part_within(recording, route, leash, margin)
  expect (wider is none) == (plain is none)

  (chosen, found) = (try plain, try wider)
  expect_sound_part(recording, route, found)
  expect found.pairing.leash() <= leash + frechet.rounding(recording, route)
  expect found.start == chosen.start or place(found.start) == (0, 0.0)
  expect found.end == chosen.end or place(found.end) == (route.size - 1, 0.0)
  if margin == 0.0 or places(found) == places(chosen) { expect found == chosen }
  found
}

fn part_for(recording: [Point], route: [Point], margin: F64 = 10.0, leash: F64 = 30.0) -> Part {
  verdict(recording, route, leash, margin) else panic("the leash was refused")
}

fn places(found: Part) -> ((Int, F64), (Int, F64)) { (place(found.start), place(found.end)) }

fn is_whole(found: Part, route: [Point]) -> Bool {
  places(found) == ((0, 0.0), (route.size - 1, 0.0))
}

const bend: List<Point> = path([(0.0, 0.0), (100.0, 0.0), (100.0, 100.0)])
const round_the_bend: List<Point> = path([(3.0, 4.0), (100.0, 0.0), (106.0, 92.0)])

test "a recording that starts late and ends early gets the whole route" {
  found = part_for(round_the_bend, bend, margin: each(10.0, F64.infinity()))
  expect is_whole(found, bend) and lies_along(found, 0.0, 200.0)

  gaps = found.pairing.pairs.map(pair => pair.gap)
  expect gaps[0].is_near(5.0, 0.001) and gaps[gaps.size - 1].is_near(10.0, 0.001)
}

test "with no margin, it doesn't" {
  expect frechet.part_within(round_the_bend, bend, 30.0) is some(found)
    and lies_along(found, 3.0, 192.0)
}

test "the start and the end each move only if they're within the margin" {
  expect lies_along(part_for(round_the_bend, bend, margin: 5.0), 0.0, 192.0)
  expect lies_along(part_for(path([(40.0, 3.0), (100.0, 0.0), (106.0, 92.0)]), bend), 40.0, 200.0)
  expect lies_along(part_for(path([(4.0, 3.0)]), bend), 0.0, 4.0)
}

test "a margin doesn't rescue a leash that's too short" {
  expect verdict(round_the_bend, bend, 5.9, 10.0) is none
}

test "a part that has moved takes in the repeats of the route's ends" {
  route = along_x([0.0, 0.0, 4.0, 8.0, 100.0, 100.0])
  found = part_for(path([(9.0, 1.0), (97.0, 0.0)]), route)
  expect is_whole(found, route) and lies_along(found, 0.0, 100.0)
  for index in 0..6 {
    expect found.pairing.pairs.any(pair => place(pair.dog) == (index, 0.0))
  }
}

test "a margin of 0 doesn't even cross repeats, but any other does" {
  (recording, route) = (along_x([0.0, 100.0]), along_x([0.0, 0.0, 100.0, 100.0]))
  expect places(part_for(recording, route, margin: each(0.0, -0.0))) == ((1, 0.0), (2, 0.0))
  expect is_whole(part_for(recording, route, margin: 1e-300), route)
}

test "the margin isn't measured as the crow flies" {
  route = path([(0.0, 6.0), (12.0, 6.0), (12.0, 0.0), (0.0, 0.0), (0.0, -1.0), (50.0, -1.0)])
  recording = path([(1.0, 0.0), (50.0, 0.0)])
  expect lies_along(part_for(recording, route), 29.0, 81.0)
  expect lies_along(part_for(recording.reversed(), route.reversed()), 0.0, 52.0)
}

test "nor around the join of a loop" {
  route = path([(0.0, 0.0), (100.0, 0.0), (100.0, 100.0), (0.0, 100.0), (0.0, 0.0)])
  lap = path([(2.0, -1.0), (100.0, 0.0), (100.0, 100.0), (0.0, 100.0), (-1.0, 3.0)])
  expect lies_along(part_for(lap, route), 0.0, 400.0)
  expect lies_along(part_for(path([(0.0, 9.0), (0.0, 5.0)]), route), 391.0, 400.0)
}

test "a length that's exactly the margin is within it, however it rounds" {
  (route, short_by) = (along_x([0.0, 100.0]), F64(each(1..30)))
  recording = along_x([short_by, 100.0 - short_by])
  expect is_whole(part_for(recording, route, margin: short_by), route)
  expect lies_along(
    part_for(recording, route, margin: short_by - 1e-10),
    short_by,
    100.0 - short_by,
  )
}

test "a route that's too long for a float is still measured from each end" {
  zigzag = List.filled_by(20, k => Point { x: if k % 2 == 0 { -1e307 } else { 1e307 }, y: 0.0 })
  route = zigzag + path([(0.0, 1e307), (1e306, 1e307)])
  dot = path([(5e305, 1e307)])
  (near, any_length) = (each(6e305, F64.max_value()), F64.infinity())
  expect frechet.part_within(dot, route, any_length, near) is some(found)
    and found.start.vertex == 20
    and place(found.end) == (21, 0.0)
  expect frechet.part_within(dot, route, any_length, any_length) is some(all)
    and is_whole(all, route)
}

test "a start or end stays if moving it would break the leash" {
  route = along_x([0.0, 100.0])
  expect lies_along(part_for(path([(8.0, 29.0), (95.0, 0.0)]), route), 8.0, 100.0)
  expect lies_along(part_for(path([(5.0, 0.0), (92.0, 29.0)]), route), 0.0, 92.0)
  expect lies_along(part_for(along_x([40.0, 60.0]), route, margin: F64.infinity()), 40.0, 60.0)
}

test "it moves if the leash is just long enough" {
  expect lies_along(part_for(round_the_bend, bend, leash: 10.0), 0.0, 200.0)
  expect lies_along(part_for(round_the_bend, bend, leash: 9.999), 0.0, 192.0)
}

test "it moves if the person has to walk along, and can't just wait" {
  // The route sets out with a spur of 40, and the recording only follows half of it.
  route = path([(0.0, 0.0), (0.0, 40.0), (0.0, 0.0), (100.0, 0.0)])
  recording = path([(1.0, 0.0), (1.0, 20.0), (1.0, 0.0), (50.0, 0.0)])
  expect lies_along(part_for(recording, route, margin: 0.0), 81.0, 130.0)
  expect lies_along(part_for(recording, route, margin: 81.0), 0.0, 130.0)
  expect lies_along(part_for(recording.reversed(), route.reversed(), margin: 81.0), 50.0, 180.0)
}

test "it stays if a spur on the way is out of reach, though the route's own point isn't" {
  route = path([(0.0, 0.0), (0.0, 40.0), (0.0, 0.0), (100.0, 0.0)])
  recording = along_x([1.0, 50.0])
  expect lies_along(part_for(recording, route, margin: 81.0), 81.0, 130.0)
  expect lies_along(part_for(recording.reversed(), route.reversed(), margin: 81.0), 50.0, 99.0)
}

test "if the start or the end could move but not both, the start does" {
  // The route has a spur to the north and then one to the south. The recording leans south first.
  route = path([(0.0, 1.0), (0.0, 40.0), (0.0, 0.0), (0.0, -40.0), (0.0, -1.0)])
  recording = path([(0.0, 0.0), (0.0, -14.0), (0.0, 14.0), (0.0, 0.0)])
  expect lies_along(part_for(recording, route, margin: 0.0), 79.0, 79.0)
  expect leash_works(recording, route[..3], 30.0) and leash_works(recording, route[2..], 30.0)
  expect lies_along(part_for(recording, route, margin: 100.0), 0.0, 79.0)
}

test "a margin that isn't a length is refused, after everything else" {
  margin = each(-1.0, -F64.infinity(), F64.nan())
  expect frechet.part_within(round_the_bend, bend, each(30.0, 0.0), margin) fails :bad_margin
  expect frechet.part_within(bend, bend, 30.0, margin) fails :bad_margin
  expect frechet.part_within(round_the_bend, bend, -1.0, margin) fails :bad_leash
  expect frechet.part_within([], bend, 30.0, margin) fails :empty_path(:person)
  expect frechet.part_within(bend, along_x([F64.nan()]), 30.0, margin) fails :bad_point(:dog, 0)
}

expect "{frechet.InputError.bad_margin}" == "the margin has to be a number that's 0 or more"

test "any margin only widens the part, and respects the leash, at any scale and slant" (seed: u32) {
  var rng = random.new(seed)
  (recording, route) = slanted_or_awkward_paths(edit rng, 6)
  rounding = frechet.rounding(recording, route)
  least = frechet.part_distance(recording, route, rounding).part.pairing.leash()
  whole = frechet.distance(recording, route, rounding).pairing.leash()
  for leash in [least / 2.0, least, (least + whole) / 2.0, whole, F64.infinity()] {
    for margin in [0.0, whole * rng.float(), F64.infinity()] {
      _ = verdict(recording, route, leash, margin)
    }
  }
}

fn length_of(points: [Point]) -> F64 {
  List.filled_by(points.size - 1, k => plain_gap(points[k], points[k + 1])).sum()
}

test "a start or end moves just if it's within the margin and the exact model lets it" (seed: u32) {
  var rng = random.new(seed)
  (recording, route) = (lattice_path(edit rng, 5), lattice_path(edit rng, 7))
  first = (0, 0.0)
  last = (route.size - 1, 0.0)
  rounding = frechet.rounding(recording, route)

  // These leashes and margins are often exactly as long as they need to be.
  for quarters in [0, 4, 8, 9, 16, 25, 36, 64] {
    (leash, margin) = (F64(quarters).sqrt() / 2.0, [0.5, 1.0, 3.0, 8.0, 99.0][rng.below(5)])
    chosen = frechet.part_within(recording, route, leash) else continue
    (start, end) = places(part_for(recording, route, margin, leash))

    is_start_near = length_of(cut(route, first, place(chosen.start))) <= margin + rounding
    if start != place(chosen.start) { expect is_start_near }
    if start != first and is_start_near {
      expect not leash_works(recording, cut(route, first, place(chosen.end)), leash)
    }

    is_end_near = length_of(cut(route, place(chosen.end), last)) <= margin + rounding
    if end != place(chosen.end) { expect is_end_near }
    if end != last and is_end_near {
      expect not leash_works(recording, cut(route, start, last), leash)
    }
  }
}

test "an endless margin gets the whole route on the shortest float that it fits" (seed: u32) {
  var rng = random.new(seed)
  (recording, route) = slanted_or_awkward_paths(edit rng, 6)
  rounding = frechet.rounding(recording, route)
  ceiling = frechet.vertex_distance(recording, route).leash() + rounding
  (short, enough) = threshold(0.0, ceiling, leash => leash_works(recording, route, leash))
  expect is_whole(part_for(recording, route, F64.infinity(), enough), route)
  if short >= rounding
      and verdict(recording, route, short - rounding, F64.infinity()) is some(found) {
    expect not is_whole(found, route)
  }

  // These may get either answer. They're where the searches could disagree.
  for step in 1..36 {
    _ = verdict(recording, route, max(short - F64(step) * rounding / 64.0, 0.0), F64.infinity())
  }
}
