// Matches recordings of 30,000 points or more to routes of 100,000. Each answer is known, and has
// to come within 10 seconds. They all take well under one.
import frechet { GridPoint, Part, Point }
import ./helpers { confirm }

const size = 100_000
const limit = 10s

fn is_between(found: Part?, route: [Point], start: Size, end: Size) -> Bool {
  found is some(part)
    and (part.start.vertex, part.start.point) == (start, route[start])
    and (part.end.vertex, part.end.point) == (end, route[end])
    and part.pairing.leash().is_near(3.0, 0.001)
}

// The recording follows 30,000 of the route's points from `start` on, at a height of 3.
fn follow(name: Str, route: [Point], start: Size) {
  end = start + 29_999
  recording = route[start..=end].map(point => Point { ..point, z: 3.0 })

  confirm("{name}: distance", limit, () => {
    bounds = frechet.part_distance(recording, route, 1e-6)
    bounds.low <= 3.0 <= bounds.high and is_between(bounds.part, route, start, end)
  })

  confirm("{name}: short leash", limit, () => frechet.part_within(recording, route, 2.99) is none)
  confirm("{name}: generous leash", limit, () => {
    is_between(frechet.part_within(recording, route, 1000.0), route, start, end)
  })

  // On this leash, a route that doubles back has other parts that fit and come first.
  confirm("{name}: endless leash", limit, () => {
    frechet.part_within(recording, route, F64.infinity()) is some(found)
      and found.end.point == route[end]
  })

  confirm("{name}: vertices", limit, () => {
    is_between(frechet.vertex_part_distance(recording, route), route, start, end)
  })

  confirm("{name}: integers", limit, () => {
    found = frechet.grid_part_distance(in_millimeters(recording), in_millimeters(route))
    (found.start, found.end) == (start, end) and found.pairing.squared_leash() == 9_000_000
  })
}

// The recording misses two points at each end of the route, and a margin makes up for them.
fn reach_ends(route: [Point]) {
  (first, last) = (route[0], route[size - 1])
  recording = route[2..size - 2].map(point => Point { ..point, z: 3.0 })
  confirm("short margin", limit, () => {
    is_between(frechet.part_within(recording, route, 30.0, margin: 5.0), route, 2, size - 3)
  })

  confirm("margin", limit, () => {
    is_whole(frechet.part_within(recording, route, 30.0, margin: 15.0), route)
  })

  // With a spur at each end the person can't wait, so the wider part has to be searched for.
  spurred = spur(first, 40.0) + route + spur(last, 40.0)
  halfway = spur(first, 20.0) + recording + spur(last, 20.0)
  confirm("spurs", limit, () => {
    is_whole(frechet.part_within(halfway, spurred, 30.0, margin: 90.0), spurred)
  })
}

fn spur(from: Point, height: F64) -> List<Point> { [from, Point { ..from, z: height }, from] }

fn is_whole(found: Part?, route: [Point]) -> Bool {
  found is some(part) and part.start_along == 0.0 and part.end.vertex == route.size - 1
}

fn in_millimeters(path: [Point]) -> List<GridPoint> {
  path.map(point => GridPoint { x: whole(point.x), y: whole(point.y), z: whole(point.z) })
}

fn whole(meters: F64) -> Int { (meters * 1000.0).round().to_int() else panic("it's finite") }

fn main() {
  road = List.filled_by(size, k => Point { x: 5.0 * F64(k), y: 200.0 * (F64(k) / 100.0).sin() })
  for start in [0, 30_000, 70_000] { follow("from {start}", road, start) }
  reach_ends(road)

  // Here two places that are far apart along the route stay in range of the recording.
  half = road[..size / 2]
  follow("twice over", half + half, 10_000)
  follow("on the way back", half + half.reversed(), 60_000)
}
