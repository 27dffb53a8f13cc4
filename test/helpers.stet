// What the scripts share. This has no `main`, so it isn't run as one.
import frechet { GridPoint, InputError, Point }

// Returns a call's answer, and panics if it took longer than the limit.
pub fn timed<T: Owned>(what: Str, limit: Duration, call: fn() -> T fails InputError) -> T {
  start = Clock.monotonic()
  answer = call()
  taken = Clock.monotonic() - start
  if taken > limit { panic("{what} took {taken}") }
  answer
}

// Panics unless the check holds, and is done within the limit.
pub fn confirm(what: Str, limit: Duration, check: fn() -> Bool fails InputError) {
  if not timed(what, limit, check) { panic("wrong answer: {what}") }
}

pub fn as_floats(path: [GridPoint]) -> List<Point> {
  path.map(point => Point { x: F64(point.x), y: F64(point.y) })
}
