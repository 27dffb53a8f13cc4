// A winding road, for the tests, the scripts and the benchmark.
import frechet { Point }
import random

// The road has got as far as `end`. Its points are `step` apart, and at each one its heading turns
// by about `bend` radians.
pub data Road {
  bend: F64,
  step: F64 = 1.0,
  end: Point = Point { x: 0.0, y: 0.0 },
  heading: F64 = 0.0,
}

pub fn Road.next_point(edit self, edit rng: random.Rng) -> Point {
  @heading += @bend * rng.normal()
  @end = Point { x: @end.x + @step * @heading.cos(), y: @end.y + @step * @heading.sin() }
  @end
}

pub fn Road.points(self, edit rng: random.Rng, count: Size) -> List<Point> {
  var road = self
  List.filled_by(count, _ => road.next_point(edit rng))
}
