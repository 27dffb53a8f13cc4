// Compares a planned delivery route with the one that was driven. Coordinates are in meters.
import frechet { Point }

fn path(points: [(F64, F64)]) -> List<Point> { points.map(((x, y)) => Point { x, y }) }

fn shown(point: Point) -> Text { "({point.x.to_fixed(0)}, {point.y.to_fixed(0)})" }

fn main() {
  planned = path([(0.0, 0.0), (400.0, 0.0), (400.0, 300.0)])

  // The driver never strays far from the road, but overshoots an address and goes back for it.
  driven = path([(0.0, 5.0), (260.0, 5.0), (140.0, -5.0), (395.0, 5.0), (405.0, 300.0)])

  for leash in [50.0, 75.0] {
    verdict = if frechet.within(planned, driven, leash) is none { "too short" } else { "enough" }
    Console.print("A leash of {leash} m is {verdict}.")
  }

  bounds = frechet.distance(planned, driven, 0.001)
  Console.print("The distance is {bounds.pairing.leash().to_fixed(2)} m.")
  for pair in bounds.pairing.pairs {
    mark = if pair == bounds.pairing.tautest { "  <- tautest" } else { "" }
    places =
      "planned {shown(pair.person.point).pad_end(10)}  driven {shown(pair.dog.point).pad_end(10)}"
    Console.print("  {places}  {pair.gap.to_fixed(2).pad_start(5)} m{mark}")
  }

  by_vertex = frechet.vertex_distance(planned, driven)
  Console.print("Hopping from point to point needs {by_vertex.leash().to_fixed(2)} m.")
}
