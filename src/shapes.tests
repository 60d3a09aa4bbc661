// Shapes for tests.
import ./geometry { Bounds, Edge, Point }

pub fn point(x: Int, y: Int) -> Point { Point { x, y } }

pub fn polygon(corners: [(Int, Int)]) -> List<Edge> {
  geometry.loop_through(corners.map(((x, y)) => point(x, y)))
}

pub fn rectangle(west: Int, north: Int, east: Int, south: Int) -> List<Edge> {
  polygon([(west, north), (east, north), (east, south), (west, south)])
}

pub fn hole(shape: [Edge]) -> List<Edge> { shape.reversed().map(edge => edge.reversed()) }

pub fn bounds(west: Int, north: Int, east: Int, south: Int) -> Bounds {
  Bounds { low: point(west, north), high: point(east, south) }
}
