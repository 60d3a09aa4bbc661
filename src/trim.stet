// Cuts a shape down to a rectangle. Servers draw a little past a tile's border, and that margin
// would otherwise be counted in two tiles.
import ./geometry { Bounds, Edge, Point, bounds_of }
import ./seams
import ./tangles

// Returns the part of the shape that's inside `bounds`. A point where an edge crosses the border is
// rounded to whole numbers, in the same way from either side.
pub fn trim(shape: [Edge], bounds: Bounds) -> List<Edge> {
  // What's outside is flattened onto the border, where it doubles back on itself and dissolves.
  var flattened = List<Edge>()
  for edge in shape {
    if bounds.has(edge.from) and bounds.has(edge.to) {
      flattened.push(edge)
    } else {
      stops = stops_along(edge, bounds).map(stop => bounds.nearest_to(stop))
      for at in 1..stops.size { flattened.push(Edge { from: stops[at - 1], to: stops[at] }) }
    }
  }

  seams.dissolve(flattened)
}

pub fn has_land_in(shape: [Edge], bounds: Bounds) -> Bool {
  bounds_of(shape) is some(own) and own.overlaps(bounds) and tangles.has_land(trim(shape, bounds))
}

// Returns the part of each edge that's in `bounds`, and adds nothing along the border.
pub fn clip(edges: [Edge], bounds: Bounds) -> List<Edge> {
  edges.filter_map(edge => {
    if bounds.has(edge.from) and bounds.has(edge.to) { return edge }

    stops = stops_along(edge, bounds).filter(stop => bounds.has(stop))
    Edge { from: try stops.first(), to: try stops.last() }
  })
}

// If a polygon is drawn past one border, the server clips at least this far past the others.
const thinnest_margin = 1

// Returns the edges that a server drew of a polygon in the tile with this `square`, without the
// hairs that its clipping left. Those lie along the frame that it clips to, where they join what's
// left of the polygon, or run to one of the frame's corners. A hair with two loose ends is real.
pub fn own_edges(drawn: [Edge], square: Bounds) -> List<Edge> {
  bounds = bounds_of(drawn) else return []
  has_margin = not (square.has(bounds.low) and square.has(bounds.high))
  frame = if has_margin { bounds.union(square.grown(thinnest_margin)) } else { square }
  var edges: List<Edge> = copy drawn
  for side in frame.sides() {
    is_joined = drawn.any(
      edge => side.has(edge.from) and (not side.has(edge.to) or is_end_of(side, edge.from))
    )
    if not is_joined { continue }

    along = edges.filter(edge => side.has(edge.from) and side.has(edge.to))
    edges.retain(edge => not (side.has(edge.from) and side.has(edge.to)))
    edges += seams.dissolve(along)

    // A dot is one of the polygon's own sides, unless it's on the frame's corner.
    edges += along.filter(edge => edge.is_dot() and not is_end_of(side, edge.from))
  }

  edges
}

fn is_end_of(side: Bounds, point: Point) -> Bool { point == side.low or point == side.high }

// Returns the edge's ends and its crossings of the border's four lines, in order.
fn stops_along(edge: Edge, bounds: Bounds) -> List<Point> {
  (from, to) = (edge.from, edge.to)
  var stops: List<Point> = [from, to]
  for x in [bounds.low.x, bounds.high.x] {
    if min(from.x, to.x) < x < max(from.x, to.x) {
      stops.push(Point { x, y: interpolate(from.y, to.y, x - from.x, to.x - from.x) })
    }
  }

  for y in [bounds.low.y, bounds.high.y] {
    if min(from.y, to.y) < y < max(from.y, to.y) {
      stops.push(Point { x: interpolate(from.x, to.x, y - from.y, to.y - from.y), y })
    }
  }

  (east, south) = edge.heading()
  stops.sort_by(stop => east * stop.x + south * stop.y)
  stops
}

// Goes `part / whole` of the way from `start` to `end`. A half rounds up, so that the answer
// doesn't depend on which way the edge runs.
pub fn interpolate(start: Int, end: Int, part: Int, whole: Int) -> Int {
  start + Int((i128(end - start) * part * 2 + whole).floor_div(i128(whole) * 2))
}
