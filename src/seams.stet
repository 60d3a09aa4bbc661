// Removes the edges that cutting has left in a shape. A cut runs along a tile's border, once in
// each direction, though the two sides needn't break it at the same places.
import ./geometry { Coordinate, Edge, Point, perimeter, shoelace, shoelace_term }

type Line = column(Coordinate) | row(Coordinate) | between(Point, Point)

fn line_of(edge: Edge) -> Line {
  if edge.from.x == edge.to.x {
    :column(edge.from.x)
  } else if edge.from.y == edge.to.y {
    :row(edge.from.y)
  } else if edge.from.x < edge.to.x {
    :between(edge.from, edge.to)
  } else {
    :between(edge.to, edge.from)
  }
}

// Returns the same shape without the stretches that it goes along both ways. A slanted edge only
// cancels its exact opposite. Where the two sides of a cut differ, the difference stays as part of
// the outline.
pub fn dissolve(shape: [Edge]) -> List<Edge> {
  claim shoelace(result) == shoelace(shape)

  by_line = shape.group_by(edge => line_of(edge))
  proof sum_by_groups(shape, edge => line_of(edge), by_line, edge => shoelace_term(edge))

  lines = by_line.entry_list()
  var kept = List<Edge>()
  for at, line in lines {
    invariant shoelace(kept) == lines[..at].sum(done => shoelace(done.value))

    kept.append(cancel_opposites(line.key, line.value))
  }

  kept
}

// True if these edges go along some stretch both ways, as they do where a shape has no width.
pub fn has_hair(edges: [Edge]) -> Bool { perimeter(dissolve(edges)) < perimeter(edges) }

// On one line, it only matters where edges start and where they end, and not which start goes with
// which end. Pairing them in order leaves no two edges that overlap in opposite directions.
fn cancel_opposites(line: Line, edges: [Edge]) -> List<Edge> {
  proved require every edge in edges { is_on(line, edge.from) and is_on(line, edge.to) }
  claim shoelace(result) == shoelace(edges)

  starts = in_order(line, edges.map(edge => edge.from))
  ends = in_order(line, edges.map(edge => edge.to))
  var kept = List<Edge>()
  for at, from in starts {
    invariant shoelace(kept) == total_sweep(line, ends[..at]) - total_sweep(line, starts[..at])

    if from != ends[at] { kept.push(Edge { from, to: ends[at] }) }
  }

  proof sweeps_add_up(line, edges)
  kept
}

fn in_order(line: Line, points: [Point]) -> List<Point> {
  proved require every point in points { is_on(line, point) }
  claim result.size == points.size and every point in result { is_on(line, point) }
  claim total_sweep(line, result) == total_sweep(line, points)

  points.sorted_by(point => (point.x, point.y))
}

spec fn is_on(line: Line, point: Point) -> Bool {
  match line {
    :column(x) => point.x == x
    :row(y) => point.y == y
    :between(west, east) => point == west or point == east
  }
}

// An edge on `line` adds the sweep of its end to the area, and takes off that of its start.
spec fn sweep(line: Line, point: Point) -> Int {
  match line {
    :column(x) => x * point.y
    :row(y) => -y * point.x
    :between(west, _) => shoelace_term(Edge { from: west, to: point })
  }
}

spec fn total_sweep(line: Line, points: [Point]) -> Int { points.sum(point => sweep(line, point)) }

proof fn sweeps_add_up(line: Line, edges: [Edge]) {
  require every edge in edges { is_on(line, edge.from) and is_on(line, edge.to) }
  claim shoelace(edges)
    == total_sweep(line, edges.map(edge => edge.to))
      - total_sweep(line, edges.map(edge => edge.from))
}
