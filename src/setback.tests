import ./shapes { bounds, point }

fn cells_of(runs: [Run]) -> Set<(Int, Int)> {
  var cells = Set<(Int, Int)>()
  for run in runs {
    for column in run.start..run.end { cells.add((column, run.row)) }
  }

  cells
}

fn cells_near(edge: Edge, distance: Length, within: Bounds) -> Set<(Int, Int)> {
  edges = [edge]
  cells_of(runs_near([edges[..]], distance, 1, within))
}

test "a point's setback is round, and takes in a center that's just on it" {
  well = Edge { from: point(0, 0), to: point(0, 0) }
  cells = cells_near(well, 5, bounds(-9, -9, 9, 9))
  expect cells.size == 81 and cells.has_all(Set.of([(3, 4), (-5, 0), (0, 5), (0, -5)]))
}

test "a line's setback is as wide on both sides, and has round ends" {
  to = each(point(20, 0), point(0, 20), point(-20, 0), point(0, -20))
  expect cells_near(Edge { from: point(0, 0), to }, 5, bounds(-40, -40, 40, 40)).size
    == 20 * 11 + 81
}

test "an edge may be as long as the map" {
  (half, far) = (1 << 39, 1 << 40)
  equator = Edge { from: point(-far, half - 1), to: point(2 * far, half + 2) }
  expect cells_near(equator, 3, bounds(half, half - 9, half + 1, half + 9)).size == 6
}

// Negative if the point is nearer to the edge than `distance`, and 0 if it's just that far. This is
// exact.
fn compare(edge: Edge, x: Int, y: Int, distance: Int) -> Int {
  (width, height) = (edge.to.x - edge.from.x, edge.to.y - edge.from.y)
  (east, south) = (x - edge.from.x, y - edge.from.y)
  (along, squared) = (east * width + south * height, width * width + height * height)
  if along <= 0 { return east * east + south * south - distance * distance }
  if along >= squared {
    return (east - width).pow(2) + (south - height).pow(2) - distance.pow(2)
  }

  (east * height - south * width).pow(2) - distance * distance * squared
}

type Place = Int where -40 <= it <= 40
type Short = Int where 1 <= it <= 60
type SmallCell = Int where 1 <= it <= 5

test "the cells match a look at each one's center" (
  ends: List<(Place, Place, Place, Place)>,
  distance: Short,
  cell: SmallCell,
  box: (Place, Place, Short, Short),
) {
  edges = ends.map(((a, b, c, d)) => Edge { from: point(a, b), to: point(c, d) })
  within = bounds(box.0, box.1, box.0 + box.2, box.1 + box.3)
  var sure = Set<(Int, Int)>(), possible = Set<(Int, Int)>()
  for row in -41..101 {
    for column in -41..101 {
      (x, y) = (column * cell + cell / 2, row * cell + cell / 2)
      if not (within.low.x <= x < within.high.x and within.low.y <= y < within.high.y) { continue }

      // Rounding may put a center that's just on a slanted side to either side of it.
      if edges.any(edge => compare(edge, x, y, distance) < 0) { sure.add((column, row)) }
      if edges.any(edge => compare(edge, x, y, distance) <= 0) { possible.add((column, row)) }
    }
  }

  found = cells_of(runs_near(edges.chunks(2).list(), distance, cell, within))
  expect found.has_all(sure) and possible.has_all(found)
}
