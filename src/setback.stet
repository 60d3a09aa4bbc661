// Finds the cells whose centers are within some distance of a shape's edges.
import ./geometry { Bounds, Edge, Point }
import ./grid { Cell, Run, first_cell_from }
import ./mercator { Length }

// Returns the cells of `within` that are no further than `distance` from an edge. The runs may
// overlap.
pub fn runs_near(shapes: [[Edge]], distance: Length, cell: Cell, within: Bounds) -> List<Run> {
  (first_row, end_row) = (first_cell_from(within.low.y, cell), first_cell_from(within.high.y, cell))
  (first, last) = (first_cell_from(within.low.x, cell), first_cell_from(within.high.x, cell) - 1)
  if first > last { return [] }

  edges = edges_near(shapes, distance, within)
    else return List.filled_by(end_row - first_row, at => Run {
      row: first_row + at,
      start: first,
      end: last + 1,
    })

  // One edge's cells are mostly those of the edge before, so a row's last run is lengthened if it
  // can be.
  var runs = List<Run>(), last_in_row = Map<Int, Size>()
  for edge in edges {
    top = first_cell_from(min(edge.from.y, edge.to.y) - distance, cell)
    bottom = first_cell_from(max(edge.from.y, edge.to.y) + distance + 1, cell)
    for row in max(top, first_row)..min(bottom, end_row) {
      (west, east) = chord(edge, distance, row * cell + cell / 2)
      start = max(first_cell_from(west, cell), first)
      end = min(first_cell_from(east + 1, cell), last + 1)
      if start >= end { continue }

      if last_in_row.get(row) is some(at) and start <= runs[at].end and runs[at].start <= end {
        runs[at] = Run { row, start: min(start, runs[at].start), end: max(end, runs[at].end) }
      } else {
        last_in_row[row] = runs.size
        runs.push(Run { row, start, end })
      }
    }
  }

  runs
}

// In map units. No answer depends on it, so long as it's enough.
const room_for_rounding = 2.0

// Returns the edges that may be near some of `within`, or none if one is near all of it. With a
// wide setback that's so for most parcels, and thousands of edges needn't each be traced.
fn edges_near(shapes: [[Edge]], distance: Length, within: Bounds) -> List<Edge>? {
  (reach, center) = (within.grown(distance), within.center())
  diagonal = F64(within.high.x - within.low.x).hypot(F64(within.high.y - within.low.y))
  radius = diagonal / 2.0 + room_for_rounding
  var near = List<Edge>()
  for shape in shapes {
    for edge in shape {
      if not edge.is_in_columns_of(reach) or not edge.is_in_rows_of(reach) { continue }

      gap = distance_to(edge, center)
      if gap + radius < F64(distance) { return none }
      if gap - radius < F64(distance) { near.push(edge) }
    }
  }

  near
}

fn distance_to(edge: Edge, point: Point) -> F64 {
  (width, height) = (F64(edge.to.x - edge.from.x), F64(edge.to.y - edge.from.y))
  (x, y) = (F64(point.x - edge.from.x), F64(point.y - edge.from.y))
  along = if edge.is_dot() {
    0.0
  } else {
    ((x * width + y * height) / (width * width + height * height)).clamp(0.0, 1.0)
  }

  ((x - along * width).powi(2) + (y - along * height).powi(2)).sqrt()
}

// Returns the first and the last x that are within `distance` of the edge at `y`. What's that near
// is bounded by a circle at each end and a straight side between them, to the left and to the
// right.
fn chord(edge: Edge, distance: Length, y: Int) -> (Int, Int) {
  require min(edge.from.y, edge.to.y) - distance <= y <= max(edge.from.y, edge.to.y) + distance

  var west = F64.infinity(), east = -F64.infinity()
  for end in [edge.from, edge.to] {
    if (y - end.y).abs() <= distance {
      half = (F64(distance).powi(2) - F64(y - end.y).powi(2)).sqrt()
      west = min(west, F64(end.x) - half)
      east = max(east, F64(end.x) + half)
    }
  }

  if edge.from.y != edge.to.y {
    (width, height) = (F64(edge.to.x - edge.from.x), F64(edge.to.y - edge.from.y))
    length = (width * width + height * height).sqrt()
    for side in [-F64(distance), F64(distance)] {
      along = (F64(y - edge.from.y) + side * (width / length)) / height
      if 0.0 <= along <= 1.0 {
        x = F64(edge.from.x) + side * (height / length) + along * width
        west = min(west, x)
        east = max(east, x)
      }
    }
  }

  (some(first), some(last)) = (west.ceil().to_int(), east.floor().to_int())
    else panic("a row that misses both circles crosses both sides")
  (first, last)
}
