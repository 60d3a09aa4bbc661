// Counts the square cells of a grid that shapes cover. A cell is covered if its center is. The grid
// starts at the map's corner, so neighboring parcels share it and never share a cell.
import ./geometry { Bounds, Coordinate, Edge }

// A cell's side, in the same units as the shapes.
pub type Cell = Int where 1 <= it <= 1 << 42

// The cells of one row from column `start` up to, but not including, `end`.
pub data Run { row: Coordinate, start: Coordinate, end: Coordinate } where start < end

// Returns the cells that a shape covers, in the rows that pass through `within`.
pub fn runs_of(shape: [Edge], cell: Cell, within: Bounds) -> List<Run> {
  var crossings = List<Crossing>()
  for edge in shape {
    top = max(min(edge.from.y, edge.to.y), within.low.y)
    bottom = min(max(edge.from.y, edge.to.y), within.high.y)
    for row in first_cell_from(top, cell)..first_cell_from(bottom, cell) {
      crossings.push(crossing_of(edge, row, cell))
    }
  }

  crossings.sort_by(crossing => (crossing.row, crossing.column))

  // The winding is back at 0 by the end of each row, since a shape's loops are closed.
  var runs = List<Run>(), winding = 0, start = 0
  for crossing in crossings {
    if winding == 0 { start = crossing.column }
    winding += crossing.winding
    if winding == 0 and start < crossing.column {
      runs.push(Run { row: crossing.row, start, end: crossing.column })
    }
  }

  runs
}

// `column` is the first one whose center is on the edge, or east of it.
data Crossing { row: Int, column: Int, winding: Int }

fn crossing_of(edge: Edge, row: Int, cell: Cell) -> Crossing {
  (width, height) = (edge.to.x - edge.from.x, edge.to.y - edge.from.y)
  down = row * cell + cell / 2 - edge.from.y
  x_rounded_up = edge.from.x - Int((i128(-width) * down).floor_div(height))
  Crossing { row, column: first_cell_from(x_rounded_up, cell), winding: -height.sign() }
}

// Returns the first row or column whose center is at `position` or past it.
pub fn first_cell_from(position: Int, cell: Cell) -> Int { (position - cell / 2).ceil_div(cell) }

pub fn count_cells(runs: [Run]) -> Int { runs.sum(run => run.end - run.start) }

pub spec fn is_in_any(runs: [Run], row: Int, column: Int) -> Bool {
  any run in runs { run.row == row and run.start <= column < run.end }
}

// How many of a row's cells, from `start` up to `end`, are under no restriction.
pub spec fn open_between(restricted: [Run], row: Int, start: Int, end: Int) -> Int {
  range_list(start, end).count(column => not is_in_any(restricted, row, column))
}

pub spec fn open_in(land: [Run], restricted: [Run]) -> Int {
  land.sum(run => open_between(restricted, run.row, run.start, run.end))
}

pub proof fn more_opens_nothing(land: [Run], fewer: [Run], more: [Run]) {
  require every run in fewer { more.has(run) }
  claim open_in(land, more) <= open_in(land, fewer)
}

pub proof fn two_take_at_most_their_sum(land: [Run], one: [Run], other: [Run]) {
  claim open_in(land, one) + open_in(land, other)
    <= open_in(land, one + other) + land.sum(run => run.end - run.start)
}

// Returns how many of the land's cells are in none of the restricted runs.
pub fn count_open(land: [Run], restricted: [Run]) -> Int {
  // A cell is taken off if it's restricted, and just once, however many restrictions it's under.
  claim result == land.sum(run => open_between(restricted, run.row, run.start, run.end))
  claim 0 <= result <= land.sum(run => run.end - run.start)

  by_row = restricted.group_by(run => run.row)
  var open = 0
  for at, run in land {
    invariant open
      == land[..at].sum(done => open_between(restricted, done.row, done.start, done.end))
    invariant 0 <= open <= land[..at].sum(done => done.end - done.start)

    in_row = (by_row.get(run.row) else []).sorted_by(other => other.start)
    open += count_gaps(run, in_row)
    proof count_same(
      range_list(run.start, run.end),
      column => not is_in_any(in_row, run.row, column),
      column => not is_in_any(restricted, run.row, column),
    )
  }

  open
}

fn count_gaps(land: Run, restricted: [Run]) -> Int {
  proved require every run in restricted { run.row == land.row }
  proved require every i in 0..restricted.size {
    every j in i..restricted.size { restricted[i].start <= restricted[j].start }
  }

  claim result == open_between(restricted, land.row, land.start, land.end)

  var open = 0, next = land.start
  for at, run in restricted {
    invariant land.start <= next <= land.end
    invariant open == open_between(restricted, land.row, land.start, next)
    invariant every done in restricted[..at] { min(done.end, land.end) <= next }

    gap_end = run.start.clamp(next, land.end)
    run_end = run.end.clamp(next, land.end)
    prove open_between(restricted, land.row, next, gap_end) == gap_end - next
    prove open_between(restricted, land.row, gap_end, run_end) == 0
    open += gap_end - next
    next = run_end
  }

  prove open_between(restricted, land.row, next, land.end) == land.end - next
  open + land.end - next
}

// True if some cell is in two of the runs.
pub fn has_overlap(runs: [Run]) -> Bool {
  sorted = runs.sorted_by(run => (run.row, run.start))
  for at in 1..sorted.size {
    if sorted[at - 1].row == sorted[at].row and sorted[at - 1].end > sorted[at].start {
      return true
    }
  }

  false
}
