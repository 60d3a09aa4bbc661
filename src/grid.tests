import ./geometry { covers }
import ./shapes { bounds, hole, point, polygon, rectangle }

fn runs(shape: [Edge], cell: Cell = 2) -> List<Run> {
  runs_of(shape, cell, bounds(-100, -100, 100, 100))
}

test "land under two restrictions is subtracted once" {
  flood = runs(rectangle(-4, -4, 10, 30))
  strip = runs(rectangle(-10, 4, 40, 8))
  expect count_open(runs(rectangle(0, 0, 20, 20)), flood + strip + flood) == 100 - 50 - 10
}

test "a hole in a restriction is open" {
  ring = runs(rectangle(0, 0, 20, 20) + hole(rectangle(4, 4, 10, 8)))
  expect count_open(runs(rectangle(0, 0, 20, 20)), ring) == 6
}

test "only the rows that were asked for are made" {
  expect runs_of(rectangle(0, 0, 6, 1 << 40), 2, bounds(0, 10, 1, 14))
    == [Run { row: 5, start: 0, end: 3 }, Run { row: 6, start: 0, end: 3 }]
}

test "neighbors don't overlap, even if their border runs through the centers of cells" {
  (upper, lower) = (polygon([(1, 1), (9, 1), (9, 9)]), polygon([(1, 1), (9, 9), (1, 9)]))
  expect count_cells(runs(upper) + runs(lower)) == 16
  expect not has_overlap(runs(upper) + runs(lower))
  expect has_overlap(runs(upper) + runs(rectangle(6, 0, 8, 2)))
}

type Place = Int where -12 <= it <= 12
type SmallCell = Int where 1 <= it <= 5

test "counting matches a look at each cell's center" (
  land_corners: List<(Place, Place)>,
  restriction_corners: List<List<(Place, Place)>>,
  cell: SmallCell,
) {
  land = polygon(land_corners.map(((x, y)) => (x, y)))
  restrictions = restriction_corners.map(corners => polygon(corners.map(((x, y)) => (x, y))))
  var cells = 0, open = 0
  for row in -13..13 {
    for column in -13..13 {
      center = point(column * cell + cell / 2, row * cell + cell / 2)
      if not covers(land, center) { continue }
      cells += 1
      if not restrictions.any(shape => covers(shape, center)) { open += 1 }
    }
  }

  expect count_cells(runs(land, cell)) == cells
  expect count_open(runs(land, cell), restrictions.flat_map(shape => runs(shape, cell))) == open
}
