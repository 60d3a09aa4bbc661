import ./geometry { covers }
import ./shapes { hole, point, polygon, rectangle }

test "four quarters make a square" {
  quarters = [(0, 0), (5, 0), (0, 5), (5, 5)].map(((x, y)) => rectangle(x, y, x + 5, y + 5))
  expect join(quarters) == [rectangle(0, 0, 10, 10)]
}

test "two notches that face each other across a cut make a hole" {
  west = polygon([(0, 0), (5, 0), (5, 3), (3, 3), (3, 7), (5, 7), (5, 10), (0, 10)])
  east = polygon([(5, 0), (10, 0), (10, 10), (5, 10), (5, 7), (7, 7), (7, 3), (5, 3)])
  expect polygons_of(join([west, east])) is [only]
    and only.outside == rectangle(0, 0, 10, 10)
    and only.holes == [polygon([(3, 3), (3, 7), (7, 7), (7, 3)])]
}

test "a hole in an island belongs to the island" {
  island = rectangle(4, 4, 16, 16) + hole(rectangle(6, 6, 8, 8))
  shore = rectangle(0, 0, 20, 20) + hole(rectangle(2, 2, 18, 18))
  polygons = polygons_of(join([island, shore]))
  expect polygons.map(each => each.holes.map(ring => twice_area(ring))) == [[-512], [-8]]
}

test "a hole with nothing around it is refused" {
  expect polygons_of(join([rectangle(0, 0, 9, 9), hole(rectangle(20, 0, 22, 2))])) fails :stray_hole
  expect polygons_of(
    join([rectangle(0, 0, 9, 9)] + List.filled(2, hole(rectangle(1, 1, 8, 8))))
  ) fails :stray_hole
}

test "any set of squares joins into polygons that cover just those squares" (squares: u64) {
  var pieces = List<List<Edge>>()
  for at in 0..64 {
    (x, y) = (at % 8 * 2, at / 8 * 2)
    if ((squares >> at) & 1) == 1 { pieces.push(rectangle(x, y, x + 2, y + 2)) }
  }

  outline = join(pieces)
  expect twice_joined_area(outline) == 8 * pieces.size

  polygons = polygons_of(outline) catch :no_rings { [] }
  for at in 0..64 {
    middle = point(at % 8 * 2 + 1, at / 8 * 2 + 1)
    owners = polygons.count(
      each => covers(each.outside, middle) and not each.holes.any(ring => covers(ring, middle))
    )
    expect owners == Int((squares >> at) & 1)
  }
}
