import ./geometry { covers, twice_area }
import ./shapes { hole, point, polygon, rectangle }

fn has_edge_on_column(shape: [Edge], x: Int) -> Bool {
  shape.any(edge => edge.from.x == x and edge.to.x == x)
}

test "a cut disappears, even if its sides are broken at different places" {
  west = polygon([(0, 0), (5, 0), (5, 3), (5, 10), (0, 10)])
  east = polygon([(5, 0), (9, 0), (9, 10), (5, 10), (5, 7)])
  expect not has_edge_on_column(dissolve(west + east), 5)
}

test "what only one side of a cut has is kept" {
  kept = dissolve(rectangle(0, 0, 5, 10) + rectangle(5, 1, 9, 10))
  expect kept.filter(edge => edge.from.x == 5 and edge.to.x == 5)
    == [Edge { from: point(5, 0), to: point(5, 1) }]
}

test "a shape with no land in it comes to nothing" {
  expect dissolve(polygon([(0, 0), (4, 0), (4, 4), (4, 0), (4, 0)])).is_empty()
  expect dissolve(rectangle(0, 0, 4, 4) + hole(rectangle(0, 0, 4, 4))).is_empty()
}

test "a slanted edge that two parts share disappears" {
  kept = dissolve(polygon([(0, 0), (4, 0), (4, 4)]) + polygon([(0, 0), (4, 4), (0, 4)]))
  expect Set.of(kept) == Set.of(rectangle(0, 0, 4, 4)) and kept.size == 4
}

type Small = Int where 0 <= it <= 4

test "any loops cover the same land afterward" (loops: List<List<(Small, Small)>>) {
  shape = loops.flat_map(corners => polygon(corners.map(((x, y)) => (x * 3, y * 3))))
  dissolved = dissolve(shape)
  expect twice_area(dissolved) == twice_area(shape)
  for x in 0..13 {
    for y in 0..13 {
      expect covers(dissolved, point(x, y)) == covers(shape, point(x, y))
    }
  }
}
