import ./shapes { hole, polygon, rectangle }

test "edges in any order make a ring that starts at its top left" {
  [north, east, south, west] = rectangle(0, 0, 4, 4) else panic("a rectangle has four sides")
  expect rings_of([south, north, west, east]) == [rectangle(0, 0, 4, 4)]
}

test "points along a straight side are dropped" {
  expect rings_of(polygon([(2, 0), (4, 0), (2, 2), (0, 4), (0, 0)]))
    == [polygon([(0, 0), (4, 0), (0, 4)])]
}

test "two parts that touch at two corners stay two parts" {
  west = polygon([(0, 0), (4, 0), (2, 2), (4, 4), (0, 4)])
  east = polygon([(4, 0), (8, 0), (8, 4), (4, 4), (6, 2)])
  shape = west + east
  first = each(0..10)
  rings = rings_of(shape[first..] + shape[..first])
  expect rings.size == 2 and rings.has(west) and rings.has(east)
}

test "a hole that touches the outside is a ring of its own" {
  outside = polygon([(0, 0), (4, 0), (8, 0), (8, 8), (0, 8)])
  rings = rings_of(outside + hole(polygon([(4, 0), (6, 4), (2, 4)])))
  expect rings.map(ring => twice_area(ring)).sorted() == [-16, 128]
}

type Small = Int where 0 <= it <= 4

test "however tangled the loops, no ring visits a point twice" (loops: List<List<(Small, Small)>>) {
  for ring in rings_of(loops.flat_map(corners => polygon(corners.map(((x, y)) => (x, y))))) {
    expect ring.size >= 3 and Set.of(ring.map(edge => edge.from)).size == ring.size
  }
}
