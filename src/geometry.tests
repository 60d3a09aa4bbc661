import ./shapes { bounds, hole, point, polygon, rectangle }

test "a hole's area is taken off" {
  expect twice_area(rectangle(0, 0, 10, 10)) == 200
  expect twice_area(rectangle(0, 0, 10, 10) + hole(rectangle(2, 2, 4, 5))) == 188
}

test "half a unit isn't lost at the far corner of the map" {
  far = 1 << 40
  expect twice_area(polygon([(far, far), (far + 1, far), (far, far + 1)])) == 1
}

test "a shape covers its north and west sides, and not its holes" {
  shape = rectangle(0, 0, 6, 6) + hole(rectangle(2, 2, 4, 4))
  x = each(-1..8)
  y = each(-1..8)
  expect covers(shape, point(x, y))
    == (0 <= x < 6 and 0 <= y < 6 and not (2 <= x < 4 and 2 <= y < 4))
}

test "a point on a slanted border is in just one of two neighbors" {
  place = point(each(0..6), each(0..6))
  expect covers(polygon([(0, 0), (6, 0), (6, 6)]), place)
    != covers(polygon([(0, 0), (6, 6), (0, 6)]), place)
}

test "a shape touches what's in it or on its outline" {
  triangle = polygon([(0, 0), (8, 0), (0, 8)])
  (x, y, side) = (each(-3..10), each(-3..10), each(0, 2))
  expect has_point_in(triangle, bounds(x, y, x + side, y + side))
    == (x + side >= 0 and y + side >= 0 and max(x, 0) + max(y, 0) <= 8)
}

test "bounds" {
  expect bounds_of(polygon([(3, -1), (7, 4), (-2, 2)])) == bounds(-2, -1, 7, 4)
  expect bounds_of([]) is none
  expect bounds(0, 0, 5, 5).overlaps(bounds(4, 4, 9, 9))
  expect not bounds(0, 0, 5, 5).overlaps(bounds(5, 0, 9, 5))
}
