import ./geometry { covers }
import ./outline { join }
import ./shapes { bounds, point, polygon, rectangle }

test "a margin is cut off" {
  expect join([trim(rectangle(-3, 2, 13, 6), bounds(0, 0, 10, 10))]) == [rectangle(0, 2, 10, 6)]
  expect join([trim(rectangle(-3, -3, 13, 13), bounds(0, 0, 10, 10))]) == [rectangle(0, 0, 10, 10)]
}

test "a shape that's only in the margin leaves nothing" {
  around_a_corner = polygon([(5, -3), (13, -3), (13, 5), (11, 5), (11, -1), (5, -1)])
  expect trim(around_a_corner, bounds(0, 0, 10, 10)).is_empty()
  expect not has_land_in(around_a_corner, bounds(0, 0, 10, 10))
  expect has_land_in(around_a_corner, bounds(0, 0, 12, 10))
}

test "two prongs that only meet outside become two rings" {
  fork = polygon([(6, 1), (14, 1), (14, 9), (6, 9), (6, 7), (12, 7), (12, 3), (6, 3)])
  rings = join([trim(fork, bounds(0, 0, 10, 10))])
  expect rings.size == 2 and rings.has(rectangle(6, 1, 10, 3)) and rings.has(rectangle(6, 7, 10, 9))
}

test "both sides of a border round a crossing alike" {
  triangle = polygon([(8, 0), (12, 1), (8, 6)])
  expect join([trim(triangle, bounds(0, 0, 10, 10)), trim(triangle, bounds(10, 0, 20, 10))])
    == [polygon([(8, 0), (10, 1), (12, 1), (10, 4), (8, 6)])]
}

type Place = Int where -5 <= it <= 15

// Rounding moves an edge by under a unit, so the shape is drawn large, and a point is only tried if
// it's clear of every edge.
test "trimming keeps what's inside, and nothing else" (corners: List<(Place, Place)>) {
  shape = polygon(corners.map(((x, y)) => (x * 101, y * 103)))
  square = bounds(0, 0, 1000, 1000)
  trimmed = trim(shape, square)
  expect trimmed.all(edge => square.has(edge.from) and square.has(edge.to))
  for x in 7..1000 by 110 {
    for y in 13..1000 by 110 {
      place = point(x, y)
      if shape.all(edge => is_clear_of(edge, place)) {
        expect covers(trimmed, place) == covers(shape, place)
      }
    }
  }
}

fn is_clear_of(edge: Edge, place: Point) -> Bool {
  length = (edge.to.x - edge.from.x).abs() + (edge.to.y - edge.from.y).abs()
  edge.turn_to(Edge { from: edge.from, to: place }).abs() >= length
}

test "the hair that clipping leaves between two prongs isn't the polygon's own" {
  x = 10 + each(0, 1, 3)
  fork = polygon([(6, 1), (x, 1), (x, 9), (6, 9), (6, 7), (x, 7), (x, 3), (6, 3)])
  expect Set.of(own_edges(fork, bounds(0, 0, 10, 10)))
    == Set.of(rectangle(6, 1, x, 3) + rectangle(6, 7, x, 9))
}

test "nor is one that goes around a corner" {
  x = 10 + each(0, 1, 3)
  around = polygon([(5, x), (x, x), (x, 5), (x, x), (x, x)])
  expect own_edges(around, bounds(0, 0, 10, 10)).is_empty()
}

test "a hair with two loose ends is its own, and so is one that's short of the margin's end" {
  x = 10 + each(-1, 0, 1, 3)
  shape = rectangle(x, 2, x, 8) + each([], rectangle(4, 8, 14, 9))
  expect Set.of(own_edges(shape, bounds(0, 0, 10, 10))) == Set.of(shape)
}
