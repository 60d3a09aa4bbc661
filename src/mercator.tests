import ./shapes { bounds, point }

test "the Brandenburg Gate is in its well-known tile, and keeps its degrees" {
  gate = place_at(13.37771, 52.51628) else panic("that's on the map")
  expect tiles_under(bounds(gate.x, gate.y, gate.x + 1, gate.y + 1), 17)
    == [Tile { x: 70406, y: 42987 }]
  expect longitude_of(gate).to_fixed(7) == "13.3777100"
  expect latitude_of(gate).to_fixed(7) == "52.5162800"
}

test "places off the map" {
  expect place_at(each(-180.1, 180.1, F64.infinity()), 0.0) is none
  expect place_at(0.0, each(85.1, -85.1, 90.0, 180.0, 370.0)) is none
}

test "a rectangle that ends on a border doesn't reach the next tile" {
  side = map_size >> 4
  expect tiles_under(bounds(side, side, 3 * side, 2 * side), 4)
    == [Tile { x: 1, y: 1 }, Tile { x: 2, y: 1 }]
}

test "a server's units" {
  units = Units { zoom: 16, extent: 4096 }
  expect units.square_of(Tile { x: 1, y: 2 }) == bounds(4096, 8192, 8192, 12288)
  expect units.to_map(point(1, 2)) == point(4096, 8192)
  expect units.around(bounds(4097, 4096, 8192, 8193)) == bounds(1, 1, 2, 3)
  expect Units.at(24, 1 << 16) is not none and Units.at(24, 1 << 17) is none
}

// The lengths of a degree of latitude and of longitude are from the usual tables.
test "ground area matches the length of a degree" {
  (latitude, north_meters, east_meters) =
    each((0.0, 110_574.0, 111_320.0), (45.0, 111_132.0, 78_847.0), (-60.0, 111_412.0, 55_800.0))
  northwest = place_at(10.0, latitude + 0.005) else panic("that's on the map")
  southeast = place_at(10.01, latitude - 0.005) else panic("that's on the map")
  units = F64(southeast.x - northwest.x) * F64(southeast.y - northwest.y)
  middle = point(northwest.x, (northwest.y + southeast.y) / 2)
  ratio = units * square_meters_at(middle) / (north_meters * east_meters / 10_000.0)
  expect (ratio - 1.0).abs() < 0.000_02
}

test "a tile's steps from a rectangle count diagonals as one" {
  side = map_size >> 4
  (x, y, steps) =
    each((2, 1, 0), (3, 1, 1), (0, 0, 1), (1, 2, 1), (5, 2, 3), (-2, 1, 3), (1, -3, 4))
  expect Tile { x, y }.steps_from(bounds(side, side + 9, 3 * side, 2 * side), 4) == steps
}

type Step = Int where 0 <= it <= 12

test "the tiles under several areas are each listed once" (shapes: List<(Step, Step, Step, Step)>) {
  half = map_size >> 5
  areas = shapes.map(
    ((x, y, width, height)) => bounds(x * half, y * half, (x + width) * half, (y + height) * half)
  )
  tiles = tiles_under_any(areas, 4)
  expected = Set.of(areas.flat_map(area => tiles_under(area, 4)))
  expect Set.of(tiles) == expected and tiles.size == expected.size
}
