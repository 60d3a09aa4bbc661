// The Web Mercator map: its tiles, and how they relate to degrees and to ground.
//
// Each server has integer coordinates of its own. To compare two servers, both are put in *map
// units*, of which there are 2^40 across the world, so that one is 0.04 mm at most.
import math { pi, tau }
import ./geometry { Bounds, Edge, Point }
import ./vector_tile { Extent }

pub const map_size = 1 << 40

pub type Zoom = Int where 0 <= it <= 24

pub type Meters = Decimal(2)

// A distance in map units.
pub type Length = Int where 0 <= it <= map_size

// A tile's column and row, at its server's zoom.
pub data Tile { x: Int, y: Int }

pub fn Tile.is_on_map(self, zoom: Zoom) -> Bool { 0 <= @x < 1 << zoom and 0 <= @y < 1 << zoom }

// The eight tiles around this one, some of which may be off the map.
pub fn Tile.neighbors(self) -> List<Tile> {
  [(-1, -1), (0, -1), (1, -1), (-1, 0), (1, 0), (-1, 1), (0, 1), (1, 1)].map(
    ((east, south)) => Tile { x: @x + east, y: @y + south }
  )
}

pub fn Tile.name(self, zoom: Zoom) -> Text { "{zoom}/{@x}/{@y}" }

pub spec fn is_under(tile: Tile, zoom: Zoom, bounds: Bounds) -> Bool {
  side = map_size >> zoom
  tile.x * side < bounds.high.x
    and bounds.low.x < (tile.x + 1) * side
    and tile.y * side < bounds.high.y
    and bounds.low.y < (tile.y + 1) * side
}

// The same, with `bounds` widened on every side.
pub spec fn is_within(tile: Tile, zoom: Zoom, bounds: Bounds, gap: Length) -> Bool {
  side = map_size >> zoom
  tile.x * side < bounds.high.x + gap
    and bounds.low.x - gap < (tile.x + 1) * side
    and tile.y * side < bounds.high.y + gap
    and bounds.low.y - gap < (tile.y + 1) * side
}

// The tiles from `west` and `north` up to, but not including, `east` and `south`.
data Block { west: Int, north: Int, east: Int, south: Int }

spec fn Block.has(self, tile: Tile) -> Bool {
  @west <= tile.x < @east and @north <= tile.y < @south
}

fn block_under(bounds: Bounds, zoom: Zoom) -> Block {
  claim every tile: Tile { result.has(tile) == is_under(tile, zoom, bounds) }

  side = map_size >> zoom
  Block {
    west: bounds.low.x.floor_div(side),
    north: bounds.low.y.floor_div(side),
    east: bounds.high.x.ceil_div(side),
    south: bounds.high.y.ceil_div(side),
  }
}

// Returns the tiles that overlap `bounds`, which is in map units.
pub fn tiles_under(bounds: Bounds, zoom: Zoom) -> List<Tile> {
  claim every tile: Tile { result.has(tile) == is_under(tile, zoom, bounds) }

  Block { west, north, east, south } = block_under(bounds, zoom)
  var tiles = List<Tile>()
  for y in north..south {
    for x in west..east {
      // The rows above are done, and so is this one as far as x.
      invariant every tile: Tile {
        tiles.has(tile)
          == (west <= tile.x < east and north <= tile.y < y or tile.y == y and west <= tile.x < x)
      }

      tiles.push(Tile { x, y })
    }
  }

  tiles
}

// The same for several areas. However much they overlap, each tile is only gone over once.
pub fn tiles_under_any(areas: [Bounds], zoom: Zoom) -> List<Tile> {
  claim every tile: Tile {
    result.has(tile) == any area in areas { is_under(tile, zoom, area) }
  }

  tiles_in(areas.map(area => block_under(area, zoom)).sorted_by(block => block.west))
}

fn tiles_in(blocks: [Block]) -> List<Tile> {
  proved require every i in 0..blocks.size {
    every j in i..blocks.size { blocks[i].west <= blocks[j].west }
  }

  claim every tile: Tile {
    result.has(tile) == any block in blocks { block.has(tile) }
  }

  var tiles = List<Tile>(), row_ends = Map<Int, Int>()
  for at, block in blocks {
    // No later block starts further west, so a row never has to go back.
    invariant at == blocks.size or are_listed(tiles, blocks[at].west, row_ends)

    spec before = tiles
    for y in block.north..block.south {
      invariant are_listed(tiles, block.west, row_ends)
      invariant every tile: Tile {
        tiles.has(tile) == (before.has(tile) or block.has(tile) and tile.y < y)
      }

      start = max(block.west, row_ends.get(y) else block.west)
      spec above = tiles
      for x in start..block.east {
        invariant every tile: Tile {
          tiles.has(tile) == (above.has(tile) or tile.y == y and start <= tile.x < x)
        }

        tiles.push(Tile { x, y })
      }

      row_ends[y] = max(start, block.east)
    }
  }

  tiles
}

// Each row's tiles are in the list, from `west` up to that row's end.
spec fn are_listed(tiles: [Tile], west: Int, row_ends: Map<Int, Int>) -> Bool {
  every tile: Tile {
    if row_ends.get(tile.y) is some(end) and west <= tile.x < end { tiles.has(tile) }
  }
}

// Counts the steps to the nearest tile under `bounds`, each to one of a tile's eight neighbors.
pub fn Tile.steps_from(self, bounds: Bounds, zoom: Zoom) -> Int {
  block = block_under(bounds, zoom)
  across = max(block.west - @x, @x + 1 - block.east)
  down = max(block.north - @y, @y + 1 - block.south)
  max(max(across, down), 0)
}

// A server's integer coordinates, which count from the map's northwest corner.
pub data Units { zoom: Zoom, extent: Extent } where extent <= map_size >> zoom

// Returns none for units that are finer than map units.
pub fn Units.at(zoom: Zoom, extent: Extent) -> Units? {
  if extent <= map_size >> zoom { Units { zoom, extent } } else { none }
}

fn Units.across_map(self) -> Int { @extent << @zoom }

pub fn Units.square_of(self, tile: Tile) -> Bounds {
  Bounds {
    low: Point { x: tile.x * @extent, y: tile.y * @extent },
    high: Point { x: (tile.x + 1) * @extent, y: (tile.y + 1) * @extent },
  }
}

// This is exact if the extent is a power of two, as it nearly always is.
pub fn Units.to_map(self, point: Point) -> Point {
  Point {
    x: scaled_down(point.x, map_size, @across_map()),
    y: scaled_down(point.y, map_size, @across_map()),
  }
}

pub fn Units.edge_to_map(self, edge: Edge) -> Edge {
  Edge { from: @to_map(edge.from), to: @to_map(edge.to) }
}

pub fn Units.bounds_to_map(self, bounds: Bounds) -> Bounds {
  Bounds { low: @to_map(bounds.low), high: @to_map(bounds.high) }
}

// Returns the smallest rectangle in these units that holds one in map units.
pub fn Units.around(self, bounds: Bounds) -> Bounds {
  across = @across_map()
  Bounds {
    low: Point {
      x: scaled_down(bounds.low.x, across, map_size),
      y: scaled_down(bounds.low.y, across, map_size),
    },
    high: Point {
      x: -scaled_down(-bounds.high.x, across, map_size),
      y: -scaled_down(-bounds.high.y, across, map_size),
    },
  }
}

fn scaled_down(value: Int, numerator: Int, denominator: Int) -> Int {
  Int((i128(value) * numerator).floor_div(denominator))
}

// The ground that a square of these units covers, at a place that's given in map units.
pub fn Units.square_meters_at(self, place: Point) -> F64 {
  square_meters_at(place) * (F64(map_size) / F64(@across_map())).powi(2)
}

// The WGS 84 ellipsoid. Taking the Earth as a sphere would put areas out by up to 0.9%.
const equator_meters = 40_075_016.686
const eccentricity_squared = 0.006_694_379_990_14

// The ground that a square map unit covers.
pub fn square_meters_at(place: Point) -> F64 {
  angle = latitude_of(place).to_radians()
  flattening =
    (1.0 - eccentricity_squared) / (1.0 - eccentricity_squared * angle.sin().powi(2)).powi(2)
  (equator_meters / F64(map_size) * angle.cos()).powi(2) * flattening
}

pub fn length_at(place: Point, meters: Meters) -> Length {
  units = F64(meters.units) / 100.0 / square_meters_at(place).sqrt()
  units.round().to_int(0, map_size) else panic("a map unit is between 3 and 40 micrometers")
}

pub fn longitude_of(place: Point) -> F64 { F64(place.x) / F64(map_size) * 360.0 - 180.0 }

pub fn latitude_of(place: Point) -> F64 {
  (pi - tau * F64(place.y) / F64(map_size)).sinh().atan().to_degrees()
}

// Returns none for a place that's off the map, which ends at about 85 degrees north and south.
pub fn place_at(longitude: F64, latitude: F64) -> Point? {
  if not (-90.0 < latitude < 90.0) { return none }

  east = (longitude + 180.0) / 360.0
  south = 0.5 - latitude.to_radians().tan().asinh() / tau
  Point {
    x: try (east * F64(map_size)).round().to_int(0, map_size),
    y: try (south * F64(map_size)).round().to_int(0, map_size),
  }
}
