// A made-up county of irregular tracts, for tests. Its northwest corner is at 0 degrees north and
// east, and a tile is 4096 units across. Its geometry is in floats, and shares no code with the
// program's.
import math { tau }
import random
import ./atlas { Answer, Atlas }
import ./county { Rectangle, answer_of, first_tile, zoom }
import ./geometry { Bounds, Edge }
import ./mercator { Tile, Units }
import ./shapes { point }
import ./tile_writer { Drawing }

pub const extent = 4096
const origin = first_tile * extent

pub type Corner = (Int, Int)
type Place = (F64, F64)

// With `kind` 2 the rings are lines, and with 1 each is a point.
pub data Tract {
  id: Int?,
  rings: List<List<Corner>>,
  layer: Text = "parcels",
  edition: Text? = none,
  attributes: List<(Text, Text)> = [],
  numbers: List<(Text, Int)> = [],
  kind: Int = 3,
}

pub fn box(west: Int, north: Int, east: Int, south: Int) -> List<Corner> {
  [(west, north), (east, north), (east, south), (west, south)]
}

// A star's arms leave a tile and come back, and a horseshoe's two ends only meet far away.
pub type Form = star | ring | horseshoe

const spokes = 9

// Returns a tract that's a few tiles across. Its first corner is often on a tile's border, or just
// beside it.
pub fn random_tract(edit rng: random.Rng, form: Form) -> Tract {
  var outer = List<Corner>(), inner = List<Corner>()
  turn = rng.float()
  for spoke in 0..spokes {
    angle = tau * (F64(spoke) / F64(spokes) + turn)
    radius = 500 + rng.below(4500)
    inner.push(toward(angle, radius))
    outer.push(toward(angle, radius + 200 + rng.below(2500)))
  }

  rings: List<List<Corner>> = match form {
    :star => [outer]
    :ring => [outer, inner.reversed()]
    :horseshoe => [outer + inner.reversed()]
  }

  east = shift_for(edit rng, outer[0].0)
  south = shift_for(edit rng, outer[0].1)
  Tract { id: 1, rings: rings.map(ring => ring.map(((x, y)) => (x + east, y + south))) }
}

// Returns a strip that's under two units wide, with a square field at none, one or both of its
// `ends`. It's up to two tiles long, and often runs along a border or just beside it.
pub fn random_dumbbell(edit rng: random.Rng, margin: Int, ends: Int) -> Tract {
  x = shift_for(edit rng, 0)
  (north, slant) = (1 + 2 * rng.below(2000), [0, 0, 1, 700][rng.below(4)])
  south = north + 500 + 2 * rng.below(extent)
  var ring: List<Corner> = [(x, north)]
  if ends > 0 { ring.extend(field_at((x, north), -400)) }

  ring.extend([(x, north), (x + slant, south)])
  if ends > 1 { ring.extend(field_at((x + slant, south), 400)) }

  ring.push((x + slant, south))
  if rng.below(3) == 0 { ring.push((x + slant / 2 - 1, (north + south) / 2)) }

  // With no margin, a hair that's right on a border can't be told from what clipping leaves there.
  if margin == 0 and ring.any(corner => corner.0 % extent == 0) {
    return random_dumbbell(edit rng, margin, ends)
  }

  Tract { id: 1, rings: [ring] }.turned(rng.below(8), (extent / 2, extent / 2))
}

// The corners of a square that has `gate` in the middle of a side, and lies to its north or south.
fn field_at(gate: Corner, side: Int) -> List<Corner> {
  (x, y) = gate
  [(x + side / 2, y), (x + side / 2, y + side), (x - side / 2, y + side), (x - side / 2, y)]
}

// Returns one of the tract's eight turns and mirror images, which has its land on the same hand.
pub fn Tract.turned(self, way: Int, center: Corner) -> Tract {
  rings = @rings.map(ring => {
    var offsets = ring.map(((x, y)) => (x - center.0, y - center.1))
    if way >= 4 { offsets = offsets.reversed().map(((x, y)) => (-x, y)) }
    for _ in 0..way % 4 { offsets = offsets.map(((x, y)) => (-y, x)) }
    offsets.map(((x, y)) => (x + center.0, y + center.1))
  })

  Tract { ..self, rings }
}

fn toward(angle: F64, distance: Int) -> Corner {
  rounded((angle.cos() * F64(distance), angle.sin() * F64(distance)))
}

fn shift_for(edit rng: random.Rng, position: Int) -> Int {
  if rng.below(2) == 0 {
    rng.below(extent)
  } else {
    (-position).floor_mod(extent) + rng.below(5) - 2
  }
}

fn rounded(place: Place) -> Corner {
  (
    place.0.round().to_int_clamped(-1 << 31, 1 << 31),
    place.1.round().to_int_clamped(-1 << 31, 1 << 31),
  )
}

fn sides(ring: [Corner]) -> List<(Corner, Corner)> {
  List.filled_by(ring.size, at => (ring[at], ring[(at + 1) % ring.size]))
}

pub fn Tract.sides(self) -> List<(Corner, Corner)> {
  @rings.flat_map(
    ring => sides(ring).first_items(if @kind == 2 { ring.size - 1 } else { ring.size })
  )
}

pub fn Tract.twice_area(self) -> Int { @sides().sum(((a, b)) => a.0 * b.1 - b.0 * a.1) }

pub fn Tract.perimeter(self) -> F64 {
  @sides().sum(((a, b)) => F64(b.0 - a.0).hypot(F64(b.1 - a.1)))
}

pub fn Tract.has(self, place: Corner) -> Bool {
  crossings = @sides().count(
    ((a, b)) => (a.1 > place.1) != (b.1 > place.1)
      and F64(place.0 - a.0) < F64((place.1 - a.1) * (b.0 - a.0)) / F64(b.1 - a.1)
  )
  crossings % 2 == 1
}

// A server rounds where it cuts an edge and so does the program, which moves it by under 1.5 units.
pub fn Tract.has_border_at(self, place: Corner, slack: F64 = 1.5) -> Bool {
  @sides().any(((a, b)) => {
    (east, south) = (F64(b.0 - a.0), F64(b.1 - a.1))
    (x, y) = (F64(place.0 - a.0), F64(place.1 - a.1))
    if a == b { return x.hypot(y) < slack }

    along = ((x * east + y * south) / (east * east + south * south)).clamp(0.0, 1.0)
    (x - along * east).hypot(y - along * south) < slack
  })
}

// If a sharp tip only just crosses into a tile, what's there is under a unit wide, and rounds away.
pub fn Tract.has_corner(self, corner: Corner) -> Bool {
  is_by_a_cut = [corner.0, corner.1].any(position => (position + 16).floor_mod(extent) <= 32)
  if is_by_a_cut { @has_border_at(corner, 18.0) } else { @has_border_at(corner) }
}

pub fn corners_of(ring: [Edge]) -> List<Corner> {
  ring.map(edge => (edge.from.x - origin, edge.from.y - origin))
}

// Keeps the part of a ring where `depth` isn't negative.
fn clip(ring: [Place], depth: fn(Place) -> F64) -> List<Place> {
  var kept = List<Place>()
  for at, a in ring {
    b = ring[(at + 1) % ring.size]
    if depth(a) >= 0.0 { kept.push(a) }
    if (depth(a) >= 0.0) != (depth(b) >= 0.0) {
      share = depth(a) / (depth(a) - depth(b))
      kept.push((a.0 + (b.0 - a.0) * share, a.1 + (b.1 - a.1) * share))
    }
  }

  kept
}

// Keeps the part of a line that's from `low` to `high` both ways.
fn clip_side(a: Corner, b: Corner, low: F64, high: F64) -> (Corner, Corner)? {
  (x, y, east, south) = (F64(a.0), F64(a.1), F64(b.0 - a.0), F64(b.1 - a.1))
  var enters = 0.0, leaves = 1.0
  for (start, step) in [(x, east), (y, south)] {
    if step != 0.0 {
      enters = max(enters, min((low - start) / step, (high - start) / step))
      leaves = min(leaves, max((low - start) / step, (high - start) / step))
    } else if start < low or high < start {
      return none
    }
  }

  if enters > leaves { return none }

  (
    rounded((x + enters * east, y + enters * south)),
    rounded((x + leaves * east, y + leaves * south)),
  )
}

// Returns what a server draws of the tract in one tile, counting from that tile's corner.
pub fn Tract.cut(self, tile: Tile, margin: Int) -> Tract {
  (left, top) = (tile.x * extent - origin, tile.y * extent - origin)
  (low, high) = (F64(-margin), F64(extent + margin))
  if @kind != 3 {
    parts = @sides().filter_map(((a, b)) => {
      (from, to) = try clip_side((a.0 - left, a.1 - top), (b.0 - left, b.1 - top), low, high)
      path: List<Corner> = if @kind == 1 { [from] } else { [from, to] }
      path
    })

    return Tract { ..self, rings: parts }
  }

  rings = @rings.map(ring => {
    places = ring.map(((x, y)) => (F64(x - left), F64(y - top)))
    column = clip(clip(places, place => place.0 - low), place => high - place.0)
    clip(clip(column, place => place.1 - low), place => high - place.1).map(place => rounded(place))
  })

  Tract { ..self, rings: rings.filter(ring => ring.size >= 3) }
}

// True if `tile` is drawn with a clear piece of the tract inside `neighbor`.
pub fn Tract.shows_in_margin(self, tile: Tile, neighbor: Tile) -> Bool {
  (left, top) = (tile.x * extent - origin, tile.y * extent - origin)
  rings = @cut(tile, 64).rings.map(ring => ring.map(((x, y)) => (x + left, y + top)))
  Tract { ..self, rings }.cut(neighbor, -6).twice_area() > 200
}

pub fn draw(tracts: [Tract], tile: Tile, margin: Int = 64) -> List<u8> {
  var layers = Map<Text, List<Drawing>>()
  for tract in tracts {
    Tract { id, attributes, numbers, kind, .. } = tract
    var drawing = Drawing { id, rings: tract.cut(tile, margin).rings, attributes, numbers, kind }
    if tract.edition is some(edition) { drawing.attributes.push(("edition", edition)) }
    if not drawing.rings.is_empty() { layers.get_or_insert(tract.layer, []).push(drawing) }
  }

  var bytes = List<u8>()
  for name, drawings in layers { bytes += tile_writer.layer(name, extent, drawings) }
  bytes
}

pub fn serve(tracts: [Tract], tile: Tile, margin: Int = 64) -> Answer {
  answer_of(draw(tracts, tile, margin), tile)
}

pub fn area_of(rectangle: Rectangle) -> Bounds {
  (west, north, east, south) = rectangle
  units = Units { zoom, extent }
  Bounds {
    low: units.to_map(point(origin + west, origin + north)),
    high: units.to_map(point(origin + east, origin + south)),
  }
}

// A small site around the tract's second corner.
pub fn Tract.site(self) -> Rectangle {
  (x, y) = @rings[0][1]
  (x - 100, y - 100, x + 100, y + 100)
}

pub fn gather_from(site: Rectangle, answer: fn(Tile) -> Answer) -> Atlas {
  atlas.gather(
    zoom,
    [area_of(site)],
    part_gap: 0,
    max_tiles: 1000,
    tiles => tiles.map(tile => answer(tile)),
  )
}
