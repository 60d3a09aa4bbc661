// Reads a Mapbox Vector Tile, by version 2.1 of its specification.
import leb128
import ./geometry { Edge, Point, loop_through, twice_area }
import ./protobuf

// The number of units along a tile's side.
pub type Extent = Int where 1 <= it < 1 << 32

pub data Layer { name: Text, extent: Extent, features: List<Feature> }

// `commands` are only read by `shape`, so that a feature which nobody wants can't spoil its tile.
pub data Feature { id: u64?, attributes: Map<Text, Value>, kind: Kind, commands: List<u32> }

pub type Kind = polygon | line | point | unknown

pub type Value = string(Text) | float(F32) | double(F64) | integer(i128) | boolean(Bool)

pub fn Value.text(self) -> Text {
  match self {
    :string(text) => text
    :float(number) => "{number}"
    :double(number) => "{number}"
    :integer(number) => "{number}"
    :boolean(is_true) => "{is_true}"
  }
}

pub table Damage | message: Str {
  not_a_tile     | "it isn't a vector tile, or is cut short"
  gzip           | "it's gzipped, but has no Content-Encoding header to say so"
  bad_layer      | "a layer has no name, a bad extent or an unknown version"
  bad_attribute  | "a feature has a broken attribute"
  bad_polygon    | "a polygon is broken"
  bad_line       | "a line or a point is broken"
}

// No bytes at all make a tile with nothing in it.
pub fn decode(tile: [u8]) -> List<Layer> fails Damage {
  if tile.be16(0) == 0x1f8b { fail Damage.gzip }

  layers = read_layers(tile) catch protobuf.Malformed(_) { fail Damage.not_a_tile }

  // Otherwise a stray message that happens to parse would pass for an empty tile.
  if layers.is_empty() and not tile.is_empty() { fail Damage.not_a_tile }
  layers
}

fn read_layers(tile: [u8]) -> List<Layer> {
  var layers = List<Layer>()
  for field in protobuf.fields(tile) {
    if field.number == 3 { layers.push(read_layer(field.value.message())) }
  }

  layers
}

fn read_layer(message: [u8]) -> Layer {
  fields = protobuf.fields(message)
  var name: Text? = none, extent: Extent = 4096, keys = List<Text>(), values = List<Value>()
  for field in fields {
    match field.number {
      1 => name = field.value.string()
      3 => keys.push(field.value.string())
      4 => values.push(read_value(field.value.message()))
      5 => extent = Extent.of(field.value.number()) else fail Damage.bad_layer
      15 => if field.value.number() is not 1 | 2 { fail Damage.bad_layer }
      else => {}
    }
  }

  // Features usually come before the keys and values that they refer to.
  var features = List<Feature>()
  for field in fields {
    if field.number == 2 {
      features.push(read_feature(field.value.message(), keys, values))
    }
  }

  Layer { name: name else fail Damage.bad_layer, extent, features }
}

fn read_value(message: [u8]) -> Value {
  for field in protobuf.fields(message) {
    match (field.number, field.value) {
      (1, :bytes(_)) => return :string(field.value.string())
      (2, :fixed32(bits)) => return :float(F32.from_bits(bits))
      (3, :fixed64(bits)) => return :double(F64.from_bits(bits))
      (4, :varint(number)) => return :integer(Int.wrap(number))
      (5, :varint(number)) => return :integer(number)
      (6, :varint(number)) => return :integer(leb128.from_zigzag(number))
      (7, :varint(number)) => return :boolean(number != 0)
      else => {}
    }
  }

  fail Damage.bad_attribute
}

fn read_feature(message: [u8], keys: [Text], values: [Value]) -> Feature {
  var id: u64? = none, tags = List<u32>(), kind = Kind.unknown, commands = List<u32>()
  for field in protobuf.fields(message) {
    match field.number {
      1 => id = field.value.number()
      2 => tags.append(field.value.numbers())
      3 => kind = kind_of(field.value.number())
      4 => commands.append(field.value.numbers())
      else => {}
    }
  }

  var attributes = Map<Text, Value>()
  for tag in tags.chunks(2) {
    [key_index, value_index] = tag else fail Damage.bad_attribute
    key = keys.get(key_index) else fail Damage.bad_attribute
    attributes[key] = values.get(value_index) else fail Damage.bad_attribute
  }

  Feature { id, attributes, kind, commands }
}

table kind_of(number: u64) -> Kind {
  1    => :point
  2    => :line
  3    => :polygon
  else => :unknown
}

// Coordinates count from the tile's northwest corner. `Edge.is_dot` says how points and lines are
// kept as edges.
pub fn Feature.shape(self) -> List<Edge> fails Damage {
  match @kind {
    :polygon => read_polygon(@commands)
    :line | :point => read_paths(@commands)
    :unknown => []
  }
}

// A command has its kind in the low three bits, and a count of points above them.
const move_to_one_point = 9
const move_to = 1
const line_to = 2
const close_path = 15

fn read_polygon(commands: [u32]) -> List<Edge> {
  var shape = List<Edge>(), pen = Point { x: 0, y: 0 }, first_area: i128 = 0, rest = commands
  while not rest.is_empty() {
    [move, east, south, line, ..] = rest else fail Damage.bad_polygon
    end = 4 + 2 * Int(line >> 3)
    if move != move_to_one_point or (line & 7) != line_to or rest.get(end) != close_path {
      fail Damage.bad_polygon
    }

    pen = moved(pen, east, south) else fail Damage.bad_polygon
    var corners: List<Point> = [pen]
    for at in 4..end by 2 {
      pen = moved(pen, rest[at], rest[at + 1]) else fail Damage.bad_polygon
      corners.push(pen)
    }

    ring = loop_through(corners)
    if first_area == 0 { first_area = twice_area(ring) }
    shape.append(ring)
    rest = rest[end + 1..]
  }

  // Version 1 let the outside ring, which comes first, run either way.
  if first_area < 0 { shape.map(edge => edge.reversed()) } else { shape }
}

fn read_paths(commands: [u32]) -> List<Edge> {
  var edges = List<Edge>(), pen = Point { x: 0, y: 0 }, rest = commands
  while rest.first() is some(command) {
    end = 1 + 2 * Int(command >> 3)
    is_line = (command & 7) == line_to and not edges.is_empty()
    if end > rest.size or not (is_line or (command & 7) == move_to) { fail Damage.bad_line }

    for at in 1..end by 2 {
      to = moved(pen, rest[at], rest[at + 1]) else fail Damage.bad_line
      edges.push(Edge { from: if is_line { pen } else { to }, to })
      pen = to
    }

    rest = rest[end..]
  }

  edges
}

// Returns none for a place that doesn't fit in 32 bits.
fn moved(pen: Point, east: u32, south: u32) -> Point? {
  x = try i32.of(pen.x + leb128.from_zigzag(east))
  y = try i32.of(pen.y + leb128.from_zigzag(south))
  Point { x, y }
}
