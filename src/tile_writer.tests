// Writes vector tiles, for tests.
import cursor
import leb128

// With `kind` 2 the rings are lines, and with 1 each is a point.
pub data Drawing {
  id: Int?,
  rings: List<List<(Int, Int)>>,
  attributes: List<(Text, Text)> = [],
  numbers: List<(Text, Int)> = [],  // More attributes.
  kind: Int = 3,
}

pub fn number_field(number: Int, value: Int) -> List<u8> {
  var out = List<u8>()
  leb128.put(edit out, u64(number * 8))
  leb128.put(edit out, u64.wrap(value))
  out
}

pub fn bytes_field(number: Int, value: [u8]) -> List<u8> {
  var out = List<u8>()
  leb128.put(edit out, u64(number * 8 + 2))
  cursor.put_length_prefixed(edit out, value)
  out
}

pub fn packed_field(number: Int, values: [Int]) -> List<u8> {
  var packed = List<u8>()
  for value in values { leb128.put(edit packed, u64(value)) }
  bytes_field(number, packed)
}

// Returns a tile with one layer. Tiles can be added together.
pub fn layer(name: Str, extent: Int, drawings: [Drawing]) -> List<u8> {
  var out = number_field(15, 2) + bytes_field(1, name), attributes = List<(Text, List<u8>)>()
  for drawing in drawings {
    var feature = List<u8>(), tags = List<Int>()
    if drawing.id is some(id) { feature += number_field(1, id) }
    encoded = drawing.attributes.map(((key, text)) => (key, bytes_field(1, text)))
      + drawing.numbers.map(((key, number)) => (key, number_field(4, number)))
    for attribute in encoded {
      tags.extend([attributes.size, attributes.size])
      attributes.push(attribute)
    }

    feature += packed_field(2, tags) + number_field(3, drawing.kind)
    out += bytes_field(2, feature + packed_field(4, commands(drawing)))
  }

  for (key, value) in attributes { out += bytes_field(3, key) + bytes_field(4, value) }

  bytes_field(3, out + number_field(5, extent))
}

fn commands(drawing: Drawing) -> List<Int> {
  var out = List<Int>(), pen = (0, 0)
  for ring in drawing.rings {
    for at, (x, y) in ring {
      if at == 0 { out.push(9) }
      if at == 1 { out.push((ring.size - 1) * 8 + 2) }
      out.extend([Int(leb128.zigzag(x - pen.0)), Int(leb128.zigzag(y - pen.1))])
      pen = (x, y)
    }

    if drawing.kind == 3 { out.push(15) }
  }

  out
}
