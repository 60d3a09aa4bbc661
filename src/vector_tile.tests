import ./shapes { point, polygon }
import ./tile_writer { Drawing, bytes_field, layer, number_field, packed_field }

test "the multipolygon in the format's specification" {
  commands: List<u32> = [9, 0, 0, 26, 20, 0, 0, 20, 19, 0, 15]
    + [9, 22, 2, 26, 18, 0, 0, 18, 17, 0, 15]
    + [9, 4, 13, 26, 0, 8, 8, 0, 0, 7, 15]
  expect read_polygon(commands)
    == polygon([(0, 0), (10, 0), (10, 10), (0, 10)])
      + polygon([(11, 11), (20, 11), (20, 20), (11, 20)])
      + polygon([(13, 13), (13, 17), (17, 17), (17, 13)])
}

fn sample() -> List<u8> {
  lot = Drawing { id: 7, rings: [[(-3, 0), (9, 0), (9, 600)]], attributes: [("apn", "12-A")] }
  layer("lots", 512, [lot, Drawing { id: none, rings: [[(1, 2), (3, 4)]], kind: 2 }])
}

fn edge(from: (Int, Int), to: (Int, Int)) -> Edge {
  Edge { from: point(from.0, from.1), to: point(to.0, to.1) }
}

test "a layer has its name, its extent and its features" {
  expect decode(sample()) is [Layer { name: "lots", extent: 512, features: [lot, line] }]
    and (lot.id, lot.kind, line.id, line.kind) == (7, :polygon, none, :line)
    and lot.attributes == Map.of_pairs([("apn", Value.string("12-A"))])
    and lot.shape() == polygon([(-3, 0), (9, 0), (9, 600)])
    and line.attributes.is_empty()
    and line.shape() == [edge((1, 2), (1, 2)), edge((1, 2), (3, 4))]
  expect decode([]).is_empty()
}

test "a polygon that runs the old way round has a positive area" {
  expect twice_area(read_polygon([9, 0, 0, 18, 0, 20, 20, 0, 15])) == 100
}

test "the multipoint and the multiline in the format's specification" {
  expect read_paths([17, 10, 14, 3, 9]) == [edge((5, 7), (5, 7)), edge((3, 2), (3, 2))]
  expect read_paths([9, 4, 4, 18, 0, 16, 16, 0, 9, 17, 17, 10, 4, 8]) == [
    edge((2, 2), (2, 2)),
    edge((2, 2), (2, 10)),
    edge((2, 10), (10, 10)),
    edge((1, 1), (1, 1)),
    edge((1, 1), (3, 5)),
  ]
}

test "a line has to have a start and all its corners, and to stay within 32 bits" {
  commands: List<u32> =
    each([10, 4, 4], [9, 4, 4, 18, 0, 16], [9, 4, 4, 10, 2, 2, 15], [9, 0xffff_fffe, 0, 10, 2, 0])
  expect read_paths(commands) fails :bad_line
}

fn text_of(value: [u8]) -> Text { read_value(value).text() }

test "numbers become text" {
  expect text_of(number_field(4, -5)) == "-5" and text_of(number_field(5, 2026)) == "2026"
  expect text_of(number_field(6, 9)) == "-5" and text_of(number_field(7, 1)) == "true"
  expect text_of([0x19, 0, 0, 0, 0, 0, 0xa8, 0x9f, 0x40]) == "2026"
  expect text_of([0x15, 0, 0, 0xc0, 0x3f]) == "1.5"
}

test "a layer that's cut short anywhere is refused" {
  tile = sample()
  expect decode(tile[..each(1..tile.size)]) fails :not_a_tile
}

test "what isn't a tile is refused" {
  expect decode(each("<html>Sorry</html>", `{"error":1}`, "Not found", "hi")) fails :not_a_tile
  expect decode([0x1f, 0x8b, 8, 0]) fails :gzip
  expect decode(layer("lots", 0, [])) fails :bad_layer
  expect decode(bytes_field(3, number_field(15, 2))) fails :bad_layer
  expect read_feature(
    packed_field(2, [0, 1]),
    ["key"],
    [:string("value")],
  ) fails Damage.bad_attribute
}

test "a ring has to be whole, and has to stay within 32 bits" {
  expect read_polygon([9, 0, 0, 18, 0, 20, 20, 0]) fails :bad_polygon
  expect read_polygon([9, 0, 0, 0xffff_fffa, 0, 20, 15]) fails :bad_polygon
  expect read_polygon([9, 0xffff_fffe, 0, 18, 2, 0, 0, 2, 15]) fails :bad_polygon
}

test "a damaged byte never crashes the reader" (position: u16, byte: u8) {
  var tile = sample()
  tile[Int(position) % tile.size] = byte
  _ = decode(tile).flat_map(layer => layer.features.map(feature => feature.shape())) catch _ {}
}
