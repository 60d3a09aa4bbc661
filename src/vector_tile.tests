import ./shapes { polygon }
import ./tile_writer { Drawing, bytes_field, layer, number_field, packed_field }

test "the multipolygon in the format's specification" {
  commands: List<u32> = [9, 0, 0, 26, 20, 0, 0, 20, 19, 0, 15]
    + [9, 22, 2, 26, 18, 0, 0, 18, 17, 0, 15]
    + [9, 4, 13, 26, 0, 8, 8, 0, 0, 7, 15]
  expect read_polygon(commands)
    == polygon([(0, 0), (10, 0), (10, 10), (0, 10)])
      + polygon([(11, 11), (20, 11), (20, 20), (11, 20)])
      + polygon([(13, 13), (13, 17), (17, 17), (17, 13)])
}

fn sample() -> List<u8> {
  lot = Drawing { id: 7, rings: [[(-3, 0), (9, 0), (9, 600)]], attributes: [("apn", "12-A")] }
  layer("lots", 512, [lot, Drawing { id: none, rings: [], kind: 2 }])
}

test "a layer has its name, its extent and its features" {
  lot = Feature {
    id: 7,
    attributes: Map.of_pairs([("apn", "12-A")]),
    geometry: :polygon(polygon([(-3, 0), (9, 0), (9, 600)])),
  }

  line = Feature { id: none, attributes: Map(), geometry: :other }
  expect decode(sample()) == [Layer { name: "lots", extent: 512, features: [lot, line] }]
  expect decode([]).is_empty()
}

test "a polygon that runs the old way round has a positive area" {
  expect twice_area(read_polygon([9, 0, 0, 18, 0, 20, 20, 0, 15])) == 100
}

test "numbers become text" {
  expect read_value(number_field(4, -5)) == "-5" and read_value(number_field(5, 2026)) == "2026"
  expect read_value(number_field(6, 9)) == "-5" and read_value(number_field(7, 1)) == "true"
  expect read_value([0x19, 0, 0, 0, 0, 0, 0xa8, 0x9f, 0x40]) == "2026"
  expect read_value([0x15, 0, 0, 0xc0, 0x3f]) == "1.5"
}

test "a layer that's cut short anywhere is refused" {
  tile = sample()
  expect decode(tile[..each(1..tile.size)]) fails :not_a_tile
}

test "what isn't a tile is refused" {
  expect decode(each("<html>Sorry</html>", `{"error":1}`, "Not found", "hi")) fails :not_a_tile
  expect decode([0x1f, 0x8b, 8, 0]) fails :gzip
  expect decode(layer("lots", 0, [])) fails :bad_layer
  expect decode(bytes_field(3, number_field(15, 2))) fails :bad_layer
  expect read_feature(packed_field(2, [0, 1]), ["key"], ["value"]) fails Damage.bad_attribute
}

test "a ring has to be whole, and has to stay within 32 bits" {
  expect read_polygon([9, 0, 0, 18, 0, 20, 20, 0]) fails :bad_polygon
  expect read_polygon([9, 0, 0, 0xffff_fffa, 0, 20, 15]) fails :bad_polygon
  expect read_polygon([9, 0xffff_fffe, 0, 18, 2, 0, 0, 2, 15]) fails :bad_polygon
}

test "a damaged byte never crashes the reader" (position: u16, byte: u8) {
  var tile = sample()
  tile[Int(position) % tile.size] = byte
  _ = decode(tile) catch _ {}
}
