import ./county { plain_schema }
import ./geometry { bounds_of }
import ./outline { join }
import ./shapes { rectangle }
import ./tile_writer { Drawing, layer }
import ./tracts { box }

fn sheet_of(drawings: [Drawing], schema: Schema = plain_schema) -> Sheet {
  read(layer("lots", 100, drawings), none, Tile { x: 5, y: 7 }, 16, schema)
}

fn reaches_of(take rings: List<List<(Int, Int)>>) -> List<(Int, Int)> {
  sheet_of([Drawing { id: 1, rings }]).pieces[0].reaches.map(tile => (tile.x, tile.y))
}

test "a piece is placed on the map, without its margin" {
  lot = Drawing { id: 3, rings: [box(90, 10, 108, 20)], attributes: [("edition", "2026")] }
  piece = sheet_of([lot]).pieces[0]
  expect piece.key == Key { layer: "lots", id: :named("3") } and piece.edition == "2026"
  expect join([piece.land]) == [rectangle(590, 710, 600, 720)]
}

test "a piece reaches the tiles that it touches, or is drawn in" {
  expect reaches_of([box(1, 1, 99, 99)]).is_empty()
  expect reaches_of([box(90, 10, 100, 20)]) == [(6, 7)]
  expect reaches_of([[(50, 0), (60, 9), (40, 9)]]) == [(5, 6)]
  expect reaches_of([box(0, 90, 10, 100)]) == [(4, 7), (4, 8), (5, 8)]
  expect reaches_of([box(80, 10, 95, 20), box(103, 10, 108, 20)]) == [(6, 7)]
  expect reaches_of([box(-8, -8, 108, 108)]).size == 8
  expect reaches_of([box(80, 10, 95, 20), box(95, 15, each(100, 108), 15)]) == [(6, 7)]
  expect reaches_of([box(80, 10, 95, 20), box(103, 10, 103, 20)]) == [(6, 7)]
}

test "a hair with no land is boxed where it's drawn, and not by its whole tile" {
  piece = sheet_of([Drawing { id: 1, rings: [[(90, 10), (140, 59), (140, 60)]] }]).pieces[0]
  expect piece.land.is_empty()
  expect piece.bounds == piece.units.bounds_to_map(shapes.bounds(590, 710, 600, 760))
  expect piece.drawn_bounds == piece.units.bounds_to_map(shapes.bounds(590, 710, 640, 760))
}

test "what's only in the margin isn't a piece" {
  expect sheet_of([Drawing { id: 1, rings: [box(100, 10, 108, 20)] }]).pieces.is_empty()
}

test "a polygon with more land than its tile is refused" {
  expect sheet_of([
    Drawing { id: 1, rings: [box(0, 0, 100, 100), box(1, 1, 2, 2)] },
  ]) fails :bad_polygon
}

test "an id can come from an attribute, and polygons without one are kept apart" {
  rings: List<List<(Int, Int)>> = [box(1, 1, 9, 9)]
  drawings = [
    Drawing { id: 0, rings, attributes: [("apn", "12-A")] },
    Drawing { id: none, rings, attributes: [("apn", "")] },
  ]
  tile = Tile { x: 5, y: 7 }
  expect sheet_of(drawings).pieces.map(piece => piece.key.id)
    == [:unnamed(tile, 0), :unnamed(tile, 1)]
  expect sheet_of(drawings, Schema { ..plain_schema, id_field: "apn" }).pieces
      .map(piece => piece.key.id)
    == [:named("12-A"), :unnamed(tile, 1)]
}

test "other layers are left out, and lines are noted" {
  drawings = [Drawing { id: 1, rings: [box(1, 1, 9, 9)] }, Drawing { id: 2, rings: [], kind: 2 }]
  expect sheet_of(drawings).layers_with_lines == ["lots"]
  expect sheet_of(drawings, Schema { ..plain_schema, layers: ["flood"] })
    == Sheet { edition: none, layer_names: ["lots"] }
}

test "a broken polygon spoils its tile in any layer, but a broken line doesn't" {
  schema = Schema { ..plain_schema, layers: [each("lots", "flood")] }
  expect sheet_of([Drawing { id: 1, rings: [[(1, 1)]] }], schema) fails :bad_polygon

  too_long = Drawing { id: 1, rings: [[(1 << 30, 0), (1 << 31, 0)]], kind: 2 }
  expect sheet_of([too_long], schema).pieces.is_empty()
}

fn with_rules(lines: Str) -> Schema {
  Schema { ..plain_schema, rules: rules.read("name,layer,attribute,value,setback_m\n{lines}") }
}

test "a piece knows each rule that picked it" {
  schema = with_rules("a,lots,zone,AE,\nb,lots,zone,X,\nc,lots,,,")
  sheet =
    sheet_of([Drawing { id: 1, rings: [box(1, 1, 9, 9)], attributes: [("zone", "AE")] }], schema)
  expect sheet.pieces.map(piece => piece.picked_by) == [[0, 2]]
}

test "a feature that no rule picks leaves no trace, even if it's broken" {
  drawings = [
    Drawing { id: 1, rings: [box(50, 50, 108, 60)], attributes: [("zone", "X"), ("edition", "2")] },
    Drawing { id: 2, rings: [[(1, 1)]] },
    Drawing { id: 3, rings: [[(1, 1), (108, 1)]], kind: 2 },
    Drawing { id: 4, rings: [[(1, 1)]], attributes: [("zone", "AE")], kind: 0 },
    Drawing { id: 5, rings: [], attributes: [("zone", "AE")] },
  ]
  expect sheet_of(drawings, with_rules(each("a,lots,zone,AE,", "a,flood,,,")))
    == Sheet { edition: none, layer_names: ["lots"] }
}

test "a hair with no land still has a setback" {
  hair = Drawing { id: 1, rings: [[(90, 10), (140, 59), (140, 60)]] }
  piece = sheet_of([hair], with_rules("a,lots,,,10")).pieces[0]
  expect piece.land.is_empty()
  expect bounds_of(piece.rim) == piece.units.bounds_to_map(shapes.bounds(590, 710, 640, 760))
}

test "a line may be drawn far off the map" {
  far = (1 << 31) - 1
  bytes = layer("lots", each(1, 100), [
    Drawing { id: 1, rings: [[(-far, 0), (0, 0), (far, 1)]], kind: 2 },
  ])
  sheet = read(bytes, none, Tile { x: 0, y: 0 }, each(0, 16), with_rules("a,lots,,,500"))
  expect sheet.pieces.size == 1 and sheet.pieces[0].rim.size == 2
}

test "a broken line spoils its tile if it's picked" {
  too_long = Drawing { id: 1, rings: [[(1 << 30, 0), (1 << 31, 0)]], kind: 2 }
  expect sheet_of([too_long], with_rules("a,lots,,,5")) fails :bad_line
}
