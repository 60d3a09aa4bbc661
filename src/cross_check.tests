import random
import ./county { answer_of, tile_at }
import ./rules
import ./sheet { Schema }
import ./tile_writer { Drawing }
import ./tracts { Corner, Form, Tract, box }

// Two tiles side by side each have a zone with no id, made of these rings.
fn is_refused(
  take west: List<List<Corner>>,
  take east: List<List<Corner>>,
  margin: Int = 64,
) -> Bool {
  atlas = tracts.gather_from((1000, 1000, 6000, 3000), tile => {
    zone = Tract { id: none, rings: if tile == tile_at(0, 0) { west } else { east } }
    tracts.serve([zone], tile, margin)
  })

  not unmet(atlas).is_empty()
}

fn zone_down_to(south: Int) -> List<List<Corner>> { [box(2000, 1000, 5000, south)] }

test "a margin of 6 units shows that a piece was dropped" {
  expect is_refused(zone_down_to(3000), [], margin: 6)
  expect not is_refused(zone_down_to(3000), zone_down_to(3000), each(0, 1, 4, 6, 5000))
}

test "two tiles may differ by 4 units, and no more" {
  difference = each(-6..=6)
  expect is_refused(zone_down_to(3000), zone_down_to(3000 + difference)) == (difference.abs() > 4)
}

test "the middle of a cut has to be met too" {
  expect is_refused(zone_down_to(3000), [box(2000, 1000, 5000, 1900), box(2000, 2100, 5000, 3000)])
}

test "a sliver that's one unit wide may round away" {
  expect not is_refused(zone_down_to(1001), [])
  expect is_refused(zone_down_to(1002), [])
}

test "a part whose windings cancel isn't a sliver" {
  expect is_refused([[(4110, 1000), (4150, 1000), (4110, 1400), (4150, 1400)]], [])
}

test "a tile may be only a few units across" {
  bytes = tile_writer.layer("flood", each(1..10), [Drawing { id: 1, rings: [box(-9, -9, 20, 20)] }])
  expect answer_of(bytes, tile_at(0, 0)) is :sheet(sheet) and sheet.pieces.size == 1
}

// True if some of the feature is in the tile, or within `reach` of it.
fn is_in(feature: Tract, tile: Tile, reach: Int) -> Bool {
  part = feature.cut(tile, reach)
  if feature.kind == 3 { part.twice_area() > 0 } else { not part.rings.is_empty() }
}

test "whatever the margin, a 404 is doubted if a polygon or a line goes on in it, and not if it's clear" (
  seed: u64,
  form: Form,
  is_line: Bool,
  has_id: Bool,
) {
  var rng = random.new(seed)
  margin = [0, 0, 1, 4, 8, 64][rng.below(6)]
  tract = tracts.random_tract(edit rng, form)
  feature = Tract { ..tract, id: if has_id { 1 } else { none }, kind: if is_line { 2 } else { 3 } }

  everywhere = (-9000, -9000, 13_000, 13_000)
  tiles = mercator.tiles_under(tracts.area_of(everywhere), county.zoom)
  crossed = tiles.filter(tile => is_in(feature, tile, -20))
  lost: List<Tile> = if crossed.size > 1 { [crossed[rng.below(crossed.size)]] } else { [] }

  picking = rules.read("name,layer,attribute,value,setback_m\nall,parcels,,,15")
  schema = Schema { ..county.plain_schema, rules: picking }
  atlas = tracts.gather_from(everywhere, tile => {
    if lost.has(tile) or not is_in(feature, tile, 20) { return :not_found(none) }

    answer_of(tracts.draw([feature], tile, margin), tile, schema: schema)
  })

  expect Set.of(unmet(atlas).map(continuation => continuation.into)) == Set.of(lost)
}
