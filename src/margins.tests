import ./county { answer_of, tile_at }
import ./tile_writer { Drawing }
import ./tracts { Corner, Tract, box }

// Two tiles side by side each have a zone with no id, made of these rings.
fn is_refused(
  take west: List<List<Corner>>,
  take east: List<List<Corner>>,
  margin: Int = 64,
) -> Bool {
  atlas = tracts.gather_from((1000, 1000, 6000, 3000), tile => {
    zone = Tract { id: none, rings: if tile == tile_at(0, 0) { west } else { east } }
    tracts.serve([zone], tile, margin)
  })

  not unmet(atlas).is_empty()
}

fn zone_down_to(south: Int) -> List<List<Corner>> { [box(2000, 1000, 5000, south)] }

test "a margin of 6 units shows that a piece was dropped" {
  expect is_refused(zone_down_to(3000), [], margin: 6)
  expect not is_refused(zone_down_to(3000), zone_down_to(3000), each(0, 1, 4, 6, 5000))
}

test "two tiles may differ by 4 units, and no more" {
  difference = each(-6..=6)
  expect is_refused(zone_down_to(3000), zone_down_to(3000 + difference)) == (difference.abs() > 4)
}

test "the middle of a cut has to be met too" {
  expect is_refused(zone_down_to(3000), [box(2000, 1000, 5000, 1900), box(2000, 2100, 5000, 3000)])
}

test "a sliver that's one unit wide may round away" {
  expect not is_refused(zone_down_to(1001), [])
  expect is_refused(zone_down_to(1002), [])
}

test "a tile may be only a few units across" {
  bytes = tile_writer.layer("flood", each(1..10), [Drawing { id: 1, rings: [box(-9, -9, 20, 20)] }])
  expect answer_of(bytes, tile_at(0, 0)) is :sheet(sheet) and sheet.pieces.size == 1
}
