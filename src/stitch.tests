import ./atlas { Answer }
import ./county { Plot, answer_of, draw, tile_at }

const site = (10, 10, 40, 40)

// This runs through the first three tiles of the top row.
fn long_lot(take edition: Text? = none) -> Plot {
  Plot { id: 1, rectangles: [(20, 20, 250, 30)], edition }
}

fn served(plot: Plot, tile: Tile, take edition: Text? = none) -> Answer {
  answer_of(draw([plot], tile), tile, edition)
}

fn stitched_from(serve: fn(Tile) -> Answer) -> Stitched {
  all = stitch_all(county.gather_from(site, serve))
  expect all.size == 1
  all[0]
}

test "a whole parcel has no flaw, and has its edition" {
  by_attribute = stitched_from(tile => served(long_lot("2026"), tile))
  expect by_attribute.flaw is none and by_attribute.edition == "2026"
  expect outline.twice_joined_area(by_attribute.rings) == 2 * 2300

  by_header = stitched_from(tile => served(long_lot(), tile, "May"))
  expect by_header.flaw is none and by_header.edition == "May"
}

test "a missing tile is a flaw" {
  gap = tile_at(each(1, 2), 0)
  parcel =
    stitched_from(tile => if tile == gap { :missing("404") } else { served(long_lot(), tile) })
  expect parcel.flaw == :missing_tile(gap.name(16), "404")
}

test "pieces from different editions are a flaw, by their attributes or their headers" {
  last = tile_at(2, 0)
  other: Text? = each(none, some("2027"))
  by_attribute =
    stitched_from(tile => served(long_lot(if tile == last { other } else { "2026" }), tile))
  expect by_attribute.flaw == :mixed_editions("2026", other) and by_attribute.edition is none

  by_header =
    stitched_from(tile => served(long_lot(), tile, if tile == last { other } else { "2026" }))
  expect by_header.flaw == :mixed_editions("2026", other)
}

test "a parcel that ends on a border needs the next tile, from the same edition" {
  lot = Plot { id: 1, rectangles: [(20, 20, 100, 30)] }
  (next, status): (Answer, Str?) = each(
    (answer_of([], tile_at(1, 0)), none),
    (served(lot, tile_at(1, 0), "2026"), none),
    (answer_of([], tile_at(1, 0), "2027"), some("mixed_editions")),
    (Answer.missing("404"), some("missing_tile")),
  )
  parcel =
    stitched_from(tile => if tile == tile_at(0, 0) { served(lot, tile, "2026") } else { next })
  expect parcel.flaw.map(flaw => flaws.status_of(flaw)) == status
}

test "parcels are in the order of their numbers" {
  plots = [10, 9, 100].map(id => Plot { id, rectangles: [(20, 20, 30, 30)] })
  expect stitch_all(county.gather(site, plots)).map(each => each.key.id.name())
    == ["9", "10", "100"]
}
