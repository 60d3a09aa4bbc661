import ./atlas { Answer }
import ./county { Plot, Rectangle, answer_of, area_of, draw, tile_at }
import ./tile_writer { Drawing }

// It's 100 by 20 units, and lies in two tiles.
const lot = (50, 20, 150, 40)

fn one_unit() -> Cell { mercator.map_size / (county.extent << county.zoom) }

fn verdict_of(parcel: Rectangle, zones: Atlas, cell: Cell = one_unit()) -> Verdict {
  parcels = stitch.stitch_all(county.gather(parcel, [Plot { id: 1, rectangles: [parcel] }]))
  measure(parcels[0], Restrictions.of(zones, stitch.stitch_all(zones)), cell)
}

fn is_open_share(verdict: Verdict, part: Int, whole: Int) -> Bool {
  verdict is :measured(areas, _) and areas.open.units == areas.whole.units * part / whole
}

fn flood(rectangle: Rectangle, take edition: Text? = none) -> Plot {
  Plot { id: 1, rectangles: [rectangle], layer: "flood", edition }
}

fn served(plot: Plot, tile: Tile, take edition: Text? = none) -> Answer {
  answer_of(draw([plot], tile), tile, edition)
}

test "a parcel with no restriction is all open" {
  // A unit is 6.1150 m from west to east, and 6.0740 m from north to south.
  expect verdict_of(lot, county.gather(lot, [])) is :measured(areas, [])
    and areas.whole == 74_284.88
    and areas.open == areas.whole
}

test "land that's both flooded and under a strip is subtracted once" {
  verdict = verdict_of(lot, county.gather(lot, [
    flood((0, 0, 110, 90)),
    Plot { id: none, rectangles: [(0, 25, 300, 30)], layer: "utility" },
    Plot { id: 1, rectangles: [(150, 0, 160, 90)], layer: "next door" },
  ]))
  expect is_open_share(verdict, 40 * 15, 2000)
  expect verdict is :measured(_, layers) and layers == ["flood", "utility"]
}

test "restrictions may have another zoom and extent" {
  west_half = Drawing { id: 1, rings: [[(0, 0), (2048, 0), (2048, 2048), (0, 2048)]] }
  bytes = tile_writer.layer("flood", 4096, [west_half])
  schema = sheet.Schema { layers: [], id_field: none, edition_field: "edition" }
  zones = atlas.gather(15, [area_of(lot)], tiles => tiles.map(tile => {
    sent = if tile == Tile { x: 1 << 14, y: 1 << 14 } { bytes } else { [] }
    :sheet(sheet.read(sent, none, tile, 15, schema) catch e { panic("{e.message}") })
  }))

  expect is_open_share(verdict_of(lot, zones), 1, 2)
}

test "trouble with the restrictions under a parcel leaves it without an area" {
  river = (0, 0, 900, 30)
  east = tile_at(1, 0)
  (answer, flaw): (Answer, Flaw) = each(
    (Answer.missing("404"), Flaw.missing_tile(east.name(16), "404")),
    (served(flood(river), east, "2027"), Flaw.mixed_editions(none, "2027")),
    (served(flood(river, "2027"), east), Flaw.mixed_editions(none, "2027")),
    (answer_of([], east), Flaw.open_cut(east.name(16))),
  )
  zones =
    county.gather_from(lot, tile => if tile == east { answer } else { served(flood(river), tile) })
  expect verdict_of(lot, zones) == :restriction_flaw(flaw)
}

test "a gap far down the river doesn't matter" {
  zones = county.gather_from(lot, tile => if tile == tile_at(5, 0) {
    :missing("404")
  } else {
    served(flood((0, 0, 900, 30)), tile)
  })

  expect is_open_share(verdict_of(lot, zones), 1, 2)
}

test "a parcel that falls between the centers of cells isn't guessed at" {
  expect verdict_of(lot, county.gather(lot, []), one_unit() * 2000) == :grid_too_coarse
}

test "a cell is as wide as was asked" {
  expect cell_at(area_of(lot).low, 1) == 27_529
  expect cell_at(Point { x: 0, y: 0 }, 1000) > 0 and cell_at(area_of(lot).low, 0.01) == 275
}

type Step = Int where 0 <= it <= 8

test "the open share matches a count of squares" (zones: List<(Step, Step, Step, Step)>) {
  rectangles = zones.map(
    ((x, y, width, height)) => (x * 25, y * 25, (x + width + 1) * 25, (y + height + 1) * 25)
  )
  var open = 0
  for x in 50..200 by 25 {
    for y in 75..225 by 25 {
      if not rectangles.any(r => r.0 <= x < r.2 and r.1 <= y < r.3) { open += 1 }
    }
  }

  parcel = (50, 75, 200, 225)
  plots = List.filled_by(zones.size, at => Plot { ..flood(rectangles[at]), id: at + 1 })
  expect is_open_share(verdict_of(parcel, county.gather(parcel, plots), one_unit() * 5), open, 36)
}
