import random
import ./atlas { Answer }
import ./county { Plot, Rectangle, answer_of, area_of, served, tile_at }
import ./tile_writer { Drawing }
import ./tracts { Corner, Form, Tract, box, random_tract }

// It's 100 by 20 units, and lies in two tiles.
const lot = (50, 20, 150, 40)

fn one_unit() -> Cell { mercator.map_size / (county.extent << county.zoom) }

fn verdict_of(parcel: Rectangle, zones: Atlas, cell: Cell = one_unit()) -> Verdict {
  parcels = stitch.stitch_all(county.gather(parcel, [Plot { id: 1, rectangles: [parcel] }]))
  measure(parcels[0], Restrictions.of(zones, stitch.stitch_all(zones)), cell)
}

fn is_open_share(verdict: Verdict, part: Int, whole: Int) -> Bool {
  verdict is :measured(areas, _) and areas.open.units == areas.whole.units * part / whole
}

fn flood(rectangle: Rectangle, take edition: Text? = none) -> Plot {
  Plot { id: 1, rectangles: [rectangle], layer: "flood", edition }
}

test "a parcel with no restriction is all open" {
  // A unit is 6.1150 m from west to east, and 6.0740 m from north to south.
  expect verdict_of(lot, county.gather(lot, [])) is :measured(areas, [])
    and areas.whole == 74_284.88
    and areas.open == areas.whole
}

test "land that's both flooded and under a strip is subtracted once" {
  verdict = verdict_of(lot, county.gather(lot, [
    flood((0, 0, 110, 90)),
    Plot { id: none, rectangles: [(0, 25, 300, 30)], layer: "utility" },
    Plot { id: 1, rectangles: [(150, 0, 160, 90)], layer: "next door" },
  ]))
  expect is_open_share(verdict, 40 * 15, 2000)
  expect verdict is :measured(_, shares) and shares.map(share => share.name) == ["flood", "utility"]
}

test "restrictions may have another zoom and extent" {
  west_half = Drawing { id: 1, rings: [[(0, 0), (2048, 0), (2048, 2048), (0, 2048)]] }
  bytes = tile_writer.layer("flood", 4096, [west_half])
  zones = atlas.gather(
    15,
    [area_of(lot)],
    part_gap: 0,
    max_tiles: 1000,
    tiles => tiles.map(tile => {
      sent = if tile == Tile { x: 1 << 14, y: 1 << 14 } { bytes } else { [] }
      answer_of(sent, tile, at_zoom: 15)
    }),
  )

  expect is_open_share(verdict_of(lot, zones), 1, 2)
}

test "trouble with the restrictions under a parcel leaves it without an area" {
  river = (0, 0, 900, 30)
  east = tile_at(1, 0)
  (answer, flaw): (Answer, Flaw) = each(
    (Answer.missing("404"), Flaw.missing_tile(east.name(16), "404")),
    (served(flood(river), east, "2027"), Flaw.mixed_editions(none, "2027")),
    (served(flood(river, "2027"), east), Flaw.mixed_editions(none, "2027")),
    (answer_of([], east), Flaw.open_cut(east.name(16))),
  )
  zones =
    county.gather_from(lot, tile => if tile == east { answer } else { served(flood(river), tile) })
  expect verdict_of(lot, zones) == :restriction_flaw(flaw)
}

test "a gap far down the river doesn't matter" {
  zones = county.gather_from(lot, tile => if tile == tile_at(5, 0) {
    :missing("404")
  } else {
    served(flood((0, 0, 900, 30)), tile)
  })

  expect is_open_share(verdict_of(lot, zones), 1, 2)
}

test "a parcel that falls between the centers of cells isn't guessed at" {
  expect verdict_of(lot, county.gather(lot, []), one_unit() * 2000) == :grid_too_coarse
}

test "a cell is as wide as was asked" {
  expect cell_at(area_of(lot).low, 1) == 27_529
  expect cell_at(Point { x: 0, y: 0 }, 1000) > 0 and cell_at(area_of(lot).low, 0.01) == 275
}

type Step = Int where 0 <= it <= 8

test "the open share matches a count of squares" (zones: List<(Step, Step, Step, Step)>) {
  rectangles = zones.map(
    ((x, y, width, height)) => (x * 25, y * 25, (x + width + 1) * 25, (y + height + 1) * 25)
  )
  var open = 0
  for x in 50..200 by 25 {
    for y in 75..225 by 25 {
      if not rectangles.any(r => r.0 <= x < r.2 and r.1 <= y < r.3) { open += 1 }
    }
  }

  parcel = (50, 75, 200, 225)
  plots = List.filled_by(zones.size, at => Plot { ..flood(rectangles[at]), id: at + 1 })
  expect is_open_share(verdict_of(parcel, county.gather(parcel, plots), one_unit() * 5), open, 36)
}

// In the tracts' units.
const tract_cell = 500

fn stitched(tract: Tract) -> Stitched {
  stitch.stitch_all(tracts.gather_from(tract.site(), tile => tracts.serve([tract], tile)))[0]
}

// Measures a tract, with the restrictions from every tile under it.
fn verdict_for(tract: Tract, serve_zones: fn(Tile) -> Answer) -> Verdict {
  parcel = stitched(tract)
  areas = parcel.pieces.map(piece => piece.bounds)
  zones = atlas.gather(
    county.zoom,
    areas,
    part_gap: 0,
    max_tiles: 1000,
    tiles => tiles.map(tile => serve_zones(tile)),
  )
  cell = tract_cell * (mercator.map_size / (tracts.extent << county.zoom))
  measure(parcel, Restrictions.of(zones, stitch.stitch_all(zones)), cell)
}

// Each choice is a zone's form, whether it has an id, and whether it's a flood zone.
type ZoneChoices = List<(Form, Bool, Bool)> where it.size <= 3

fn random_zones(edit rng: random.Rng, choices: ZoneChoices) -> List<Tract> {
  var zones = List<Tract>()
  for at, (form, has_id, is_flood) in choices {
    zones.push(Tract {
      ..random_tract(edit rng, form),
      id: if has_id { at + 1 } else { none },
      layer: if is_flood { "flood" } else { "utility" },
    })
  }

  zones
}

test "the open share of any tract matches a look at each cell's center" (
  seed: u64,
  form: Form,
  choices: ZoneChoices,
  has_margin: Bool,
) {
  var rng = random.new(seed)
  tract = random_tract(edit rng, form)
  zones = random_zones(edit rng, choices)

  // Rounding may put a center that's on a border to either side of it.
  var cells = 0, open = 0, unsure = 0
  first = tract_cell / 2 - 9000 - county.first_tile * tracts.extent % tract_cell
  for x in first..13_000 by tract_cell {
    for y in first..13_000 by tract_cell {
      if tract.has_border_at((x, y)) {
        unsure += 1
      } else if tract.has((x, y)) {
        if zones.any(zone => zone.has_border_at((x, y))) {
          unsure += 1
        } else {
          cells += 1
          if not zones.any(zone => zone.has((x, y))) { open += 1 }
        }
      }
    }
  }

  verdict = verdict_for(tract, tile => tracts.serve(zones, tile, if has_margin { 64 } else { 0 }))
  expect verdict is :measured(areas, _)
    and areas.whole.units * open / (cells + unsure) <= areas.open.units
    and areas.open.units <= areas.whole.units * (open + unsure) / (cells + unsure)
}

fn wide_lot() -> Tract { Tract { id: 1, rings: [box(1000, 1000, 6000, 3000)] } }

fn zone(take ring: List<Corner>, id: Int? = none) -> Tract {
  Tract { id, rings: [ring], layer: "flood" }
}

// The lot's first tile has `west`, and its second has `east`.
fn verdict_between(west: [Tract], east: [Tract]) -> Verdict {
  verdict_for(
    wide_lot(),
    tile => tracts.serve(if tile == tile_at(1, 0) { east } else { west }, tile),
  )
}

fn is_cut_off(verdict: Verdict) -> Bool {
  verdict == :restriction_flaw(:open_cut(tile_at(1, 0).name(16)))
}

test "an empty tile isn't believed if its neighbor's margin shows a zone there, with an id or not" {
  ring: List<Corner> = each(
    box(2000, 1000, 5000, 3000),
    box(4120, 1000, 5000, 3000),                               // It's only in the margin.
    box(2000, 2000, 5000, 2002),                               // It's two units wide.
    [(4000, 200), (5000, 200), (5000, 2000), (4500, 2000)],    // It crosses north of the lot.
    [(4090, 1000), (4099, 1000), (4199, 3000), (4190, 3000)],  // It crosses at a slight angle.
  )
  zones = [zone(ring, each(none, some(1)))]
  expect is_cut_off(verdict_between(zones, []))
  expect verdict_between(zones, zones) is :measured(_, _)
}

test "a zone with no id is still subtracted on both sides of a cut" {
  zones = [zone(box(2000, 1000, 5000, 3000))]
  expect is_open_share(verdict_between(zones, zones), 2, 5)
}

test "another zone with no id doesn't stand in for one that was dropped" {
  dropped = zone(box(2000, 1500, 5000, 2500))
  others: List<Tract> = each(
    [zone(box(5500, 1000, 5600, 3000))],
    [zone(box(2000, 1000, 5000, 1500)), zone(box(2000, 2500, 5000, 3000))],
    [zone(box(4000, 1000, 4300, 3000))],
    [Tract { ..dropped, layer: "utility" }],
    [Tract { ..dropped, id: 1 }],
  )
  expect is_cut_off(verdict_between([dropped] + others, others))
  expect verdict_between([dropped] + others, others + [dropped]) is :measured(_, _)
}

test "a zone with no id has to be as wide, and of the same edition, on both sides of a cut" {
  flood = zone(box(2000, 1000, 5000, 3000))
  expect is_cut_off(verdict_between([flood], [zone(box(2000, 1000, 5000, 2990))]))
  expect verdict_between([flood], [zone(box(2000, 1000, 5000, 2998))]) is :measured(_, _)
  expect verdict_between([flood], [Tract { ..flood, edition: "2027" }]) is :restriction_flaw(_)
}

test "a zone's two tiles may have different extents" {
  id: Int? = each(none, some(1))
  (rings, is_whole): (List<List<Corner>>, Bool) =
    each(([box(-4, 62, 56, 187)], true), ([box(-4, 62, 56, 100)], false))
  coarse = answer_of(tile_writer.layer("flood", 256, [Drawing { id, rings }]), tile_at(1, 0))
  verdict = verdict_for(wide_lot(), tile => if tile == tile_at(1, 0) {
    coarse
  } else {
    tracts.serve([zone(box(2000, 1000, 5000, 3000), id)], tile)
  })

  if is_whole { expect is_open_share(verdict, 2, 5) } else { expect is_cut_off(verdict) }
}

test "whichever tile drops a zone that a margin shows there, no more land is called open" (
  seed: u64,
  form: Form,
  first: (Form, Bool, Bool),
  second: (Form, Bool, Bool),
) {
  var rng = random.new(seed)
  tract = random_tract(edit rng, form)
  zones = random_zones(edit rng, [first, second])
  under = stitched(tract).pieces.map(piece => piece.tile)
  gap = under[rng.below(under.size)]
  sound = verdict_for(tract, tile => tracts.serve(zones, tile))
  verdict =
    verdict_for(tract, tile => tracts.serve(if tile == gap { zones[1..] } else { zones }, tile))
  if under.any(tile => tile != gap and zones[0].shows_in_margin(tile, gap)) {
    expect verdict is :restriction_flaw(:open_cut(_))
  } else if zones[0].cut(gap, 0).rings.is_empty() {
    expect verdict == sound
  }
}
