import ./county { Plot, answer_of, area_of, draw, plain_schema, tile_at }
import ./rules { Rule }
import ./sheet { Schema }
import ./tile_writer { Drawing }

fn serve(plots: [Plot], tiles: [Tile], lost: Tile? = none) -> List<Answer> {
  tiles.map(tile => if tile == lost {
    :missing("404")
  } else {
    answer_of(draw(plots, tile), tile, "2026")
  })
}

// The site covers the first two tiles of the top row.
fn plan(take layers: List<Text> = []) -> Plan {
  county.plan_for(area_of((10, 10, 190, 40)), Schema { ..plain_schema, layers })
}

fn lots() -> List<Plot> { [Plot { id: 1, rectangles: [(20, 20, 30, 420)] }] }

fn floods() -> List<Plot> {
  [Plot { id: 1, rectangles: [(0, 320, 350, 500)], layer: "flood" }]
}

test "a restriction is found under the part of a parcel that's off the site" {
  survey = run(plan(), tiles => serve(lots(), tiles), tiles => serve(floods(), tiles))
  expect survey.is_complete() and survey.warnings.is_empty()
  expect survey.restrictions.size == 1 and survey.restrictions[0].pieces.size == 8
  expect survey.verdicts is [:measured(areas, _)]
    and (F64(areas.open.units) / F64(areas.whole.units) - 0.75).abs() < 0.001
}

test "a missing tile on the site is reported, even if no known parcel needs it" {
  survey =
    run(plan(), tiles => serve(lots(), tiles, tile_at(1, 0)), tiles => serve(floods(), tiles))
  expect survey.final_count() == 1 and not survey.is_complete()
  expect survey.site_gaps == ["parcel tile 16/32769/32768 is missing: 404"]
}

test "so is a missing restriction tile" {
  survey =
    run(plan(), tiles => serve(lots(), tiles), tiles => serve(floods(), tiles, tile_at(1, 0)))
  expect survey.final_count() == 1 and not survey.is_complete()
  expect survey.site_gaps == ["restriction tile 16/32769/32768 is missing: 404"]
}

test "so is a tile that came without a parcel that its neighbor's margin shows" {
  plots = lots() + [Plot { id: 2, rectangles: [(102, 20, 150, 30)] }]
  survey = run(plan(), tiles => serve_apart(plots, [], tiles), tiles => serve(floods(), tiles))
  expect survey.final_count() == 1 and not survey.is_complete()
  expect survey.site_gaps
    == ["parcel tile 16/32769/32768 lacks something that its neighbor's margin shows there"]
}

// The site's second tile has `second`, and every other has `plots`.
fn serve_apart(plots: [Plot], second: [Plot], tiles: [Tile]) -> List<Answer> {
  tiles.flat_map(tile => serve(if tile == tile_at(1, 0) { second } else { plots }, [tile]))
}

// A plot that starts here is in the margin of the site's first tile, or has land in that tile.
type NearBorder = Int where 90 <= it <= 104

test "a survey is only complete if it has all that a tile shows on the site" (
  west: NearBorder,
  is_parcel: Bool,
  has_id: Bool,
  is_emptied: Bool,
  site_ends_at_border: Bool,
) {
  plot = Plot { id: if has_id { 2 } else { none }, rectangles: [(west, 20, 150, 30)] }
  left: List<Plot> = if is_emptied {
    []
  } else {
    [Plot { id: 3, rectangles: [(160, 20, 170, 30)] }]
  }

  (parcels, zones): (List<Plot>, List<Plot>) = if is_parcel {
    (lots() + [plot], [])
  } else {
    (lots(), [plot])
  }

  site = area_of((10, 10, if site_ends_at_border { 100 } else { 190 }, 40))
  survey = run(
    Plan { ..plan(), site },
    tiles => serve_apart(parcels, left, tiles),
    tiles => serve_apart(zones, left, tiles),
  )
  is_on_site = west < 100 or not site_ends_at_border
  expect survey.is_complete() == not is_on_site
}

test "a zone with an id has to be met all along a cut" {
  notched = Plot {
    ..floods()[0],
    rectangles: [(0, 320, 350, 400), (0, 400, 15, 500), (35, 400, 350, 500)],
  }

  survey = run(
    plan(),
    tiles => serve(lots(), tiles),
    tiles => tiles.flat_map(tile => {
      serve(if tile == tile_at(0, 4) { [notched] } else { floods() }, [tile])
    }),
  )
  expect survey.verdicts == [:restriction_flaw(:open_cut(tile_at(0, 4).name(16)))]
}

test "an unfinished restriction leaves the survey incomplete" {
  survey =
    run(plan(), tiles => serve(lots(), tiles), tiles => serve(floods(), tiles, tile_at(3, 3)))
  expect survey.final_count() == 1 and survey.site_gaps.is_empty() and not survey.is_complete()
}

test "a site with no parcels is refused" {
  expect run(
    plan(),
    tiles => serve([], tiles),
    _ => panic("there's nothing to measure"),
  ) fails NoParcels { site_gaps: [], warnings: [] }
}

test "restrictions that may have been overlooked are warned of" {
  expect run(plan(), tiles => serve(lots(), tiles), tiles => serve([], tiles)).warnings
    == ["no restriction was found in any tile"]

  pipes = tile_writer.layer("pipes", 100, [Drawing { id: 1, rings: [], kind: 2 }])
  survey = run(
    plan(["pipes", "flod"]),
    tiles => serve(lots(), tiles),
    tiles => tiles.map(tile => answer_of(pipes, tile)),
  )
  expect survey.warnings == [
    "no tile has the restriction layer flod, only: pipes",
    "the layer pipes has lines, which have no width and aren't subtracted",
  ]
}

test "tiles that have a layer with nothing in it are warned of as empty" {
  bare = tile_writer.layer("flood", 100, [])
  survey =
    run(plan(), tiles => serve(lots(), tiles), tiles => tiles.map(tile => answer_of(bare, tile)))
  expect survey.warnings == ["no restriction was found in any tile"]
}

type Content = no_layer | no_feature | point | line | no_area

test "whatever the tiles hold, finding no restriction is never silent" {
  content = each(Content.all)
  drawings: List<Drawing> = match content {
    :no_layer | :no_feature => []
    :point => [Drawing { id: 1, rings: [], kind: 1 }]
    :line => [Drawing { id: 1, rings: [], kind: 2 }]
    :no_area => [Drawing { id: 1, rings: [[(10, 10), (20, 20), (30, 30)]] }]
  }

  bytes: List<u8> = if content == :no_layer {
    []
  } else {
    tile_writer.layer("flood", 100, drawings)
  }

  wanted: List<Text> = each([], ["flood"], ["flod"])
  survey = run(
    plan(wanted),
    tiles => serve(lots(), tiles),
    tiles => tiles.map(tile => answer_of(bytes, tile, "2026")),
  )
  expect survey.restrictions.is_empty() and not survey.warnings.is_empty()
}

// What one of the site's tiles says of its edition.
type Naming = nothing | blank | header | attribute

// Where its polygon is, if it has one.
type Placing = nowhere | in_tile | in_margin

fn tile_with(content: (Naming, Placing), tile: Tile) -> Answer {
  (naming, placing) = content
  left = (tile.x - county.first_tile) * 100
  rectangles: List<county.Rectangle> = match placing {
    :nowhere => []
    :in_tile => [(left + 40, 20, left + 60, 30)]
    :in_margin => [(left + 40, -8, left + 60, -2)]
  }

  (header, edition): (Text?, Text?) = match naming {
    :nothing => (none, none)
    :blank => ("", " ")
    :header => ("2026", none)
    :attribute => (none, "2026")
  }

  answer_of(draw([Plot { id: 1, rectangles, edition }], tile), tile, header)
}

test "a server is warned of once, just if it sends polygons and names no edition" (
  contents: [(Naming, Placing); 2],
  is_parcel: Bool,
) {
  sent = List.filled_by(2, column => tile_with(contents[column], tile_at(column, 0)))
  lot = [Plot { id: 1, rectangles: [(40, 20, 60, 30)] }]
  warnings = run(
    Plan { ..plan(), max_tiles: 0 },
    tiles => if is_parcel { sent } else { serve(lot, tiles) },
    tiles => if is_parcel { serve([], tiles) } else { sent },
  ).warnings catch e {
    e.warnings
  }

  has_polygons = contents.any(((_, placing)) => placing != :nowhere)
  is_named = contents.any(
    ((naming, placing)) => naming == :header or (naming == :attribute and placing != :nowhere)
  )
  unchecked = warnings.filter(line => line.contains("editions weren't checked"))
  expect unchecked.size == if has_polygons and not is_named { 1 } else { 0 }
  expect unchecked.all(
    line => line.contains(if is_parcel { "parcel server" } else { "restriction server" })
  )
}

// These two are limits that README.md gives. If one is lifted, say so there.
test "a detached part that's past the gap is left out, until the site covers it" {
  lot = [Plot { id: 1, rectangles: [(20, 20, 30, 30), (320, 20, 330, 30)] }]
  (east, parts) = each((190, 1), (390, 2))
  wider = Plan { ..plan(), site: area_of((10, 10, east, 40)) }
  survey = run(wider, tiles => serve(lot, tiles), tiles => serve([], tiles))
  expect survey.is_complete() and survey.parcels[0].pieces.size == parts
}

test "a dropped piece is only noticed if the server draws a margin" {
  lot = [Plot { id: 1, rectangles: [(20, 20, 150, 30)] }]
  margin = each(0, 6)
  survey = run(
    plan(),
    tiles => tiles.map(
      tile => answer_of(if tile == tile_at(0, 0) { draw(lot, tile, margin) } else { [] }, tile)
    ),
    tiles => serve([], tiles),
  )
  expect survey.is_complete() == (margin == 0)
}

// The islands only go on by the gap, so at the second server they end.
type Spread = sea | river | islands | lake

fn spread_in(tile: Tile, spread: Spread) -> List<Plot> {
  (left, top) = ((tile.x - county.first_tile) * 100, (tile.y - county.first_tile) * 100)
  rectangle: county.Rectangle = match spread {
    :sea => (left - 50, top - 50, left + 150, top + 150)
    :river => (left - 50, 20, left + 150, 30)
    :islands => (left + 5, top + 5, left + 95, top + 95)
    :lake => (-150, -50, 250, 150)
  }

  [Plot { id: 1, rectangles: [rectangle] }]
}

type FewTiles = Int where 0 <= it <= 40

test "whatever a server sends, it's asked within the limit, and what's cut short has no area" (
  spread: Spread,
  is_parcel: Bool,
  max_tiles: FewTiles,
) {
  lot = [Plot { id: 1, rectangles: [(40, 20, 60, 30)] }]
  limited = Plan { ..plan(), max_tiles, grid: 10 }
  var asked = List<Tile>()
  survey = if is_parcel {
    run(
      limited,
      tiles => serve_spread(spread, tiles, edit asked, max_tiles),
      tiles => serve([], tiles),
    )
  } else {
    run(
      limited,
      tiles => serve(lot, tiles),
      tiles => serve_spread(spread, tiles, edit asked, max_tiles),
    )
  }

  needed: Int? = match spread {
    :lake => 5 * 3 - 2
    :islands if not is_parcel => 0
    else => none
  }

  is_whole = needed is some(count) and count <= max_tiles
  expect asked.size == 2 + min(needed else max_tiles, max_tiles)
  expect survey.is_complete() == is_whole
  expect survey.warnings.count(line => line.contains("--max-tiles")) == if is_whole { 0 } else { 1 }

  outline = if is_parcel { survey.parcels[0] } else { survey.restrictions[0] }
  if not is_whole {
    expect outline.flaw is some(:missing_tile(_, reason)) and reason.contains("--max-tiles")
  }

  expect survey.final_count() == if is_parcel and not is_whole { 0 } else { 1 }
}

fn serve_spread(
  spread: Spread,
  tiles: [Tile],
  edit asked: List<Tile>,
  max_tiles: Int,
) -> List<Answer> {
  asked.extend(tiles)
  expect asked.size <= 2 + max_tiles  // The site's two tiles don't count.
  tiles.flat_map(tile => serve(spread_in(tile, spread), [tile]))
}

test "a parcel by the edge of the map isn't refused for a setback that goes off it" {
  corner = -county.first_tile * county.extent
  lot = [Plot { id: 1, rectangles: [(corner + 5, corner + 5, corner + 20, corner + 20)] }]
  rule = Rule { line: 2, name: "well", layer: "wells", filter: none, setback: 20 }
  survey = run(
    county.plan_for(area_of(lot[0].rectangles[0]), Schema { ..plain_schema, rules: [rule] }),
    tiles => serve(lot, tiles),
    tiles => {
      expect tiles == [Tile { x: 0, y: 0 }]
      serve([], tiles)
    },
  )
  expect survey.is_complete()
}
