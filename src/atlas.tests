import ./county { Plot, answer_of, draw, tile_at }
import ./outline { join, twice_joined_area }
import ./shapes
import ./tile_writer

fn followed_ids(atlas: Atlas) -> List<piece.Id> { atlas.followed.keys().map(key => key.id) }

test "a parcel is followed away from the site and back, and each tile is fetched once" {
  horseshoe = Plot {
    id: 1,
    rectangles: [(20, 20, 380, 30), (370, 30, 380, 270), (20, 270, 380, 280)],
  }

  margin = each(0, 8)
  var asked = List<Tile>()
  atlas = county.gather_from((10, 10, 40, 40), tile => {
    asked.push(tile)
    answer_of(draw([horseshoe], tile, margin), tile)
  })

  path = [(0, 0), (1, 0), (2, 0), (3, 0), (3, 1), (3, 2), (2, 2), (1, 2), (0, 2)]
  expect asked == path.map(((column, row)) => tile_at(column, row))

  outline = join(atlas.followed.values()[0].map(piece => piece.land))
  expect outline.size == 1 and outline[0].size == 8
  expect twice_joined_area(outline) == 2 * (3600 + 2400 + 3600)
}

test "parcels that are off the site aren't followed, even if they wrap around it" {
  atlas = county.gather((10, 10, 40, 40), [
    Plot { id: 1, rectangles: [(20, 20, 30, 30)] },
    Plot { id: 2, rectangles: [(50, 0, 60, 60), (0, 60, 900, 70)] },
  ])
  expect followed_ids(atlas) == [:named("1")] and atlas.answers.size == 1
}

test "what's in any one of the areas is followed" {
  plots = [20, 50, 80].map(west => Plot { id: west, rectangles: [(west, 20, west + 10, 30)] })
  areas = [(20, 20, 25, 25), (80, 20, 85, 25)].map(area => county.area_of(area))
  atlas = gather(
    16,
    areas,
    part_gap: 0,
    max_tiles: 1000,
    tiles => tiles.map(tile => answer_of(draw(plots, tile), tile)),
  )
  expect followed_ids(atlas) == [:named("20"), :named("80")]
}

test "a missing tile ends the search that way, but the parcel is followed around it" {
  plots = [Plot { id: 1, rectangles: [(20, 20, 280, 180)] }]
  atlas = county.gather_from((10, 10, 40, 40), tile => if tile == tile_at(1, 0) {
    :missing("it's down")
  } else {
    answer_of(draw(plots, tile), tile)
  })

  expect atlas.answers.size == 6 and atlas.followed.values()[0].size == 5
}

test "no tile off the edge of the map is asked for" {
  everything = tile_writer.layer("sea", 100, [
    tile_writer.Drawing { id: 1, rings: [[(-8, -8), (108, -8), (108, 108), (-8, 108)]] },
  ])
  atlas = gather(
    1,
    [county.area_of((0, 0, 9, 9))],
    part_gap: each(0, mercator.map_size),
    max_tiles: 1000,
    tiles => tiles.map(tile => answer_of(everything, tile, at_zoom: 1)),
  )
  expect atlas.answers.size == 4
}

// Many of these fall on a tile's border.
type Step = Int where 0 <= it <= 12

test "any rectangle comes back whole from one of its corners" (
  x: Step,
  y: Step,
  width: Step,
  height: Step,
  has_margin: Bool,
) {
  (west, north) = (x * 25, y * 25)
  (east, south) = (west + (width + 1) * 25, north + (height + 1) * 25)
  plot = Plot { id: 1, rectangles: [(west, north, east, south)] }
  atlas = county.gather((west, north, west + 5, north + 5), [plot], if has_margin { 8 } else { 0 })

  origin = county.first_tile * county.extent
  expect join(atlas.followed.values()[0].map(piece => piece.land))
    == [shapes.rectangle(origin + west, origin + north, origin + east, origin + south)]
}
