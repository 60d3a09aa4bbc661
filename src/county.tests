// A made-up county of rectangles, for tests. Its northwest corner is at 0 degrees north and east.
// A tile is 100 units across, and a unit is about 6.1 meters.
import ./atlas { Answer, Atlas }
import ./geometry { Bounds }
import ./mercator { Tile, Units, Zoom }
import ./shapes { point }
import ./sheet { Schema }
import ./source { Role, Source }
import ./survey { Plan }
import ./tile_writer { Drawing }

pub const zoom = 16
pub const extent = 100
pub const first_tile = 1 << 15

// West, north, east and south.
pub type Rectangle = (Int, Int, Int, Int)

pub data Plot {
  id: Int?,
  rectangles: List<Rectangle>,
  layer: Text = "parcels",
  edition: Text? = none,
  attributes: List<(Text, Text)> = [],
}

pub fn tile_at(column: Int, row: Int) -> Tile {
  Tile { x: first_tile + column, y: first_tile + row }
}

pub fn area_of(rectangle: Rectangle) -> Bounds {
  (west, north, east, south) = rectangle
  units = Units { zoom, extent }
  origin = first_tile * extent
  Bounds {
    low: units.to_map(point(origin + west, origin + north)),
    high: units.to_map(point(origin + east, origin + south)),
  }
}

// Cuts the plots as a server would, leaving a margin around the tile.
pub fn draw(plots: [Plot], tile: Tile, margin: Int = 8) -> List<u8> {
  (left, top) = ((tile.x - first_tile) * extent, (tile.y - first_tile) * extent)
  var layers = Map<Text, List<Drawing>>()
  for plot in plots {
    var drawing = Drawing { id: plot.id, rings: [], attributes: plot.attributes }
    if plot.edition is some(edition) { drawing.attributes.push(("edition", edition)) }
    for whole in plot.rectangles {
      (west, east) = (max(whole.0 - left, -margin), min(whole.2 - left, extent + margin))
      (north, south) = (max(whole.1 - top, -margin), min(whole.3 - top, extent + margin))
      if west < east and north < south {
        drawing.rings.push([(west, north), (east, north), (east, south), (west, south)])
      }
    }

    if not drawing.rings.is_empty() { layers.get_or_insert(plot.layer, []).push(drawing) }
  }

  var bytes = List<u8>()
  for name, drawings in layers { bytes += tile_writer.layer(name, extent, drawings) }
  bytes
}

// This takes every layer, and each feature's own id.
pub const plain_schema = Schema { layers: [], id_field: none, edition_field: "edition" }

pub fn answer_of(
  bytes: [u8],
  tile: Tile,
  edition: Text? = none,
  schema: Schema = plain_schema,
  at_zoom: Zoom = zoom,
) -> Answer {
  :sheet(sheet.read(bytes, edition, tile, at_zoom, schema) catch e { panic("{e.message}") })
}

// `edition` is the one in the tile's header.
pub fn served(plot: Plot, tile: Tile, edition: Text? = none) -> Answer {
  answer_of(draw([plot], tile), tile, edition)
}

pub fn source_of(role: Role, schema: Schema = plain_schema) -> Source {
  Source { role, zoom, schema, edition_header: "X-Edition" }
}

// This has the command's defaults, but for a lower limit. `schema` is the second server's.
pub fn plan_for(site: Bounds, schema: Schema = plain_schema) -> Plan {
  Plan {
    site,
    grid: 1,
    part_gap: 100,
    max_tiles: 1000,
    parcels: source_of(:parcel, Schema { ..plain_schema, layers: ["parcels"] }),
    restrictions: source_of(:restriction, schema),
  }
}

// Gathers what's on a site, from a server that answers as `serve` does.
pub fn gather_from(site: Rectangle, serve: fn(Tile) -> Answer) -> Atlas {
  atlas.gather(
    zoom,
    [area_of(site)],
    part_gap: 0,
    max_tiles: 1000,
    tiles => tiles.map(tile => serve(tile)),
  )
}

pub fn gather(site: Rectangle, plots: [Plot], margin: Int = 8) -> Atlas {
  gather_from(site, tile => answer_of(draw(plots, tile, margin), tile))
}
