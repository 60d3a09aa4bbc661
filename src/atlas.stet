// Follows outlines from tile to tile, and keeps what one server has sent.
import ./geometry { Bounds }
import ./mercator { Tile, Zoom }
import ./sheet { Key, Piece, Sheet }
import ./trim { has_land_in }

// A tile is missing, for the reason given, unless the server sent it or said that it's empty.
pub type Answer = sheet(Sheet) | missing(Text)

pub data Atlas {
  zoom: Zoom,
  answers: Map<Tile, Answer> = Map(),

  // Each parcel or restriction that was followed, with all the pieces that were found of it.
  followed: Map<Key, List<Frozen<Piece>>> = Map(),
}

pub fn Atlas.sheet_at(self, tile: Tile) -> read Sheet? {
  if @answers.get(tile) is some(:sheet(sheet)) { sheet } else { none }
}

pub fn Atlas.pieces_in(self, tile: Tile) -> [Frozen<Piece>] {
  if @sheet_at(tile) is some(sheet) { sheet.pieces } else { [] }
}

// Fetches the tiles under `areas`, which are in map units, and follows everything that has land in
// one of them to its end. `fetch` gives an answer for each tile in order, and no tile is asked for
// twice.
pub fn gather(zoom: Zoom, areas: [Bounds], fetch: fn([Tile]) -> List<Answer>) -> Atlas {
  var areas_by_tile = Map<Tile, List<Bounds>>()
  for area in areas {
    for tile in mercator.tiles_under(area, zoom) {
      areas_by_tile.get_or_insert(tile, []).push(area)
    }
  }

  var atlas = Atlas { zoom }, wave = areas_by_tile.keys()
  atlas.record(wave, fetch(wave))

  var followed = Map<Key, List<Frozen<Piece>>>()
  for tile, nearby in areas_by_tile {
    for piece in atlas.pieces_in(tile) {
      if nearby.any(area => is_in(piece, area)) { followed[piece.key] = [] }
    }
  }

  loop {
    var next_wave = Set<Tile>()
    for tile in wave {
      sheet = atlas.sheet_at(tile) else continue
      for piece in sheet.pieces {
        edit found = followed.get(piece.key) else continue
        found.push(piece)
        next_wave.extend(piece.reaches)
      }

      // A detached part may show in the margin of a tile that has none of its land.
      for overhang, _ in sheet.overhangs {
        if overhang.label is :named(key) and followed.has(key) { next_wave.add(overhang.into) }
      }
    }

    wave = next_wave.keys().filter(tile => tile.is_on_map(zoom) and not atlas.answers.has(tile))
    if wave.is_empty() { return Atlas { ..atlas, followed } }
    atlas.record(wave, fetch(wave))
  }
}

fn Atlas.record(edit self, tiles: [Tile], take answers: List<Answer>) {
  require answers.size == tiles.size

  for at, answer in take answers { @answers[tiles[at]] = answer }
}

fn is_in(piece: Piece, area: Bounds) -> Bool {
  piece.bounds.overlaps(area) and has_land_in(piece.land, piece.units.around(area))
}
