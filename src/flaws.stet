// The reasons that an outline or a parcel gets no final area.
import ./atlas { Atlas }
import ./mercator { Tile }
import ./piece { Piece }
import ./sheet { Sheet }

pub type Flaw =
  | missing_tile(name: Text, reason: Text)
  | mixed_editions(Text?, Text?)
  | no_id
  | mixed_extents
  | open_cut(into_tile: Text)
  | overlapping_pieces
  | stray_hole
  | tangled

pub table status_of(flaw: Flaw) -> Str {
  :missing_tile(_, _)   => "missing_tile"
  :mixed_editions(_, _) => "mixed_editions"
  :no_id                => "no_id"
  :open_cut(_)          => "open_cut"
  :mixed_extents or :overlapping_pieces or :stray_hole or :tangled => "bad_geometry"
}

pub fn explain(flaw: Flaw) -> Text {
  match flaw {
    :missing_tile(name, reason) => "tile {name} is missing: {reason}"
    :mixed_editions(one, other) => "editions differ: {one else "none"} and {other else "none"}"
    :no_id => "it reaches its tile's border, and has no id to follow it by"
    :mixed_extents => "its tiles have different extents, so their coordinates don't match"
    :open_cut(name) => "the outline goes on into tile {name}, where nothing meets it"
    :overlapping_pieces => "two pieces with this id cover the same land"
    :stray_hole => "it has a hole with no land around it"
    :tangled => "its outline crosses or overlaps itself"
  }
}

// A wrong address or zoom gets nothing but 404s, so those only count if the server sent some tile.
pub spec fn has_every_tile(atlas: Atlas, tiles: [Tile]) -> Bool {
  every tile in tiles {
    atlas.answers.get(tile) is some(:sheet(sheet)) and (not sheet.is_404 or atlas.has_sent_tile)
  }
}

pub spec fn tiles_agree(atlas: Atlas, tiles: [Tile]) -> Bool {
  every one in tiles {
    every other in tiles {
      if atlas.answers.get(one) is some(:sheet(a)) and atlas.answers.get(other) is some(:sheet(b)) {
        a.edition == b.edition or is_blank(a) or is_blank(b)
      }
    }
  }
}

pub spec fn pieces_agree(pieces: [Frozen<Piece>]) -> Bool {
  every one in pieces {
    every other in pieces { one.edition == other.edition }
  }
}

// Servers often send an empty tile without their usual headers, so that isn't another edition.
pub fn is_blank(sheet: Sheet) -> Bool { sheet.edition is none and sheet.layer_names.is_empty() }

// Checks that these tiles all came, and that their headers name one edition.
pub fn check_tiles(atlas: Atlas, tiles: [Tile]) -> Flaw? {
  claim (result is none) == (has_every_tile(atlas, tiles) and tiles_agree(atlas, tiles))
  claim (result is some(:missing_tile(_, _))) == not has_every_tile(atlas, tiles)

  var editions = List<Text?>()
  for at, tile in tiles {
    invariant has_every_tile(atlas, tiles[..at])
    invariant editions == tiles[..at].flat_map(done => edition_claimed(atlas, done))

    match atlas.answers.get(tile) {
      some(:sheet(sheet)) if sheet.is_404 and not atlas.has_sent_tile =>
        return :missing_tile(tile.name(atlas.zoom), "the server answered 404")
      some(:sheet(sheet)) => if not is_blank(sheet) { editions.push(sheet.edition) }
      some(:missing(reason)) => return :missing_tile(tile.name(atlas.zoom), reason)
      none => return :missing_tile(tile.name(atlas.zoom), why_unasked(tile, atlas))
    }
  }

  check_editions(editions)
}

fn why_unasked(tile: Tile, atlas: Atlas) -> Str {
  if tile.is_on_map(atlas.zoom) {
    "--max-tiles was reached before it was asked for"
  } else {
    "it's off the edge of the map"
  }
}

spec fn edition_claimed(atlas: Atlas, tile: Tile) -> [Text?] {
  if atlas.answers.get(tile) is some(:sheet(sheet)) and not is_blank(sheet) {
    [sheet.edition]
  } else {
    []
  }
}

// Checks that the attributes of one feature's pieces name one edition.
pub fn check_pieces(pieces: [Frozen<Piece>]) -> Flaw? {
  claim (result is none) == pieces_agree(pieces)

  check_editions(pieces.map(piece => piece.edition))
}

fn check_editions(editions: [Text?]) -> Flaw? {
  claim (result is none) == every one in editions {
    every other in editions { one == other }
  }

  for edition in editions {
    if edition != editions[0] { return :mixed_editions(editions[0], edition) }
  }

  none
}
