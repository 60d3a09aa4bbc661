// The reasons that an outline or a parcel gets no final area.
import ./atlas { Answer, Atlas }
import ./mercator { Tile }
import ./piece { Piece }

pub type Flaw =
  | missing_tile(name: Text, reason: Text)
  | mixed_editions(Text?, Text?)
  | no_id
  | mixed_extents
  | open_cut(into_tile: Text)
  | overlapping_pieces
  | stray_hole
  | tangled

pub table status_of(flaw: Flaw) -> Str {
  :missing_tile(_, _)   => "missing_tile"
  :mixed_editions(_, _) => "mixed_editions"
  :no_id                => "no_id"
  :open_cut(_)          => "open_cut"
  :mixed_extents or :overlapping_pieces or :stray_hole or :tangled => "bad_geometry"
}

pub fn explain(flaw: Flaw) -> Text {
  match flaw {
    :missing_tile(name, reason) => "tile {name} is missing: {reason}"
    :mixed_editions(one, other) => "editions differ: {one else "none"} and {other else "none"}"
    :no_id => "it reaches its tile's border, and has no id to follow it by"
    :mixed_extents => "its tiles have different extents, so their coordinates don't match"
    :open_cut(name) => "the outline goes on into tile {name}, where nothing meets it"
    :overlapping_pieces => "two pieces with this id cover the same land"
    :stray_hole => "it has a hole with no land around it"
    :tangled => "its outline crosses or overlaps itself"
  }
}

pub spec fn has_every_tile(atlas: Atlas, tiles: [Tile]) -> Bool {
  every tile in tiles { atlas.came(tile) }
}

pub spec fn tiles_agree(atlas: Atlas, tiles: [Tile]) -> Bool {
  every one in tiles {
    every other in tiles {
      if atlas.answers.get(one) is some(a) and atlas.answers.get(other) is some(b) {
        a.edition() == b.edition() or is_blank(a) or is_blank(b)
      }
    }
  }
}

pub spec fn pieces_agree(pieces: [Frozen<Piece>]) -> Bool {
  every one in pieces {
    every other in pieces { one.edition == other.edition }
  }
}

// Servers often send an empty tile without their usual headers, so that isn't another edition.
fn is_blank(answer: Answer) -> Bool {
  has_layers = answer is :sheet(sheet) and not sheet.layer_names.is_empty()
  answer.edition() is none and not has_layers
}

// Checks that these tiles all came, and that their headers name one edition.
pub fn check_tiles(atlas: Atlas, tiles: [Tile]) -> Flaw? {
  claim (result is none) == (has_every_tile(atlas, tiles) and tiles_agree(atlas, tiles))
  claim (result is some(:missing_tile(_, _))) == not has_every_tile(atlas, tiles)

  var editions = List<Text?>()
  for at, tile in tiles {
    invariant editions == tiles[..at].flat_map(done => edition_claimed(atlas, done))

    if atlas.why_missing(tile) is some(reason) {
      return :missing_tile(tile.name(atlas.zoom), reason)
    }

    answer = atlas.answers[tile]
    if not is_blank(answer) { editions.push(answer.edition()) }
  }

  check_editions(editions)
}

spec fn edition_claimed(atlas: Atlas, tile: Tile) -> [Text?] {
  if atlas.answers.get(tile) is some(answer) and not is_blank(answer) {
    [answer.edition()]
  } else {
    []
  }
}

// Checks that the attributes of one feature's pieces name one edition.
pub fn check_pieces(pieces: [Frozen<Piece>]) -> Flaw? {
  claim (result is none) == pieces_agree(pieces)

  check_editions(pieces.map(piece => piece.edition))
}

fn check_editions(editions: [Text?]) -> Flaw? {
  claim (result is none) == every one in editions {
    every other in editions { one == other }
  }

  for edition in editions {
    if edition != editions[0] { return :mixed_editions(editions[0], edition) }
  }

  none
}
