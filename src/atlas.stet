// Follows outlines from tile to tile, and keeps what one server has sent.
import ./geometry { Bounds }
import ./mercator { Length, Tile, Zoom }
import ./piece { Key, Piece }
import ./sheet { Sheet }
import ./trim { has_land_in }

// What a server answered for one tile. `Atlas.came` says which answers count as a tile.
pub type Answer =
  | sheet(Sheet)               // It sent the tile, which may be empty.
  | not_found(edition: Text?)  // It's sparse, and answered 404.
  | missing(reason: Text)

// The edition that the response's header names.
pub fn Answer.edition(self) -> read Text? {
  // The claims about editions are worded with this, so it's held to what was sent.
  claim if self is :sheet(sheet) { result == sheet.edition }
  claim if self is :not_found(edition) { result == edition }

  match self {
    :sheet(sheet) => sheet.edition
    :not_found(edition) => edition
    :missing(_) => none
  }
}

// Each parcel or restriction that was followed, with all the pieces that were found of it.
pub type Outlines = Map<Key, List<Frozen<Piece>>>

pub type MaxTiles = Int where 0 <= it <= 1_000_000

pub type Atlas {
  pub readonly zoom: Zoom,
  pub readonly part_gap: Length,  // How far from each piece its outline's other parts are sought.
  pub readonly answers: Map<Tile, Answer> = Map(),
  pub readonly followed: Outlines = Map(),
  pub readonly is_cut_short: Bool = false,  // A needed tile was left unasked, and so has no answer.
  has_sent_tile: Bool = false,
}
  claim @has_sent_tile == has_a_sheet(@answers)

spec fn has_a_sheet(answers: Map<Tile, Answer>) -> Bool {
  any _, answer in answers { answer is :sheet(_) }
}

// What counts as a tile that came. A sparse server's 404 is an empty tile, but a wrong address or
// zoom gets nothing but 404s, so they only count if the server sent some tile.
pub spec fn Atlas.came(self, tile: Tile) -> Bool {
  match @answers.get(tile) {
    some(:sheet(_)) => true
    some(:not_found(_)) => has_a_sheet(@answers)
    some(:missing(_)) | none => false
  }
}

pub fn Atlas.why_missing(self, tile: Tile) -> Text? {
  claim (result is none) == @came(tile)

  answer = @answers.get(tile) else return why_unasked(tile, @zoom)
  match answer {
    :sheet(_) => none
    :not_found(_) => if @has_sent_tile { none } else { "the server answered 404" }
    :missing(reason) => reason
  }
}

fn why_unasked(tile: Tile, zoom: Zoom) -> Text {
  if tile.is_on_map(zoom) {
    "--max-tiles was reached before it was asked for"
  } else {
    "it's off the edge of the map"
  }
}

// True if a sparse server's 404s didn't count as tiles.
pub fn Atlas.has_missing_404s(self) -> Bool {
  @answers.any((tile, answer) => answer is :not_found(_) and @why_missing(tile) is not none)
}

pub fn Atlas.sheet_at(self, tile: Tile) -> read Sheet? {
  if @answers.get(tile) is some(:sheet(sheet)) { sheet } else { none }
}

pub fn Atlas.pieces_in(self, tile: Tile) -> [Frozen<Piece>] {
  if @sheet_at(tile) is some(sheet) { sheet.pieces } else { [] }
}

// All of an outline's pieces that are in these tiles.
pub spec fn pieces_of(answers: Map<Tile, Answer>, key: Key, tiles: [Tile]) -> [Frozen<Piece>] {
  tiles.flat_map(tile => if answers.get(tile) is some(:sheet(sheet)) {
    sheet.pieces.filter(piece => piece.key == key)
  } else {
    []
  })
}

pub spec fn reaches(outlines: Outlines, tile: Tile) -> Bool {
  any _, pieces in outlines {
    any piece in pieces { piece.reaches.has(tile) }
  }
}

spec fn is_under_any(tile: Tile, zoom: Zoom, areas: [Bounds]) -> Bool {
  any area in areas { mercator.is_under(tile, zoom, area) }
}

spec fn count_outside(tiles: [Tile], zoom: Zoom, areas: [Bounds]) -> Int {
  tiles.count(tile => not is_under_any(tile, zoom, areas))
}

spec fn are_distinct(tiles: [Tile]) -> Bool {
  every i in 0..tiles.size {
    every j in 0..i { tiles[i] != tiles[j] }
  }
}

// The tile may hold another part of this piece's outline.
pub spec fn is_near(tile: Tile, piece: Piece, zoom: Zoom, part_gap: Length) -> Bool {
  piece.key.id is :named(_)
    and tile.is_on_map(zoom)
    and mercator.is_within(tile, zoom, piece.bounds, part_gap)
}

spec fn is_near_any(tile: Tile, outlines: Outlines, zoom: Zoom, part_gap: Length) -> Bool {
  any _, pieces in outlines {
    any piece in pieces { is_near(tile, piece, zoom, part_gap) }
  }
}

pub fn Atlas.tiles_near(self, pieces: [Frozen<Piece>]) -> List<Tile> {
  claim every tile: Tile {
    result.has(tile) == any piece in pieces { is_near(tile, piece, @zoom, @part_gap) }
  }

  named = pieces.filter(piece => piece.key.id is :named(_))
  widened = named.map(piece => piece.bounds.grown(@part_gap))
  mercator.tiles_under_any(widened, @zoom).filter(tile => tile.is_on_map(@zoom))
}

// Fetches the tiles under `areas`, which are in map units, and follows everything that has land in
// one of them, looking around each piece for other parts, until it all ends or `max_tiles` more
// have been asked for. `fetch` gives an answer for each tile in order, and no tile is asked for
// twice.
//
// `surroundings` are more areas, whose tiles count against `max_tiles` and go before any others
// that do.
pub fn gather(
  zoom: Zoom,
  areas: [Bounds],
  part_gap: Length,
  max_tiles: MaxTiles,
  fetch: fn([Tile]) -> List<Answer>,
  surroundings: [Bounds] = [],
) -> Atlas {
  claim result.zoom == zoom and result.part_gap == part_gap

  // Every tile under an area is asked for.
  claim every area in areas {
    every tile: Tile {
      if mercator.is_under(tile, zoom, area) { result.answers.has(tile) }
    }
  }

  // Besides those, no more than `max_tiles` are.
  claim count_outside(result.answers.keys(), zoom, areas) <= max_tiles

  // Until that many have been, so is every tile on the map that's under the surroundings, or that a
  // followed piece reaches or is near.
  claim if result.is_cut_short {
    count_outside(result.answers.keys(), zoom, areas) == max_tiles
  } else {
    every tile: Tile {
      if (is_under_any(tile, zoom, surroundings) or reaches(result.followed, tile))
            and tile.is_on_map(zoom)
          or is_near_any(tile, result.followed, zoom, part_gap) {
        result.answers.has(tile)
      }
    }
  }

  // An outline has each of its pieces from every tile that came, just once, and no others.
  claim every key, pieces in result.followed {
    pieces == pieces_of(result.answers, key, result.answers.keys())
  }

  areas_by_tile = by_tile(areas, zoom)
  var atlas = Atlas { zoom, part_gap }, wave = areas_by_tile.keys()
  atlas.record(wave, fetch(wave))

  prove count_outside(atlas.answers.keys(), zoom, areas) == 0

  var tiles_left: Int = max_tiles
  around = Set.of(mercator.tiles_under_any(surroundings, zoom))
  wave += atlas.ask(around, areas, edit tiles_left, fetch)

  var followed = atlas.keys_in(areas_by_tile, surroundings)
  spec var done: [Tile] = []
  loop {
    invariant atlas.zoom == zoom and atlas.part_gap == part_gap
    invariant atlas.answers.keys() == done + wave
    invariant every tile, _ in areas_by_tile { atlas.answers.has(tile) }
    invariant every key, pieces in followed { pieces == pieces_of(atlas.answers, key, done) }
    invariant atlas.is_cut_short or every tile in around {
      if tile.is_on_map(zoom) { atlas.answers.has(tile) }
    }

    invariant atlas.is_cut_short or every tile: Tile {
      if reaches(followed, tile) and tile.is_on_map(zoom)
          or is_near_any(tile, followed, zoom, part_gap) {
        atlas.answers.has(tile)
      }
    }

    invariant tiles_left >= 0 and (tiles_left == 0 or not atlas.is_cut_short)
    invariant count_outside(atlas.answers.keys(), zoom, areas) == max_tiles - tiles_left

    reached = atlas.follow(wave, edit followed)
    spec done = done + wave
    spec before = atlas.answers
    wave = atlas.ask(reached, areas, edit tiles_left, fetch)
    prove every key: Key {
      pieces_of(atlas.answers, key, done) == pieces_of(before, key, done)
    } by {
      same_pieces(before, atlas.answers, key, done)
    }

    if wave.is_empty() { return Atlas { ..atlas, followed } }
  }
}

// Fetches as many of the `wanted` tiles as are new, on the map and within the limit, and returns
// them.
fn Atlas.ask(
  edit self,
  wanted: Set<Tile>,
  areas: [Bounds],
  edit tiles_left: Int,
  fetch: fn([Tile]) -> List<Answer>,
) -> List<Tile> {
  proved require tiles_left >= 0
  proved require every tile: Tile {
    if is_under_any(tile, @zoom, areas) { @answers.has(tile) }
  }

  claim @zoom == old @zoom and @part_gap == old @part_gap
  claim @answers.keys() == (old @answers).keys() + result
  claim every tile: Tile {
    if (old @answers).has(tile) { identical(@answers.get(tile), (old @answers).get(tile)) }
  }

  claim every tile in result { not (old @answers).has(tile) }
  claim tiles_left == old tiles_left - result.size >= 0
  claim count_outside(@answers.keys(), @zoom, areas)
    == count_outside((old @answers).keys(), @zoom, areas) + result.size
  claim if @is_cut_short {
    old @is_cut_short or tiles_left == 0
  } else {
    not old @is_cut_short and every tile in wanted {
      if tile.is_on_map(@zoom) { @answers.has(tile) }
    }
  }

  var wave = wanted.keys().filter(tile => tile.is_on_map(@zoom) and not @answers.has(tile))
  if wave.size > tiles_left {
    wave = nearest(wave, areas, @zoom, tiles_left)
    @is_cut_short = true
  }

  if not wave.is_empty() { @record(wave, fetch(wave)) }
  tiles_left -= wave.size
  wave
}

proof fn same_pieces(one: Map<Tile, Answer>, other: Map<Tile, Answer>, key: Key, tiles: [Tile]) {
  require every tile in tiles { identical(one.get(tile), other.get(tile)) }
  claim pieces_of(one, key, tiles) == pieces_of(other, key, tiles)
}

// The gap can put tiles in one wave that are near the areas and others that are far from them.
fn nearest(tiles: [Tile], areas: [Bounds], zoom: Zoom, count: Size) -> List<Tile> {
  proved require are_distinct(tiles) and count <= tiles.size
  claim result.size == count and are_distinct(result) and every tile in result { tiles.has(tile) }

  var around = areas[0]
  for area in areas { around = around.union(area) }

  var sorted = tiles.sorted_by(tile => tile.steps_from(around, zoom))
  sorted.truncate(count)
  sorted
}

fn by_tile(areas: [Bounds], zoom: Zoom) -> Map<Tile, List<Bounds>> {
  claim every tile: Tile { result.has(tile) == is_under_any(tile, zoom, areas) }

  var found = Map<Tile, List<Bounds>>()
  for at, area in areas {
    invariant every tile: Tile { found.has(tile) == is_under_any(tile, zoom, areas[..at]) }

    tiles = mercator.tiles_under(area, zoom)
    spec before = found
    for place, tile in tiles {
      invariant every known: Tile {
        found.has(known) == (before.has(known) or tiles[..place].has(known))
      }

      found.get_or_insert(tile, []).push(area)
    }
  }

  found
}

// Returns the keys that have land in one of the areas or the surroundings, each with no pieces yet.
fn Atlas.keys_in(self, areas_by_tile: Map<Tile, List<Bounds>>, surroundings: [Bounds]) -> Outlines {
  claim every _, pieces in result { pieces.is_empty() }

  var keys: Outlines = Map()
  for tile, nearby in areas_by_tile {
    for piece in @pieces_in(tile) {
      if nearby.any(area => is_in(piece, area)) { keys[piece.key] = [] }
    }
  }

  // At a high zoom each of the surroundings has too many tiles to be listed by them.
  for tile, _ in @answers {
    others = @pieces_in(tile).filter(piece => not piece.land.is_empty() and not keys.has(piece.key))
    first = others.first() else continue
    square = first.units.bounds_to_map(first.units.square_of(tile))
    nearby = surroundings.filter(area => area.overlaps(square))
    for piece in others {
      if nearby.any(area => is_in(piece, area)) { keys[piece.key] = [] }
    }
  }

  keys
}

// Adds these tiles' pieces to the outlines that are followed, and returns the tiles that they
// reach or are near.
fn Atlas.follow(self, tiles: [Tile], edit followed: Outlines) -> Set<Tile> {
  claim every key: Key { followed.has(key) == (old followed).has(key) }
  claim every key, pieces in followed {
    pieces == (old followed)[key] + pieces_of(@answers, key, tiles)
  }

  claim every next: Tile {
    if reaches(followed, next) { reaches(old followed, next) or result.has(next) }
  }

  claim every next: Tile {
    if is_near_any(next, followed, @zoom, @part_gap) {
      is_near_any(next, old followed, @zoom, @part_gap) or result.has(next)
    }
  }

  var reached = Set<Tile>()
  for at, tile in tiles {
    invariant every key, pieces in followed {
      pieces == (old followed)[key] + pieces_of(@answers, key, tiles[..at])
    }

    sheet = @sheet_at(tile) else continue
    add_pieces(sheet.pieces, edit followed, edit reached)
    reached.extend(detached_parts(sheet, followed))
  }

  found = tiles.flat_map(tile => @pieces_in(tile)).filter(piece => followed.has(piece.key))
  prove every key, pieces in followed {
    every piece in pieces { (old followed)[key].has(piece) or found.has(piece) }
  }

  reached.extend(@tiles_near(found))
  reached
}

fn add_pieces(pieces: [Frozen<Piece>], edit followed: Outlines, edit reached: Set<Tile>) {
  claim every key: Key { followed.has(key) == (old followed).has(key) }
  claim every key, found in followed {
    found == (old followed)[key] + pieces.filter(piece => piece.key == key)
  }

  claim every next: Tile {
    if (old reached).has(next) { reached.has(next) }
  }

  claim every next: Tile {
    if reaches(followed, next) { reaches(old followed, next) or reached.has(next) }
  }

  for at, piece in pieces {
    invariant every key: Key { followed.has(key) == (old followed).has(key) }
    invariant every key, found in followed {
      found == (old followed)[key] + pieces[..at].filter(done => done.key == key)
    }

    invariant every next: Tile {
      if (old reached).has(next) { reached.has(next) }
    }

    invariant every next: Tile {
      if reaches(followed, next) { reaches(old followed, next) or reached.has(next) }
    }

    edit found = followed.get(piece.key) else continue
    found.push(piece)
    reached.extend(piece.reaches)
  }
}

// A detached part may show in the margin of a tile that has none of its outline's land.
fn detached_parts(sheet: Sheet, followed: Outlines) -> List<Tile> {
  sheet.continuations.filter_map((continuation, _) => {
    :named(key) = continuation.label else return none
    if continuation.sign == :in_margin and followed.has(key) { continuation.into } else { none }
  })
}

fn Atlas.record(edit self, tiles: [Tile], take answers: List<Answer>) {
  require answers.size == tiles.size
  proved require every tile in tiles { not @answers.has(tile) }
  proved require are_distinct(tiles)

  claim identical(self, Atlas { ..old self, answers: @answers, has_sent_tile: @has_sent_tile })
  claim @answers.keys() == (old @answers).keys() + tiles
  claim every tile: Tile {
    if tiles.has(tile) {
      @answers.has(tile)
    } else {
      identical(@answers.get(tile), (old @answers).get(tile))
    }
  }

  for at, answer in take answers {
    invariant @answers.keys() == (old @answers).keys() + tiles[..at]
    invariant @has_sent_tile == has_a_sheet(@answers)
    invariant every tile: Tile {
      if tiles[..at].has(tile) {
        @answers.has(tile)
      } else {
        identical(@answers.get(tile), (old @answers).get(tile))
      }
    }

    if answer is :sheet(_) { @has_sent_tile = true }
    @answers[tiles[at]] = answer
  }
}

fn is_in(piece: Piece, area: Bounds) -> Bool {
  piece.bounds.overlaps(area) and has_land_in(piece.land, piece.units.around(area))
}
