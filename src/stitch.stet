// Joins a parcel's or a restriction's pieces, and decides whether the outline can be relied on.
import ./atlas { Atlas, is_near }
import ./continuation { Continuation }
import ./cross_check
import ./fit
import ./flaws { Flaw, check_pieces, check_tiles, has_every_tile, pieces_agree, tiles_agree }
import ./geometry { Bounds, shoelace }
import ./mercator { Tile, Units }
import ./outline { Polygon }
import ./piece { Key, Piece }
import ./rings { Ring, total_shoelace }

// An outline's rings as polygons, or the flaw that keeps them from being drawn.
pub type Figure = polygons(List<Polygon>) | undrawable(Flaw)

pub type Stitched {
  pub readonly key: Key,
  pub readonly pieces: List<Frozen<Piece>>,
  pub readonly units: Units,
  pub readonly rings: List<Ring>,
  pub readonly figure: Figure,
  pub readonly open_cuts: List<Tile>,
  pub readonly edition: Text?,
  pub readonly flaw: Flaw?,
}
  claim not @pieces.is_empty()

  // Without a flaw, both the rings that are measured and the polygons that are drawn have exactly
  // the area of the pieces, which are all in the same units.
  claim if @flaw is none {
    area = @pieces.sum(piece => shoelace(piece.land))
    total_shoelace(@rings) == area
      and @figure is :polygons(polygons)
      and polygons.sum(polygon => polygon.shoelace()) == area
      and every polygon in polygons { polygon.is_closed() }
  }
  claim if @flaw is none {
    every piece in @pieces { piece.units == @units }
  }
  claim if @flaw is none { @open_cuts.is_empty() }

pub type SquareMeters = Decimal(2)

// In map units.
pub fn Stitched.bounds(self) -> Bounds {
  claim every piece in @pieces {
    result.has(piece.bounds.low) and result.has(piece.bounds.high)
  }

  var bounds = @pieces[0].bounds
  for piece in @pieces { bounds = bounds.union(piece.bounds) }
  bounds
}

// Only for an outline without a flaw, as the area of any other means nothing.
pub fn Stitched.square_meters(self) -> SquareMeters {
  require @flaw is none

  units = F64(outline.twice_joined_area(@rings)) / 2.0
  SquareMeters.from_float(units * @units.square_meters_at(@bounds().center()), :half_even)
    else panic("pieces that don't overlap are no larger than the map")
}

// One of the pieces is in the tile, reaches it or is near it.
spec fn touches(atlas: Atlas, pieces: [Frozen<Piece>], tile: Tile) -> Bool {
  any piece in pieces {
    piece.tile == tile
      or piece.reaches.has(tile)
      or is_near(tile, piece, atlas.zoom, atlas.part_gap)
  }
}

// Every tile that the pieces touch came, and neither tiles nor pieces differ in edition.
pub spec fn has_one_source(atlas: Atlas, pieces: [Frozen<Piece>]) -> Bool {
  pieces_agree(pieces) and every one: Tile {
    every other: Tile {
      if touches(atlas, pieces, one) and touches(atlas, pieces, other) {
        has_every_tile(atlas, [one, other]) and tiles_agree(atlas, [one, other])
      }
    }
  }
}

pub fn stitch_all(atlas: Atlas) -> List<Stitched> {
  // Each outline that was followed is stitched from all of its pieces, and is only whole if their
  // tiles all came, from one edition.
  claim result.size == atlas.followed.size
  claim every _, pieces in atlas.followed {
    any each in result { each.pieces == pieces }
  }

  claim every each in result {
    if each.flaw is none { has_one_source(atlas, each.pieces) }
  }

  unmet = cross_check.unmet(atlas).group_by(continuation => continuation.label)
  var all = List<Stitched>()
  for key, pieces in atlas.followed {
    all.push(stitch(atlas, pieces, unmet.get(:named(key)) else []))
  }

  all.sorted_by(each => sort_key(each.key))
}

// Shorter ids come first, so that numbers are in order.
fn sort_key(key: Key) -> (Text, Int, Text) {
  name = key.id.name()
  (key.layer, name.size, name)
}

// `unmet` has what margins show of this outline in tiles that have no piece for it.
pub fn stitch(atlas: Atlas, pieces: [Frozen<Piece>], unmet: [Continuation]) -> Stitched {
  require not pieces.is_empty()

  // An outline has a flaw if a tile that it touches is missing, or if editions differ.
  claim if result.flaw is none { has_one_source(atlas, pieces) }

  // One without a flaw has exactly the area of its pieces.
  claim if result.flaw is none {
    total_shoelace(result.rings) == pieces.sum(piece => shoelace(piece.land))
  }

  // No piece is left out, and nothing is whole that a margin shows going on.
  claim result.pieces == pieces
  claim if result.flaw is none { unmet.is_empty() }

  // If a tile that it needs is missing, that's the reason given.
  claim if not has_every_tile(atlas, tiles_needed(atlas, pieces, unmet)) {
    result.flaw is some(:missing_tile(_, _))
  }

  // A missing tile or mixed editions are only given as the reason when that's so.
  claim if result.flaw is some(:missing_tile(_, _) | :mixed_editions(_, _)) {
    tiles = tiles_needed(atlas, pieces, unmet)
    not (has_every_tile(atlas, tiles) and tiles_agree(atlas, tiles) and pieces_agree(pieces))
  }

  first = pieces[0]
  source_flaw = check_tiles(atlas, tiles_needed(atlas, pieces, unmet)) else check_pieces(pieces)
  edition = if source_flaw is some(:mixed_editions(_, _)) {
    none
  } else {
    first.edition else atlas.sheet_at(first.tile)?.edition
  }

  unjoined = Stitched {
    key: first.key,
    pieces,
    units: first.units,
    rings: [],
    figure: :undrawable(:mixed_extents),
    open_cuts: [],
    edition,
    flaw: source_flaw else :mixed_extents,
  }

  if pieces.any(piece => piece.units != first.units) { return unjoined }

  rings = outline.join(pieces.map(piece => piece.land))
  figure = figure_of(rings)
  open_cuts = Set.of(fit.open_cuts(pieces) + tiles_shown(unmet)).keys()
  flaw = source_flaw else check_outline(pieces, open_cuts, figure)
  Stitched { ..unjoined, rings, figure, open_cuts, flaw }
}

fn figure_of(rings: [Ring]) -> Figure {
  polygons = outline.polygons_of(rings) catch reason {
    return :undrawable(match reason {
      :no_rings => :tangled
      :stray_hole => :stray_hole
    })
  }

  :polygons(polygons)
}

fn check_outline(pieces: [Frozen<Piece>], open_cuts: [Tile], figure: Figure) -> Flaw? {
  first = pieces[0]
  if first.key.id is :unnamed(_, _) and not first.reaches.is_empty() { return :no_id }
  if open_cuts.first() is some(tile) { return :open_cut(tile.name(first.units.zoom)) }
  if fit.have_overlap(pieces) { return :overlapping_pieces }
  if figure is :undrawable(flaw) { return flaw }
  if fit.are_tangled(pieces) { return :tangled }
  none
}

// Those that it's known to be in come first, so that a note names one of them if it can.
fn tiles_needed(atlas: Atlas, pieces: [Frozen<Piece>], unmet: [Continuation]) -> List<Tile> {
  claim every tile: Tile {
    result.has(tile)
      == (touches(atlas, pieces, tile) or any continuation in unmet { continuation.into == tile })
  }

  pieces.map(piece => piece.tile)
    + pieces.flat_map(piece => piece.reaches)
    + tiles_shown(unmet)
    + atlas.tiles_near(pieces)
}

fn tiles_shown(unmet: [Continuation]) -> List<Tile> { unmet.map(continuation => continuation.into) }
