// Looks for pieces that don't fit together. All of a call's pieces have to be in the same units.
import ./geometry { Edge, Point, covers }
import ./grid
import ./mercator { Tile }
import ./piece { Piece }
import ./seams
import ./tangles
import ./tolerances { clear_depth, max_disagreement, max_speck, max_tangle_percent }

// Returns the tiles into which a piece is cut off with nothing there to meet it.
//
// An edge that's left on a border may be a true boundary, or come from rounding. So it only counts
// as an open cut if the piece's own margin shows that the land goes on.
pub fn open_cuts(pieces: [Frozen<Piece>]) -> List<Tile> {
  if pieces.all(piece => piece.reaches.is_empty()) { return [] }

  extent = pieces[0].units.extent
  by_tile = pieces.group_by(piece => piece.tile)
  joined = seams.dissolve(pieces.flat_map(piece => piece.land))
  var tiles = List<Tile>()
  for edge in joined {
    if not is_on_border(edge, extent) { continue }

    inside = by_tile.get(tile_of(beside(edge, -off_border, 0), extent)) else continue
    probes = probes_past(edge)
    goes_on = inside.any(piece => probes.all(probe => covers(piece.drawn, probe)))
    if goes_on and not probes.any(probe => covers(joined, probe)) {
      tiles.push_unique(tile_of(beside(edge, off_border, 0), extent))
    }
  }

  tiles
}

// The least step that takes a point off a border, and so into just one tile.
const off_border = 1

// Returns the corners of a rectangle just outside the edge, which is too wide and too deep for
// rounding to have put land in all of it.
fn probes_past(edge: Edge) -> [Point; 4] {
  half = max_disagreement / 2
  [
    beside(edge, off_border, -half),
    beside(edge, off_border, half),
    beside(edge, clear_depth, -half),
    beside(edge, clear_depth, half),
  ]
}

fn is_on_border(edge: Edge, extent: Int) -> Bool {
  (edge.from.x == edge.to.x and edge.from.x % extent == 0)
    or (edge.from.y == edge.to.y and edge.from.y % extent == 0)
}

// From the middle of an upright or level edge, goes `out` units away from the land, and `along`
// units in the edge's direction.
fn beside(edge: Edge, out: Int, along: Int) -> Point {
  (east, south) = edge.heading()
  Point {
    x: (edge.from.x + edge.to.x).floor_div(2) + south * out + east * along,
    y: (edge.from.y + edge.to.y).floor_div(2) - east * out + south * along,
  }
}

fn tile_of(point: Point, extent: Int) -> Tile {
  Tile { x: point.x.floor_div(extent), y: point.y.floor_div(extent) }
}

// True if two pieces in one tile cover the same land, as they do when a server repeats a feature.
// Their sum would count it twice.
pub fn have_overlap(pieces: [Frozen<Piece>]) -> Bool {
  pieces.group_by(piece => piece.tile).any((tile, together) => {
    if together.size == 1 { return false }

    // A cell is one unit, unless the tile is finer than usual.
    units = together[0].units
    cell = units.extent.ceil_div(4096)
    grid.has_overlap(
      together.flat_map(piece => grid.runs_of(piece.land, cell, units.square_of(tile)))
    )
  })
}

// True if the pieces cross or overlap themselves, so that their area isn't that of their land.
// Rounding makes tiny tangles in sound polygons, and those don't count.
pub fn are_tangled(pieces: [Frozen<Piece>]) -> Bool {
  var tally = tangles.Tally {}
  for _, together in pieces.group_by(piece => piece.tile) {
    tally.add(together.flat_map(piece => piece.land))
  }

  tally.tangled > max_speck and tally.tangled * 100.0 > tally.land * max_tangle_percent
}
