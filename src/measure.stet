// Works out how much of a parcel is open.
import ./atlas { Atlas }
import ./covers { Cover, covers_of, runs_of }
import ./flaws { Flaw, check_pieces, check_tiles, has_every_tile, tiles_agree }
import ./geometry { Bounds, Point }
import ./grid { Cell, Run }
import ./margins { Overhang }
import ./mercator { Length, Meters, Tile }
import ./rules { MapRule, largest_setback }
import ./sheet { Key, Piece }
import ./stitch { SquareMeters, Stitched }

pub type Areas {
  pub readonly whole: SquareMeters,
  pub readonly restricted: SquareMeters,
  pub readonly open: SquareMeters,
}
  claim @open >= 0 and @restricted >= 0 and @open + @restricted == @whole

// What would be restricted if only this name subtracted anything. Without rules, it's a layer's.
pub data Share { name: Text, area: SquareMeters }

pub type Verdict =
  | measured(Areas, restricted_by: List<Share>)
  | parcel_flaw(Flaw)
  | restriction_flaw(Flaw)
  | grid_too_coarse

// What the second server sent. `open_cuts` has the tiles that lack a piece of some restriction, and
// `mixed` has the restrictions whose pieces name different editions. `rules` are in the order that
// the pieces know them by.
pub type Restrictions {
  pub readonly atlas: Atlas,
  rules: List<MapRule>,
  largest_setback: Length,
  open_cuts: Set<Tile>,
  mixed: Set<Key>,
}
  claim every rule in @rules { rule.setback <= @largest_setback }
  claim has_mixed_keys(@mixed, @atlas)
  claim every overhang: Overhang {
    if margins.is_dropped(@atlas, overhang) { @open_cuts.has(overhang.into) }
  }

pub fn Restrictions.of(
  take atlas: Atlas,
  outlines: [Stitched],
  rules: [MapRule] = [],
) -> Restrictions {
  claim identical(result.atlas, old atlas)

  // A polygon with no id is never joined, so all of its cuts look open. Its margins are still
  // checked, as are those of the polygons that weren't followed.
  named = outlines.filter(each => each.key.id is :named(_))
  unmet = margins.unmet(atlas).map(overhang => overhang.into)
  open_cuts = Set.of(named.flat_map(each => each.open_cuts) + unmet)
  mixed = mixed_keys(atlas)
  Restrictions { atlas, rules, largest_setback: largest_setback(rules), open_cuts, mixed }
}

spec fn has_mixed_keys(keys: Set<Key>, atlas: Atlas) -> Bool {
  every here: Tile {
    every there: Tile {
      every one in atlas.pieces_in(here) {
        every other in atlas.pieces_in(there) {
          if one.key == other.key and one.edition != other.edition { keys.has(one.key) }
        }
      }
    }
  }
}

fn mixed_keys(atlas: Atlas) -> Set<Key> {
  claim has_mixed_keys(result, atlas)

  mixed_among(atlas.answers.keys().flat_map(tile => atlas.pieces_in(tile)))
}

fn mixed_among(pieces: [Frozen<Piece>]) -> Set<Key> {
  claim every one in pieces {
    every other in pieces {
      if one.key == other.key and one.edition != other.edition { result.has(one.key) }
    }
  }

  var mixed = Set<Key>(), editions = Map<Key, Text?>()
  for at, piece in pieces {
    invariant every done in pieces[..at] {
      editions.has(done.key) and (mixed.has(done.key) or editions[done.key] == done.edition)
    }

    if editions.get_or_insert(piece.key, piece.edition) != piece.edition { mixed.add(piece.key) }
  }

  mixed
}

pub type GridMeters = Meters where 0.01 <= it <= 1000

// Returns the cell, in map units, that's this wide on the ground at `place`.
pub fn cell_at(place: Point, meters: GridMeters) -> Cell { mercator.length_at(place, meters) }

pub fn measure(parcel: Stitched, restrictions: Restrictions, cell: Cell) -> Verdict {
  // A parcel gets an area only if its own outline is whole, and every tile of restrictions under it
  // or within the largest setback came, from one edition.
  claim if result is :measured(_, _) {
    tiles = restrictions.tiles_for(parcel)
    parcel.flaw is none
      and has_every_tile(restrictions.atlas, tiles)
      and tiles_agree(restrictions.atlas, tiles)
  }

  // Nor does it get one if one of those has dropped a restriction that a margin shows there,
  // whether or not that has an id.
  claim if result is :measured(_, _) {
    every overhang: Overhang {
      if margins.is_dropped(restrictions.atlas, overhang) {
        not restrictions.tiles_for(parcel).has(overhang.into)
      }
    }
  }

  // It's only refused for its restrictions if something is wrong with those tiles.
  claim (result is :restriction_flaw(_))
    == (parcel.flaw is none and not restrictions.are_sound_in(restrictions.tiles_for(parcel)))

  // The grid is only blamed if the parcel has no cell.
  claim if result is :grid_too_coarse { land_runs(parcel, cell, parcel.bounds()).is_empty() }

  // A flaw in its outline is the reason that's given.
  claim if parcel.flaw is some(flaw) {
    result == :parcel_flaw(flaw)
  } else {
    result is not :parcel_flaw(_)
  }

  // Its open area is the share of its cells that no piece in any of those tiles restricts.
  claim if result is :measured(areas, _) {
    bounds = parcel.bounds()
    pieces = restrictions.tiles_for(parcel).flat_map(tile => restrictions.atlas.pieces_in(tile))
    areas.whole == parcel.square_meters()
      and is_shared_out(
        areas,
        land_runs(parcel, cell, bounds),
        restricted_runs(pieces, cell, bounds),
      )
  }

  if parcel.flaw is some(flaw) { return :parcel_flaw(flaw) }

  tiles = restrictions.tiles_for(parcel)
  if check_tiles(restrictions.atlas, tiles) is some(flaw) { return :restriction_flaw(flaw) }

  nearby = tiles.flat_map(tile => restrictions.atlas.pieces_in(tile))
  if restrictions.check_fit(tiles, nearby) is some(flaw) { return :restriction_flaw(flaw) }

  count_on_grid(parcel, nearby, restrictions.rules, cell)
}

spec fn Restrictions.are_sound_in(self, tiles: [Tile]) -> Bool {
  has_every_tile(@atlas, tiles)
    and tiles_agree(@atlas, tiles)
    and each_agrees(tiles.flat_map(tile => @atlas.pieces_in(tile)))
    and every tile in tiles { not @open_cuts.has(tile) }
}

// The pieces of each restriction name one edition.
spec fn each_agrees(pieces: [Frozen<Piece>]) -> Bool {
  every one in pieces {
    every other in pieces {
      if one.key == other.key { one.edition == other.edition }
    }
  }
}

spec fn land_runs(parcel: Stitched, cell: Cell, bounds: Bounds) -> [Run] {
  parcel.pieces.flat_map(piece => runs_of(piece, cell, bounds))
}

spec fn restricted_runs(pieces: [Frozen<Piece>], cell: Cell, bounds: Bounds) -> [Run] {
  pieces.flat_map(piece => if piece.bounds.overlaps(bounds) {
    runs_of(piece, cell, bounds)
  } else {
    []
  })
}

spec fn is_shared_out(areas: Areas, land: [Run], restricted: [Run]) -> Bool {
  cells = land.sum(run => run.end - run.start)
  open_cells = land.sum(run => grid.open_between(restricted, run.row, run.start, run.end))
  cells > 0 and areas.open.units == areas.whole.units * open_cells / cells
}

// The tiles under the parcel, and then the others on the map that are within the largest setback.
fn Restrictions.tiles_for(self, parcel: Stitched) -> List<Tile> {
  claim every tile: Tile {
    result.has(tile) == any piece in parcel.pieces {
      mercator.is_under(tile, @atlas.zoom, piece.bounds)
        or @largest_setback > 0
          and tile.is_on_map(@atlas.zoom)
          and mercator.is_within(tile, @atlas.zoom, piece.box, @largest_setback)
    }
  }

  under = parcel.pieces.flat_map(piece => mercator.tiles_under(piece.bounds, @atlas.zoom))
  around = mercator.tiles_under_any(surroundings_of(parcel, @largest_setback), @atlas.zoom)
  Set.of(under + around.filter(tile => tile.is_on_map(@atlas.zoom))).keys()
}

// Returns where a feature has to be for its setback to reach the parcel.
pub fn surroundings_of(parcel: Stitched, distance: Length) -> List<Bounds> {
  if distance == 0 { [] } else { parcel.pieces.map(piece => piece.box.grown(distance)) }
}

// What's wrong with a restriction in other tiles doesn't change its overlap in these.
fn Restrictions.check_fit(self, tiles: [Tile], nearby: [Frozen<Piece>]) -> Flaw? {
  proved require nearby == tiles.flat_map(tile => @atlas.pieces_in(tile))
  claim (result is none)
    == (each_agrees(nearby) and every tile in tiles { not @open_cuts.has(tile) })

  for _, pieces in nearby.filter(piece => @mixed.has(piece.key)).group_by(piece => piece.key) {
    if check_pieces(pieces) is some(flaw) { return flaw }
  }

  :open_cut((try tiles.first_where(tile => @open_cuts.has(tile))).name(@atlas.zoom))
}

fn count_on_grid(
  parcel: Stitched,
  restrictions: [Frozen<Piece>],
  rules: [MapRule],
  cell: Cell,
) -> Verdict {
  claim match result {
    :measured(areas, _) => {
      bounds = parcel.bounds()
      areas.whole == parcel.square_meters()
        and is_shared_out(
          areas,
          land_runs(parcel, cell, bounds),
          restricted_runs(restrictions, cell, bounds),
        )
    }
    :grid_too_coarse => land_runs(parcel, cell, parcel.bounds()).is_empty()
    else => false
  }

  bounds = parcel.bounds()
  land = parcel.pieces.flat_map(piece => runs_of(piece, cell, bounds))
  cells = grid.count_cells(land)
  if cells == 0 { return :grid_too_coarse }

  whole = parcel.square_meters()
  found = covers_of(restrictions, rules, cell, bounds)
  areas = share_out(whole, grid.count_open(land, found.flat_map(cover => cover.runs)), cells)
  :measured(areas, shares_of(whole, land, found))
}

// Returns a share for each name that restricts some of the land, in order.
fn shares_of(whole: SquareMeters, land: [Run], found: [Cover]) -> List<Share> {
  cells = grid.count_cells(land)
  var shares = List<Share>()
  for name in Set.of(found.flat_map(cover => cover.names)).keys().sorted() {
    runs = found.flat_map(cover => if cover.names.has(name) { cover.runs[..] } else { [] })
    open_cells = grid.count_open(land, runs)
    if open_cells < cells {
      shares.push(Share { name, area: share_out(whole, open_cells, cells).restricted })
    }
  }

  shares
}

// The grid only gives the share that's open, so a parcel with no restriction keeps its exact area.
fn share_out(whole: SquareMeters, open_cells: Int, cells: Int) -> Areas {
  require whole >= 0
  proved require 0 <= open_cells <= cells and cells > 0
  claim result.whole == whole and result.open.units == whole.units * open_cells / cells

  open = SquareMeters.units(Int(i128(whole.units) * open_cells / cells))
  Areas { whole, restricted: whole - open, open }
}
