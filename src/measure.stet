// Works out how much of a parcel is open.
import ./atlas { Atlas }
import ./continuation { Continuation }
import ./cross_check
import ./flaws { Flaw, check_pieces, check_tiles, has_every_tile, tiles_agree }
import ./geometry { Bounds, Point }
import ./grid { Cell, Run }
import ./mercator { Length, Meters, Tile }
import ./patches { Patch, patches_of, restricted_runs, runs_of, runs_under }
import ./piece { Key, Piece }
import ./rules { MapRule, largest_setback }
import ./stitch { SquareMeters, Stitched }

pub type Areas {
  pub readonly whole: SquareMeters,
  pub readonly restricted: SquareMeters,
  pub readonly open: SquareMeters,
}
  claim @open >= 0 and @restricted >= 0 and @open + @restricted == @whole

// What would be restricted if only this name subtracted anything. Without rules, it's a layer's.
pub data Share { name: Text, area: SquareMeters }

pub type Verdict =
  | measured(Areas, restricted_by: List<Share>)
  | parcel_flaw(Flaw)
  | restriction_flaw(Flaw)
  | grid_too_coarse

// What the second server sent. `open_cuts` has the tiles that lack a piece of some restriction, and
// `mixed` has the restrictions whose pieces name different editions. `rules` are in the order that
// the pieces know them by.
pub type Restrictions {
  pub readonly atlas: Atlas,
  rules: List<MapRule>,
  largest_setback: Length,
  open_cuts: Set<Tile>,
  mixed: Set<Key>,
}
  claim every rule in @rules { rule.setback <= @largest_setback }
  claim @largest_setback == 0 or any rule in @rules { rule.setback == @largest_setback }
  claim has_mixed_keys(@mixed, @atlas)
  claim every continuation: Continuation {
    if cross_check.is_dropped(@atlas, continuation) { @open_cuts.has(continuation.into) }
  }

pub fn Restrictions.of(
  take atlas: Atlas,
  outlines: [Stitched],
  rules: [MapRule] = [],
) -> Restrictions {
  claim identical(result.atlas, old atlas) and result.rules == rules

  // A polygon with no id is never joined, so all of its cuts look open. Its margins are still
  // checked, as are those of the polygons that weren't followed.
  named = outlines.filter(each => each.key.id is :named(_))
  unmet = cross_check.unmet(atlas).map(continuation => continuation.into)
  open_cuts = Set.of(named.flat_map(each => each.open_cuts) + unmet)
  mixed = mixed_keys(atlas)
  Restrictions { atlas, rules, largest_setback: largest_setback(rules), open_cuts, mixed }
}

spec fn has_mixed_keys(keys: Set<Key>, atlas: Atlas) -> Bool {
  every here: Tile {
    every there: Tile {
      every one in atlas.pieces_in(here) {
        every other in atlas.pieces_in(there) {
          if one.key == other.key and one.edition != other.edition { keys.has(one.key) }
        }
      }
    }
  }
}

fn mixed_keys(atlas: Atlas) -> Set<Key> {
  claim has_mixed_keys(result, atlas)

  mixed_among(atlas.answers.keys().flat_map(tile => atlas.pieces_in(tile)))
}

fn mixed_among(pieces: [Frozen<Piece>]) -> Set<Key> {
  claim every one in pieces {
    every other in pieces {
      if one.key == other.key and one.edition != other.edition { result.has(one.key) }
    }
  }

  var mixed = Set<Key>(), editions = Map<Key, Text?>()
  for at, piece in pieces {
    invariant every done in pieces[..at] {
      editions.has(done.key) and (mixed.has(done.key) or editions[done.key] == done.edition)
    }

    if editions.get_or_insert(piece.key, piece.edition) != piece.edition { mixed.add(piece.key) }
  }

  mixed
}

pub type GridMeters = Meters where 0.01 <= it <= 1000

// Returns the cell, in map units, that's this wide on the ground at `place`.
pub fn cell_at(place: Point, meters: GridMeters) -> Cell { mercator.length_at(place, meters) }

pub fn measure(parcel: Stitched, restrictions: Restrictions, cell: Cell) -> Verdict {
  // A parcel gets an area only if its own outline is whole, and every tile of restrictions under it
  // or within the largest setback came, from one edition.
  claim if result is :measured(_, _) {
    tiles = restrictions.tiles_for(parcel)
    parcel.flaw is none
      and has_every_tile(restrictions.atlas, tiles)
      and tiles_agree(restrictions.atlas, tiles)
  }

  // So no rule's setback stops at a tile's border.
  claim if result is :measured(_, _) {
    every rule in restrictions.rules {
      every piece in parcel.pieces {
        every tile: Tile {
          zoom = restrictions.atlas.zoom
          if rule.setback > 0
              and tile.is_on_map(zoom)
              and mercator.is_within(tile, zoom, piece.bounds, rule.setback) {
            restrictions.atlas.came(tile)
          }
        }
      }
    }
  }

  // Nor does it get an area if one of those tiles has dropped a restriction that a margin shows
  // there, whether or not that has an id.
  claim if result is :measured(_, _) {
    every continuation: Continuation {
      if cross_check.is_dropped(restrictions.atlas, continuation) {
        not restrictions.tiles_for(parcel).has(continuation.into)
      }
    }
  }

  // It's only refused for its restrictions if something is wrong with those tiles.
  claim (result is :restriction_flaw(_))
    == (parcel.flaw is none and not restrictions.are_sound_in(restrictions.tiles_for(parcel)))

  // The grid is only blamed if the parcel has no cell.
  claim if result is :grid_too_coarse { land_runs(parcel, cell, parcel.bounds()).is_empty() }

  // A flaw in its outline is the reason that's given.
  claim if parcel.flaw is some(flaw) {
    result == :parcel_flaw(flaw)
  } else {
    result is not :parcel_flaw(_)
  }

  // Its areas are the shares of its cells that the pieces in those tiles restrict.
  claim if result is :measured(areas, shares) {
    pieces = restrictions.tiles_for(parcel).flat_map(tile => restrictions.atlas.pieces_in(tile))
    is_counted(areas, shares, parcel, pieces, restrictions.rules, cell)
  }

  claim if result is :measured(areas, shares) { are_consistent(areas.restricted.units, shares) }

  if parcel.flaw is some(flaw) { return :parcel_flaw(flaw) }

  tiles = restrictions.tiles_for(parcel)
  if check_tiles(restrictions.atlas, tiles) is some(flaw) { return :restriction_flaw(flaw) }

  nearby = tiles.flat_map(tile => restrictions.atlas.pieces_in(tile))
  if restrictions.check_nearby(tiles, nearby) is some(flaw) { return :restriction_flaw(flaw) }

  count_on_grid(parcel, nearby, restrictions.rules, cell)
}

spec fn Restrictions.are_sound_in(self, tiles: [Tile]) -> Bool {
  has_every_tile(@atlas, tiles)
    and tiles_agree(@atlas, tiles)
    and each_agrees(tiles.flat_map(tile => @atlas.pieces_in(tile)))
    and every tile in tiles { not @open_cuts.has(tile) }
}

// The pieces of each restriction name one edition.
spec fn each_agrees(pieces: [Frozen<Piece>]) -> Bool {
  every one in pieces {
    every other in pieces {
      if one.key == other.key { one.edition == other.edition }
    }
  }
}

spec fn land_runs(parcel: Stitched, cell: Cell, bounds: Bounds) -> [Run] {
  parcel.pieces.flat_map(piece => runs_of(piece, cell, bounds))
}

// The open area is the share of the cells that no piece or setback restricts, and each name has the
// area that would be restricted if there were no other.
spec fn is_counted(
  areas: Areas,
  shares: [Share],
  parcel: Stitched,
  pieces: [Frozen<Piece>],
  rules: [MapRule],
  cell: Cell,
) -> Bool {
  bounds = parcel.bounds()
  land = land_runs(parcel, cell, bounds)
  areas.whole == parcel.square_meters()
    and cells_in(land) > 0
    and areas.restricted.units
      == taken(areas.whole.units, land, restricted_runs(pieces, rules, none, cell, bounds))
    and every name: Text {
      area_under(name, shares).units
        == taken(areas.whole.units, land, restricted_runs(pieces, rules, name, cell, bounds))
    }
}

spec fn cells_in(land: [Run]) -> Int { land.sum(run => run.end - run.start) }

// What's left of `whole` when the open cells have had their share of it, rounded down.
spec fn taken(whole: Int, land: [Run], restricted: [Run]) -> Int {
  if cells_in(land) > 0 {
    whole - whole * grid.open_in(land, restricted) / cells_in(land)
  } else {
    0
  }
}

// The restricted area is at least each name's, and at most their sum, which has no name twice.
spec fn are_consistent(restricted: Int, shares: [Share]) -> Bool {
  restricted <= shares.sum(share => share.area.units) and every at, share in shares {
    0 <= share.area.units <= restricted and every other in shares[..at] { other.name != share.name }
  }
}

// The tiles under the parcel, and then the others on the map that are within the largest setback.
fn Restrictions.tiles_for(self, parcel: Stitched) -> List<Tile> {
  claim every tile: Tile {
    result.has(tile) == any piece in parcel.pieces {
      mercator.is_under(tile, @atlas.zoom, piece.bounds)
        or @largest_setback > 0
          and tile.is_on_map(@atlas.zoom)
          and mercator.is_within(tile, @atlas.zoom, piece.bounds, @largest_setback)
    }
  }

  under = parcel.pieces.flat_map(piece => mercator.tiles_under(piece.bounds, @atlas.zoom))
  around = mercator.tiles_under_any(surroundings_of(parcel, @largest_setback), @atlas.zoom)
  Set.of(under + around.filter(tile => tile.is_on_map(@atlas.zoom))).keys()
}

// Returns where a feature has to be for its setback to reach the parcel.
pub fn surroundings_of(parcel: Stitched, distance: Length) -> List<Bounds> {
  if distance == 0 { [] } else { parcel.pieces.map(piece => piece.bounds.grown(distance)) }
}

// What's wrong with a restriction in other tiles doesn't change its overlap in these.
fn Restrictions.check_nearby(self, tiles: [Tile], nearby: [Frozen<Piece>]) -> Flaw? {
  proved require nearby == tiles.flat_map(tile => @atlas.pieces_in(tile))
  claim (result is none)
    == (each_agrees(nearby) and every tile in tiles { not @open_cuts.has(tile) })

  if not @mixed.is_empty() {
    for _, pieces in nearby.filter(piece => @mixed.has(piece.key)).group_by(piece => piece.key) {
      if check_pieces(pieces) is some(flaw) { return flaw }
    }
  }

  :open_cut((try tiles.first_where(tile => @open_cuts.has(tile))).name(@atlas.zoom))
}

fn count_on_grid(
  parcel: Stitched,
  restrictions: [Frozen<Piece>],
  rules: [MapRule],
  cell: Cell,
) -> Verdict {
  claim match result {
    :measured(areas, shares) => is_counted(areas, shares, parcel, restrictions, rules, cell)
      and are_consistent(areas.restricted.units, shares)
    :grid_too_coarse => land_runs(parcel, cell, parcel.bounds()).is_empty()
    else => false
  }

  bounds = parcel.bounds()
  land = parcel.pieces.flat_map(piece => runs_of(piece, cell, bounds))
  cells = grid.count_cells(land)
  if cells == 0 { return :grid_too_coarse }

  whole = parcel.square_meters()
  found = patches_of(restrictions, rules, cell, bounds)
  restricted = found.flat_map(patch => patch.runs)
  prove restricted == runs_under(found, none)
  areas = share_out(whole, grid.count_open(land, restricted), cells)
  :measured(areas, shares_of(whole, land, found))
}

// Returns a share for each name that restricts some of the land, in order.
fn shares_of(whole: SquareMeters, land: [Run], found: [Patch]) -> List<Share> {
  require whole >= 0
  proved require cells_in(land) > 0 and every patch in found { not patch.names.is_empty() }
  claim every name: Text {
    area_under(name, result).units == taken(whole.units, land, runs_under(found, name))
  }

  claim are_consistent(taken(whole.units, land, runs_under(found, none)), result)

  cells = grid.count_cells(land)
  names = names_in(found)
  var shares = List<Share>()
  spec var so_far: [Run] = []
  proof nothing_takes_nothing(whole.units, land)
  for at, name in names {
    invariant every share in shares {
      names[..at].has(share.name)
        and share.area.units == taken(whole.units, land, runs_under(found, share.name))
    }

    invariant every done in names[..at] {
      (any share in shares { share.name == done })
        or taken(whole.units, land, runs_under(found, done)) == 0
    }

    invariant every i, share in shares {
      0 <= share.area.units <= taken(whole.units, land, runs_under(found, none))
        and every other in shares[..i] { other.name != share.name }
    }

    invariant so_far == names[..at].flat_map(done => runs_under(found, done))
    invariant taken(whole.units, land, so_far) <= shares.sum(share => share.area.units)

    runs = found.flat_map(patch => if patch.names.has(name) { patch.runs[..] } else { [] })
    prove runs == runs_under(found, name)
    open_cells = grid.count_open(land, runs)
    if open_cells < cells {
      shares.push(Share { name, area: share_out(whole, open_cells, cells).restricted })
    }

    proof more_takes_more(whole.units, land, runs, runs_under(found, none))
    proof two_take_at_most_their_sum(whole.units, land, so_far, runs)
    spec so_far = so_far + runs
  }

  prove every patch in found {
    names.has(patch.names[0]) and every run in patch.runs {
      runs_under(found, patch.names[0]).has(run) and so_far.has(run)
    }
  }

  proof more_takes_more(whole.units, land, runs_under(found, none), so_far)
  prove every name: Text {
    if not names.has(name) { runs_under(found, name) == [] }
  }

  shares
}

fn names_in(found: [Patch]) -> List<Text> {
  claim every name: Text {
    result.has(name) == any patch in found { patch.names.has(name) }
  }

  claim every at, name in result { not result[..at].has(name) }

  Set.of(found.flat_map(patch => patch.names)).keys().sorted()
}

// A name that restricts none of the parcel has no share.
pub fn area_under(name: Str, shares: [Share]) -> SquareMeters {
  shares.first_where(share => share.name == name)?.area else 0
}

proof fn nothing_takes_nothing(whole: Int, land: [Run]) {
  require whole >= 0
  claim taken(whole, land, []) == 0
}

proof fn more_takes_more(whole: Int, land: [Run], fewer: [Run], more: [Run]) {
  require whole >= 0 and every run in fewer { more.has(run) }
  claim taken(whole, land, fewer) <= taken(whole, land, more)

  grid.more_opens_nothing(land, fewer, more)
}

// This depends on the open area being rounded down.
proof fn two_take_at_most_their_sum(whole: Int, land: [Run], one: [Run], other: [Run]) {
  require whole >= 0
  claim taken(whole, land, one + other) <= taken(whole, land, one) + taken(whole, land, other)

  grid.two_take_at_most_their_sum(land, one, other)
}

// The grid only gives the share that's open, so a parcel with no restriction keeps its exact area.
fn share_out(whole: SquareMeters, open_cells: Int, cells: Int) -> Areas {
  require whole >= 0
  proved require 0 <= open_cells <= cells and cells > 0
  claim result.whole == whole and result.open.units == whole.units * open_cells / cells

  open = SquareMeters.units(Int(i128(whole.units) * open_cells / cells))
  Areas { whole, restricted: whole - open, open }
}
