// Finds the cells that restrictions and their setbacks cover, and the names that each is under.
import ./geometry { Bounds, Edge }
import ./grid { Cell, Run }
import ./mercator { Length }
import ./piece { Piece }
import ./rules { MapRule }
import ./setback

// Some cells that are restricted under each of these names.
pub data Patch { names: List<Text>, runs: List<Run> }

// The cells that are restricted under this name, or under any name if it's none.
pub spec fn restricted_runs(
  pieces: [Frozen<Piece>],
  rules: [MapRule],
  name: Text?,
  cell: Cell,
  bounds: Bounds,
) -> [Run] {
  rims = rims_by_rule(pieces, rules, bounds)
  if rims.size != rules.size { return [] }  // This is never so, if that call returns.

  pieces.flat_map(piece => polygon_runs(piece, rules, name, cell, bounds))
    + range_list(0, rules.size)
      .flat_map(at => setback_runs(rims[at], rules[at], name, cell, bounds))
}

spec fn polygon_runs(
  piece: Piece,
  rules: [MapRule],
  name: Text?,
  cell: Cell,
  bounds: Bounds,
) -> [Run] {
  if piece.bounds.overlaps(bounds)
      and (name is none or name is some(text) and goes_by(piece, rules, text)) {
    runs_of(piece, cell, bounds)
  } else {
    []
  }
}

// Without rules, a piece goes by its layer's name.
spec fn goes_by(piece: Piece, rules: [MapRule], name: Text) -> Bool {
  if piece.picked_by.is_empty() {
    piece.key.layer == name
  } else {
    any at in piece.picked_by { at < rules.size and rules[at].name == name }
  }
}

spec fn setback_runs(
  rims: [[Edge]],
  rule: MapRule,
  name: Text?,
  cell: Cell,
  bounds: Bounds,
) -> [Run] {
  if not rims.is_empty() and (name is none or name == rule.name) {
    setback.runs_near(rims, rule.setback, cell, bounds)
  } else {
    []
  }
}

spec fn rims_near(
  pieces: [Frozen<Piece>],
  rule: Int,
  distance: Length,
  bounds: Bounds,
) -> [[Edge]] {
  pieces
    .filter(piece => piece.picked_by.has(rule) and may_reach(piece, distance, bounds))
    .map(piece => piece.rim[..])
}

pub spec fn runs_under(patches: [Patch], name: Text?) -> [Run] {
  patches.flat_map(patch => if name is some(text) and not patch.names.has(text) {
    []
  } else {
    patch.runs
  })
}

// Only the cells in `bounds` are sure to be there.
pub fn patches_of(
  pieces: [Frozen<Piece>],
  rules: [MapRule],
  cell: Cell,
  bounds: Bounds,
) -> List<Patch> {
  claim every patch in result { not patch.names.is_empty() }
  claim every name: Text? {
    runs_under(result, name) == restricted_runs(pieces, rules, name, cell, bounds)
  }

  polygon_patches(pieces, rules, cell, bounds)
    + setback_patches(rims_by_rule(pieces, rules, bounds), rules, cell, bounds)
}

fn polygon_patches(
  pieces: [Frozen<Piece>],
  rules: [MapRule],
  cell: Cell,
  bounds: Bounds,
) -> List<Patch> {
  claim every patch in result { not patch.names.is_empty() }
  claim every name: Text? {
    runs_under(result, name)
      == pieces.flat_map(piece => polygon_runs(piece, rules, name, cell, bounds))
  }

  var patches = List<Patch>()
  for at, piece in pieces {
    invariant every name: Text? {
      runs_under(patches, name)
        == pieces[..at].flat_map(done => polygon_runs(done, rules, name, cell, bounds))
    }

    if piece.bounds.overlaps(bounds) {
      patches.push(Patch { names: names_of(piece, rules), runs: runs_of(piece, cell, bounds) })
    }
  }

  patches
}

fn names_of(piece: Piece, rules: [MapRule]) -> List<Text> {
  claim not result.is_empty()
    and every name: Text { result.has(name) == goes_by(piece, rules, name) }

  if piece.picked_by.is_empty() {
    [piece.key.layer]
  } else {
    piece.picked_by.map(at => rules[at].name)
  }
}

pub fn runs_of(piece: Piece, cell: Cell, within: Bounds) -> List<Run> {
  // Of a large restriction, few edges are in any one parcel's rows.
  rows = piece.units.around(within)
  shape =
    piece.land.filter(edge => edge.is_in_rows_of(rows)).map(edge => piece.units.edge_to_map(edge))

  grid.runs_of(shape, cell, within)
}

fn setback_patches(
  rims: [List<[Edge]>],
  rules: [MapRule],
  cell: Cell,
  bounds: Bounds,
) -> List<Patch> {
  proved require rims.size == rules.size
  claim every patch in result { not patch.names.is_empty() }
  claim every name: Text? {
    runs_under(result, name) == range_list(0, rules.size)
      .flat_map(at => setback_runs(rims[at], rules[at], name, cell, bounds))
  }

  var patches = List<Patch>()
  for at, rule in rules {
    invariant every name: Text? {
      runs_under(patches, name) == range_list(0, at)
        .flat_map(done => setback_runs(rims[done], rules[done], name, cell, bounds))
    }

    if not rims[at].is_empty() {
      runs = setback.runs_near(rims[at], rule.setback, cell, bounds)
      patches.push(Patch { names: [rule.name], runs })
    }
  }

  patches
}

// Returns what each rule's setback may reach `bounds` from.
fn rims_by_rule(pieces: [Frozen<Piece>], rules: [MapRule], bounds: Bounds) -> List<List<[Edge]>> {
  claim result.size == rules.size
  claim every at, rule in rules { result[at] == rims_near(pieces, at, rule.setback, bounds) }

  var rims = List.filled(rules.size, List<[Edge]>())
  if rules.is_empty() { return rims }

  for place, piece in pieces {
    invariant every at, rule in rules {
      rims[at] == rims_near(pieces[..place], at, rule.setback, bounds)
    }

    spec before = rims
    for done, at in piece.picked_by {
      invariant every other, rule in rules {
        rims[other]
          == if piece.picked_by[..done].has(other) and may_reach(piece, rule.setback, bounds) {
            before[other] + [piece.rim[..]]
          } else {
            before[other]
          }
      }

      if may_reach(piece, rules[at].setback, bounds) { rims[at].push(piece.rim) }
    }
  }

  rims
}

fn may_reach(piece: Piece, distance: Length, bounds: Bounds) -> Bool {
  distance > 0 and piece.drawn_bounds.overlaps(bounds.grown(distance))
}
