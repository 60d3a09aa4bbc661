// Finds the cells that restrictions and their setbacks cover, and the names that each is under.
import ./geometry { Bounds, Edge }
import ./grid { Cell, Run }
import ./rules { MapRule }
import ./setback
import ./sheet { Piece }

// Some cells that are restricted under each of these names.
pub data Cover { names: List<Text>, runs: List<Run> }

// Only the cells in `bounds` are sure to be there.
pub fn covers_of(
  pieces: [Frozen<Piece>],
  rules: [MapRule],
  cell: Cell,
  bounds: Bounds,
) -> List<Cover> {
  polygon_covers(pieces, rules, cell, bounds) + setback_covers(pieces, rules, cell, bounds)
}

fn polygon_covers(
  pieces: [Frozen<Piece>],
  rules: [MapRule],
  cell: Cell,
  bounds: Bounds,
) -> List<Cover> {
  var covers = List<Cover>()
  for piece in pieces {
    if piece.bounds.overlaps(bounds) {
      covers.push(Cover { names: names_of(piece, rules), runs: runs_of(piece, cell, bounds) })
    }
  }

  covers
}

fn names_of(piece: Piece, rules: [MapRule]) -> List<Text> {
  if piece.picked_by.is_empty() {
    [piece.key.layer]
  } else {
    piece.picked_by.map(at => rules[at].name)
  }
}

pub fn runs_of(piece: Piece, cell: Cell, within: Bounds) -> List<Run> {
  // Of a large restriction, few edges are in any one parcel's rows.
  rows = piece.units.around(within)
  shape =
    piece.land.filter(edge => edge.is_in_rows_of(rows)).map(edge => piece.units.edge_to_map(edge))

  grid.runs_of(shape, cell, within)
}

fn setback_covers(
  pieces: [Frozen<Piece>],
  rules: [MapRule],
  cell: Cell,
  bounds: Bounds,
) -> List<Cover> {
  rims = rims_by_rule(pieces, rules, bounds)
  var covers = List<Cover>()
  for at, rule in rules {
    if not rims[at].is_empty() {
      runs = setback.runs_near(rims[at], rule.setback, cell, bounds)
      covers.push(Cover { names: [rule.name], runs })
    }
  }

  covers
}

// Returns what each rule's setback may reach `bounds` from.
fn rims_by_rule(pieces: [Frozen<Piece>], rules: [MapRule], bounds: Bounds) -> List<List<[Edge]>> {
  var rims = List.filled(rules.size, List<[Edge]>())
  for piece in pieces {
    for at in piece.picked_by {
      distance = rules[at].setback
      if distance > 0 and piece.bounds.overlaps(bounds.grown(distance)) { rims[at].push(piece.rim) }
    }
  }

  rims
}
