// Holds each tile to what its neighbors' margins show in it. That's how a tile that came empty, or
// without one of its features, is told from one where there's really nothing.
import ./atlas { Atlas }
import ./geometry { Bounds, Edge, Point, bounds_of, perimeter, there_and_back, touches, twice_area }
import ./mercator { Tile, Units }
import ./seams
import ./sheet { Key, Piece, RuleIndex, Sheet }
import ./tangles
import ./tolerances { border_slack, clear_depth, next_tile_slack, sliver_width }
import ./trim { clip, trim }
import ./vector_tile { Kind }

// What a feature has in common with its piece in the next tile.
pub type Label = named(Key) | unnamed(layer: Text, Kind, edition: Text?, picked_by: List<RuleIndex>)

fn Label.fits(self, piece: Piece) -> Bool {
  match self {
    :named(key) => piece.key == key
    :unnamed(layer, kind, edition, picked_by) => piece.key.id is :unnamed(_, _)
      and piece.key.layer == layer
      and piece.key.kind == kind
      and piece.edition == edition
      and piece.picked_by == picked_by
  }
}

// Says that a tile's margin shows land with this label in a neighboring tile.
pub data Overhang { label: Label, units: Units, into: Tile }

// Returns the land that a polygon clearly has in each of its tile's neighbors.
pub fn beyond(drawn: [Edge], tile: Tile, units: Units) -> List<(Tile, List<Edge>)> {
  var found = List<(Tile, List<Edge>)>()
  bounds = bounds_of(drawn) else return found
  if units.extent <= 2 * border_slack { return found }

  for neighbor in tile.neighbors() {
    inner = units.square_of(neighbor).grown(-border_slack)
    if not bounds.overlaps(inner) { continue }

    land = trim(drawn, inner)
    if not is_sliver(land) { found.push((neighbor, land)) }
  }

  found
}

// The same for lines or points, which have to be as deep as a polygon's tip that isn't a sliver.
pub fn paths_beyond(paths: [Edge], tile: Tile, units: Units) -> List<(Tile, List<Edge>)> {
  if units.extent < 2 * clear_depth { return [] }

  square = units.square_of(tile)
  leaving = paths.filter(edge => not (square.has(edge.from) and square.has(edge.to)))
  tile.neighbors().filter_map(neighbor => {
    shown = clip(leaving, units.square_of(neighbor).grown(-clear_depth))
    if shown.is_empty() { none } else { (neighbor, there_and_back(shown)) }
  })
}

// True if a polygon has a side on the border of this square or past it, even one that has rounded
// to a point, as at a hair's end. A corner that just touches the border isn't a cut.
pub fn has_side_in(own: [Edge], square: Bounds) -> Bool {
  touching = own.filter(edge => edge.passes_through(square))
  perimeter(clip(touching, square)) > 0 or seams.dissolve(touching).size < touching.size
}

// The same for a line's ends. Each line starts with an edge that has no length.
pub fn has_end_in(lines: [Edge], square: Bounds) -> Bool {
  for at, edge in lines {
    is_last = lines.get(at + 1).map(next => next.from == next.to) else true
    if (edge.from == edge.to or is_last) and square.has(edge.to) { return true }
  }

  false
}

// True if a polygon goes far enough into its own tile for a neighbor's margin to show it there.
pub fn may_show(drawn: [Edge], tile: Tile, units: Units) -> Bool {
  units.extent > 2 * border_slack and touches(drawn, units.square_of(tile).grown(-border_slack))
}

// A sliver may round to nothing in the other tile. The area is quicker to find than the land, but
// leaves out the parts whose windings cancel.
fn is_sliver(shape: [Edge]) -> Bool {
  limit = sliver_width * perimeter(shape)
  twice_area(shape).abs() <= limit and 2.0 * tangles.Cover.of(shape).land <= F64(limit)
}

// Some tile shows this land going on, and the tile that it's in has no piece with its label at all.
pub spec fn is_dropped(atlas: Atlas, overhang: Overhang) -> Bool {
  (is_in_a_margin(atlas, overhang) or is_cut_by_a_404(atlas, overhang))
    and has_no_piece(atlas, overhang)
}

spec fn is_in_a_margin(atlas: Atlas, overhang: Overhang) -> Bool {
  any _, answer in atlas.answers { answer is :sheet(sheet) and shows(sheet, overhang) }
}

spec fn shows(sheet: Sheet, overhang: Overhang) -> Bool {
  sheet.overhangs.get(overhang) is some(shapes) and not shapes.is_empty()
}

spec fn is_cut_by_a_404(atlas: Atlas, cut: Overhang) -> Bool {
  atlas.answers.get(cut.into) is some(:sheet(next))
    and next.is_404
    and any _, answer in atlas.answers { answer is :sheet(sheet) and sheet.possible_cuts.has(cut) }
}

spec fn has_no_piece(atlas: Atlas, overhang: Overhang) -> Bool {
  every piece in atlas.pieces_in(overhang.into) { not overhang.label.fits(piece) }
}

// Returns the overhangs that the tile they go into has no piece for. A cut on the border of a 404
// counts just as if a margin showed the land there.
pub fn unmet(atlas: Atlas) -> List<Overhang> {
  claim every overhang: Overhang {
    if is_dropped(atlas, overhang) { result.has(overhang) }
  }

  unmet_in_margins(atlas) + cuts_into_404s(atlas)
}

fn cuts_into_404s(atlas: Atlas) -> List<Overhang> {
  claim every cut: Overhang {
    if is_cut_by_a_404(atlas, cut) { result.has(cut) }
  }

  cuts = atlas.answers.keys().flat_map(tile => atlas.sheet_at(tile)?.possible_cuts.keys() else [])
  cuts.filter(cut => atlas.sheet_at(cut.into) is some(next) and next.is_404)
}

fn unmet_in_margins(atlas: Atlas) -> List<Overhang> {
  claim every overhang: Overhang {
    if is_in_a_margin(atlas, overhang) and has_no_piece(atlas, overhang) { result.has(overhang) }
  }

  var found = List<Overhang>()
  for _, answer in atlas.answers {
    :sheet(sheet) = answer else continue
    for overhang, shapes in sheet.overhangs {
      pieces = atlas.pieces_in(overhang.into).filter(piece => overhang.label.fits(piece))
      if not shapes.all(shape => is_met(shape, shapes, overhang.units, pieces)) {
        found.push(overhang)
      }
    }
  }

  found
}

// Features with no id can only be told apart by where they are. So those that are `alike` are
// counted, or one that lies over another could stand in for it.
fn is_met(shape: [Edge], alike: [List<Edge>], units: Units, pieces: [Frozen<Piece>]) -> Bool {
  claim if pieces.is_empty() { not result }

  bounds = bounds_of(shape) else panic("an overhang has land")
  reach = units.bounds_to_map(bounds.grown(border_slack))
  nearby = pieces.filter(piece => piece.drawn_bounds.overlaps(reach))
  if nearby.is_empty() { return false }

  probes_of(shape, bounds).all(probe => {
    spot = Bounds { low: probe, high: probe }
    around = units.bounds_to_map(spot.grown(border_slack))
    found =
      nearby.count(piece => touches(piece.drawn, piece.units.around(around).grown(next_tile_slack)))
    found >= max(alike.count(other => touches(other, spot)), 1)
  })
}

// The outermost corners, and the middles of the edges that leave them. That takes in the ends and
// the middle of each cut, however many other corners the shape has.
fn probes_of(shape: [Edge], bounds: Bounds) -> List<Point> {
  var probes = List<Point>()
  for edge in shape {
    if edge.from.x == bounds.low.x
        or edge.from.x == bounds.high.x
        or edge.from.y == bounds.low.y
        or edge.from.y == bounds.high.y {
      probes.push(edge.from)
      probes.push(Point { x: (edge.from.x + edge.to.x) / 2, y: (edge.from.y + edge.to.y) / 2 })
    }
  }

  probes
}
