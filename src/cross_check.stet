// Holds each tile to what its neighbors show going on into it. That's how a tile that came empty,
// or without one of its features, is told from one where there's really nothing.
import ./atlas { Atlas }
import ./continuation { Continuation }
import ./geometry { Bounds, Edge, Point, bounds_of, has_point_in }
import ./mercator { Tile, Units }
import ./piece { Piece }
import ./sheet { Sheet }
import ./tolerances { border_slack, next_tile_slack }

// Some tile shows this land going on, and the tile that it's in has no piece with its label at all.
pub spec fn is_dropped(atlas: Atlas, continuation: Continuation) -> Bool {
  (is_in_a_margin(atlas, continuation) or is_cut_by_a_404(atlas, continuation))
    and has_no_piece(atlas, continuation)
}

spec fn is_in_a_margin(atlas: Atlas, continuation: Continuation) -> Bool {
  any _, answer in atlas.answers { answer is :sheet(sheet) and shows(sheet, continuation) }
}

spec fn shows(sheet: Sheet, continuation: Continuation) -> Bool {
  continuation.sign == :in_margin
    and sheet.continuations.get(continuation) is some(shapes)
    and not shapes.is_empty()
}

spec fn is_cut_by_a_404(atlas: Atlas, cut: Continuation) -> Bool {
  cut.sign == :on_border
    and atlas.answers.get(cut.into) is some(:not_found(_))
    and any _, answer in atlas.answers { answer is :sheet(sheet) and sheet.continuations.has(cut) }
}

spec fn has_no_piece(atlas: Atlas, continuation: Continuation) -> Bool {
  every piece in atlas.pieces_in(continuation.into) { not continuation.label.fits(piece) }
}

// Returns the continuations that the tile they go into has no piece for. A cut on the border of a
// 404 counts just as if a margin showed the land there.
pub fn unmet(atlas: Atlas) -> List<Continuation> {
  claim every continuation: Continuation {
    if is_dropped(atlas, continuation) { result.has(continuation) }
  }

  unmet_in_margins(atlas) + cuts_into_404s(atlas)
}

fn cuts_into_404s(atlas: Atlas) -> List<Continuation> {
  claim every cut: Continuation {
    if is_cut_by_a_404(atlas, cut) { result.has(cut) }
  }

  cuts = atlas.answers.keys().flat_map(tile => border_cuts(atlas, tile))
  cuts.filter(cut => atlas.answers.get(cut.into) is some(:not_found(_)))
}

fn border_cuts(atlas: Atlas, tile: Tile) -> List<Continuation> {
  claim every cut: Continuation {
    if atlas.sheet_at(tile) is some(sheet) and sheet.continuations.has(cut) {
      result.has(cut) or cut.sign != :on_border
    }
  }

  sheet = atlas.sheet_at(tile) else return []
  sheet.continuations.filter_map((cut, _) => if cut.sign == :on_border { cut } else { none })
}

fn unmet_in_margins(atlas: Atlas) -> List<Continuation> {
  claim every continuation: Continuation {
    if is_in_a_margin(atlas, continuation) and has_no_piece(atlas, continuation) {
      result.has(continuation)
    }
  }

  var found = List<Continuation>()
  for _, answer in atlas.answers {
    :sheet(sheet) = answer else continue
    for continuation, shapes in sheet.continuations {
      if continuation.sign != :in_margin { continue }

      pieces = atlas.pieces_in(continuation.into).filter(piece => continuation.label.fits(piece))
      if not shapes.all(shape => is_met(shape, shapes, continuation.units, pieces)) {
        found.push(continuation)
      }
    }
  }

  found
}

// Features with no id can only be told apart by where they are. So those that are `alike` are
// counted, or one that lies over another could stand in for it.
fn is_met(shape: [Edge], alike: [List<Edge>], units: Units, pieces: [Frozen<Piece>]) -> Bool {
  claim if pieces.is_empty() { not result }

  bounds = bounds_of(shape) else panic("what a margin shows has edges")
  reach = units.bounds_to_map(bounds.grown(border_slack))
  nearby = pieces.filter(piece => piece.drawn_bounds.overlaps(reach))
  if nearby.is_empty() { return false }

  probes_of(shape, bounds).all(probe => {
    spot = Bounds { low: probe, high: probe }
    around = units.bounds_to_map(spot.grown(border_slack))
    found = nearby.count(
      piece => has_point_in(piece.drawn, piece.units.around(around).grown(next_tile_slack))
    )
    found >= max(alike.count(other => has_point_in(other, spot)), 1)
  })
}

// The outermost corners, and the middles of the edges that leave them. That takes in the ends and
// the middle of each cut, however many other corners the shape has.
fn probes_of(shape: [Edge], bounds: Bounds) -> List<Point> {
  var probes = List<Point>()
  for edge in shape {
    if edge.from.x == bounds.low.x
        or edge.from.x == bounds.high.x
        or edge.from.y == bounds.low.y
        or edge.from.y == bounds.high.y {
      probes.push(edge.from)
      probes.push(Point { x: (edge.from.x + edge.to.x) / 2, y: (edge.from.y + edge.to.y) / 2 })
    }
  }

  probes
}
