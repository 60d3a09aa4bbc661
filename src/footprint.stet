// Turns a feature into its tile's piece, and finds the neighbors that it goes on into.
import ./continuation { Continuation, Label, Sign }
import ./geometry { Bounds, Edge, Point, bounds_of, there_and_back, has_point_in, twice_area }
import ./margins
import ./mercator { Tile, Units }
import ./piece { Key, PickedBy, Piece }
import ./seams
import ./tolerances { path_padding }
import ./trim { clip, own_edges, trim }
import ./vector_tile { Damage }

// What's known of a feature that the schema chose, apart from its shape.
pub data Chosen {
  key: Key,
  tile: Tile,
  units: Units,
  edition: Text?,
  picked_by: PickedBy,
  has_setback: Bool,
}

pub fn Chosen.continuation(self, into: Tile, sign: Sign) -> Continuation {
  label: Label = match @key.id {
    :named(_) => :named(@key)
    :unnamed(_, _) => :unnamed(@key.layer, @key.kind, @edition, @picked_by)
  }

  Continuation { label, units: @units, into, sign }
}

pub data Footprint {
  piece: Piece?,                    // None if the feature is only the neighbors' to count.
  shown: List<(Tile, List<Edge>)>,  // What the margin clearly shows in each neighbor.
  bordered: List<Tile>,             // The neighbors with a side or a line's end on their border.
}

// `shape` counts from the tile's northwest corner.
pub fn Chosen.footprint(self, shape: [Edge]) -> Footprint {
  placed = shifted(shape, @square().low)
  if @key.kind == :polygon { @polygon_footprint(placed) } else { @paths_footprint(placed) }
}

// What's in the margin is kept, since a well that's on a border may be in either tile.
fn Chosen.paths_footprint(self, shape: [Edge]) -> Footprint {
  paths = clip(shape, @neighborhood())
  drawn = there_and_back(paths)
  var piece: Piece? = none
  if bounds_of(drawn) is some(bounds) {
    piece = @piece_with_no_land(drawn, bounds.grown(path_padding), @rim_along(paths))
  }

  Footprint {
    piece,
    shown: margins.paths_shown(paths, @tile, @units),
    bordered: @tile.neighbors().filter(
      neighbor => @key.kind == :line and margins.has_end_in(shape, @units.square_of(neighbor))
    ),
  }
}

// A polygon as one tile has it.
data Clipped {
  drawn: List<Edge>,  // As the server sent it, with its margin.
  own: List<Edge>,    // The same, without the hairs that the server's clipping left.
  land: List<Edge>,   // Just what's inside the tile.
}

fn Chosen.polygon_footprint(self, take drawn: List<Edge>) -> Footprint {
  polygon = Clipped { own: own_edges(drawn, @square()), land: trim(drawn, @square()), drawn }
  reaches = @neighbors_reached(polygon)
  bordered = reaches.filter(next => margins.has_side_in(polygon.own, @units.square_of(next)))
  shown = margins.land_shown(polygon.drawn, @tile, @units)
  rim = @rim_along(polygon.own)

  // No neighbor has to have what isn't clearly shown there, so its setback is kept by this tile.
  keeps_setback = shown.is_empty() and not rim.is_empty()
  if not (@is_in_tile(polygon) or keeps_setback) {
    return Footprint { piece: none, shown, bordered }
  }

  Footprint { piece: @polygon_piece(polygon, reaches, rim), shown, bordered }
}

// A hair that rounds to no land counts too, or the tile would seem to lack it. That's one which is
// deep enough for a neighbor's margin to show, or one by the border that has no width at all.
fn Chosen.is_in_tile(self, polygon: Clipped) -> Bool {
  not polygon.land.is_empty()
    or margins.may_show(polygon.drawn, @tile, @units)
    or seams.has_hair(clip(polygon.own, @square()))
}

// Touching a neighbor at one point is enough, since rounding can shrink a narrow cut to that, or to
// a hair that isn't in `land`. The margin may also show a detached part, such as one across a road.
fn Chosen.neighbors_reached(self, polygon: Clipped) -> List<Tile> {
  inside = polygon.land + clip(polygon.drawn, @square())
  @tile.neighbors().filter(neighbor => {
    square = @units.square_of(neighbor)
    inside.any(edge => square.has(edge.from)) or has_point_in(polygon.own, square)
  })
}

fn Chosen.polygon_piece(
  self,
  take polygon: Clipped,
  take reaches: List<Tile>,
  take rim: List<Edge>,
) -> Piece {
  Clipped { drawn, land, .. } = take polygon
  if twice_area(land) > i128(@units.extent) * @units.extent * 2 { fail Damage.bad_polygon }

  bounds = @units.bounds_to_map(bounds_of(land) else drawn_box(drawn, @square()))
  drawn_bounds = drawn_box(drawn, @neighborhood())
  Piece { ..@piece_with_no_land(drawn, drawn_bounds, rim), land, bounds, reaches }
}

// That's all of a line's or a point's piece. `drawn_bounds` is in the server's units.
fn Chosen.piece_with_no_land(
  self,
  take drawn: List<Edge>,
  drawn_bounds: Bounds,
  take rim: List<Edge>,
) -> Piece {
  bounds = @units.bounds_to_map(drawn_bounds)
  Piece {
    key: @key,
    tile: @tile,
    units: @units,
    edition: @edition,
    drawn,
    land: [],
    bounds,
    drawn_bounds: bounds,
    reaches: [],
    picked_by: @picked_by,
    rim,
  }
}

fn Chosen.rim_along(self, edges: [Edge]) -> List<Edge> {
  if not @has_setback { return [] }

  clip(edges, @neighborhood()).map(edge => @units.edge_to_map(edge))
}

fn Chosen.square(self) -> Bounds { @units.square_of(@tile) }

// The tile and its eight neighbors. What's drawn past them may be off the map.
fn Chosen.neighborhood(self) -> Bounds { @square().grown(@units.extent) }

fn shifted(shape: [Edge], offset: Point) -> List<Edge> {
  shape.map(edge => Edge {
    from: Point { x: edge.from.x + offset.x, y: edge.from.y + offset.y },
    to: Point { x: edge.to.x + offset.x, y: edge.to.y + offset.y },
  })
}

fn drawn_box(drawn: [Edge], within: Bounds) -> Bounds {
  bounds = bounds_of(drawn) else panic("a piece has edges")
  Bounds { low: within.nearest_to(bounds.low), high: within.nearest_to(bounds.high) }
}
