// What one tile says about the parcels or restrictions in it.
import ./continuation { Continuation, Label }
import ./geometry { Bounds, Edge, Point, bounds_of, there_and_back, touches, twice_area }
import ./margins
import ./mercator { Tile, Units, Zoom }
import ./piece { Id, Key, PickedBy, Piece, RuleIndex }
import ./rules { Rule }
import ./seams
import ./tolerances { path_padding }
import ./trim { clip, own_edges, trim }
import ./vector_tile { Damage, Feature, Kind, Layer }

// Where a server keeps things in its tiles.
pub data Schema {
  layers: List<Text>,  // All of them, if this is empty.
  id_field: Text?,     // If this is none, a feature's own id is used.
  edition_field: Text,
  rules: List<Rule> = [],  // If there are any, they choose the features in place of `layers`.
}

fn Schema.has_layer(self, name: Str) -> Bool {
  if @rules.is_empty() {
    @layers.is_empty() or @layers.has(name)
  } else {
    @rules.any(rule => rule.layer == name)
  }
}

fn Schema.rules_picking(self, layer: Str, feature: Feature) -> PickedBy {
  var picking = List<RuleIndex>()
  for at, rule in @rules {
    if rule.picks(layer, feature) { picking.push(at) }
  }

  picking
}

pub data Sheet {
  edition: Text?,        // From the response's header.
  is_404: Bool = false,  // A sparse server has no such tile, which is empty unless it's been lost.
  pieces: List<Frozen<Piece>> = [],
  layer_names: List<Text> = [],        // Including those that the schema leaves out.
  layers_with_lines: List<Text> = [],  // Without rules, a line has no width to measure.

  // These two are from all its chosen features, including those that are only in the margin.
  feature_editions: Set<Text?> = Set(),
  kinds_picked: Set<(RuleIndex, Kind)> = Set(),

  // Where its features go on, even those that have no piece here. One that's `in_margin` has what's
  // shown in the neighbor, for each feature with that label.
  continuations: Map<Continuation, List<List<Edge>>> = Map(),
}

pub fn read(bytes: [u8], edition: Text?, tile: Tile, zoom: Zoom, schema: Schema) -> Sheet {
  claim if succeeds { not result.is_404 }

  var sheet = Sheet { edition }
  for layer in vector_tile.decode(bytes) {
    sheet.layer_names.push(layer.name)
    if not schema.has_layer(layer.name) {
      if schema.rules.is_empty() { check_polygons(layer) }
      continue
    }

    units = Units.at(zoom, layer.extent) else fail Damage.bad_layer
    for feature in layer.features {
      picked_by = schema.rules_picking(layer.name, feature)
      if schema.rules.is_empty() {
        if feature.kind is :line | :unknown { sheet.layers_with_lines.push_unique(layer.name) }
        if feature.kind != :polygon { continue }
      } else if picked_by.is_empty() or feature.kind == :unknown or feature.commands.is_empty() {
        continue
      }

      about = About {
        layer: layer.name,
        kind: feature.kind,
        name: id_of(feature, schema),
        edition: feature.attributes.get(schema.edition_field)?.text(),
        has_setback: picked_by.any(at => schema.rules[at].setback > 0),
        picked_by,
      }

      sheet.feature_editions.add(about.edition)
      for rule in about.picked_by { sheet.kinds_picked.add((rule, about.kind)) }

      shape = shifted(feature.shape(), units.square_of(tile).low)
      if about.kind == :polygon {
        sheet.add_polygon(about, shape, tile, units)
      } else {
        sheet.add_paths(about, shape, tile, units)
      }
    }
  }

  sheet
}

// What's known of a chosen feature, apart from its shape.
data About {
  layer: Str,
  kind: Kind,
  name: Text?,
  edition: Text?,
  has_setback: Bool,
  picked_by: PickedBy,
}

fn About.key_at(self, tile: Tile, place: Size) -> Key {
  id: Id = if @name is some(text) { :named(text) } else { :unnamed(tile, place) }
  Key { layer: @layer, id, kind: @kind }
}

fn About.label(self) -> Label {
  if @name is some(text) {
    :named(Key { layer: @layer, id: :named(text), kind: @kind })
  } else {
    :unnamed(@layer, @kind, @edition, @picked_by)
  }
}

fn About.rim_along(self, edges: [Edge], units: Units) -> List<Edge> {
  if @has_setback { edges.map(edge => units.edge_to_map(edge)) } else { [] }
}

fn Sheet.add_polygon(edit self, about: About, take drawn: List<Edge>, tile: Tile, units: Units) {
  beyond = margins.beyond(drawn, tile, units)
  square = units.square_of(tile)
  land = trim(drawn, square)
  own = own_edges(drawn, square)
  rim = about.rim_along(clip(own, square.grown(units.extent)), units)

  // A hair that rounds to no land is still a piece, or the tile would seem to lack it. So is what
  // only the margin shows, if it has a setback and is so thin that its own tile may lack it.
  is_piece = not land.is_empty()
    or margins.may_show(drawn, tile, units)
    or seams.has_hair(clip(own, square))
    or beyond.is_empty() and not rim.is_empty()

  reaches = neighbors_reached(tile, units, land + clip(drawn, square), own)
  bordered = reaches.filter(neighbor => margins.has_side_in(own, units.square_of(neighbor)))
  @add_continuations(about, units, beyond, bordered)
  if not is_piece { return }
  if twice_area(land) > i128(units.extent) * units.extent * 2 { fail Damage.bad_polygon }

  @pieces.push(Frozen.of(Piece {
    key: about.key_at(tile, @pieces.size),
    tile,
    units,
    edition: about.edition,
    reaches,
    bounds: units.bounds_to_map(bounds_of(land) else drawn_box(drawn, square)),
    drawn_bounds: units.bounds_to_map(drawn_box(drawn, square.grown(units.extent))),
    drawn,
    land,
    picked_by: about.picked_by,
    rim,
  }))
}

// What's in the margin is kept, since a well that's on a border may be in either tile. What's past
// the tile's neighbors may be off the map.
fn Sheet.add_paths(edit self, about: About, shape: [Edge], tile: Tile, units: Units) {
  paths = clip(shape, units.square_of(tile).grown(units.extent))
  bordered = tile.neighbors().filter(
    neighbor => about.kind == :line and margins.has_end_in(shape, units.square_of(neighbor))
  )
  @add_continuations(about, units, margins.paths_beyond(paths, tile, units), bordered)

  // A point's bounds need some width, to overlap the place where another tile has drawn it.
  drawn = there_and_back(paths)
  bounds = units.bounds_to_map((bounds_of(drawn) else return).grown(path_padding))
  @pieces.push(Frozen.of(Piece {
    key: about.key_at(tile, @pieces.size),
    tile,
    units,
    edition: about.edition,
    reaches: [],
    drawn,
    land: [],
    bounds,
    drawn_bounds: bounds,
    picked_by: about.picked_by,
    rim: about.rim_along(paths, units),
  }))
}

fn Sheet.add_continuations(
  edit self,
  about: About,
  units: Units,
  take shown: List<(Tile, List<Edge>)>,
  bordered: [Tile],
) {
  for into in bordered {
    if not shown.any(each => each.0 == into) {
      @continuations[Continuation { label: about.label(), units, into, sign: :on_border }] = []
    }
  }

  for (into, shape) in take shown {
    continuation = Continuation { label: about.label(), units, into, sign: :in_margin }
    @continuations.get_or_insert(continuation, []).push(shape)
  }
}

// Without rules, a broken polygon spoils its tile, even in a layer that's left out.
fn check_polygons(layer: Layer) {
  for feature in layer.features {
    if feature.kind == :polygon { _ = feature.shape() }
  }
}

// Some servers give every feature the id 0, or a blank one, to mean that it has none. Believing
// them would join unrelated parcels.
fn id_of(feature: Feature, schema: Schema) -> Text? {
  if schema.id_field is some(field) {
    name = (try feature.attributes.get(field)).text()
    if name.is_blank() { none } else { name }
  } else {
    number = try feature.id
    if number == 0 { none } else { "{number}" }
  }
}

fn shifted(shape: [Edge], offset: Point) -> List<Edge> {
  shape.map(edge => Edge {
    from: Point { x: edge.from.x + offset.x, y: edge.from.y + offset.y },
    to: Point { x: edge.to.x + offset.x, y: edge.to.y + offset.y },
  })
}

fn drawn_box(drawn: [Edge], within: Bounds) -> Bounds {
  bounds = bounds_of(drawn) else panic("a piece has edges")
  Bounds { low: within.nearest_to(bounds.low), high: within.nearest_to(bounds.high) }
}

// Touching a neighbor at one point is enough, since rounding can shrink a narrow cut to that, or to
// a hair that isn't in `land`. The margin may also show a detached part, such as one across a road.
fn neighbors_reached(tile: Tile, units: Units, inside: [Edge], own: [Edge]) -> List<Tile> {
  tile.neighbors().filter(neighbor => {
    square = units.square_of(neighbor)
    inside.any(edge => square.has(edge.from)) or touches(own, square)
  })
}
