// What one tile says about the parcels or restrictions in it.
import ./geometry { Bounds, Edge, Point, bounds_of, twice_area }
import ./margins { Label, Overhang }
import ./mercator { Tile, Units, Zoom }
import ./rules { Rule }
import ./trim { clip, has_land_in, trim }
import ./vector_tile { Damage, Feature, Kind, Layer }

// Where a server keeps things in its tiles.
pub data Schema {
  layers: List<Text>,  // All of them, if this is empty.
  id_field: Text?,     // If this is none, a feature's own id is used.
  edition_field: Text,
  rules: List<Rule> = [],  // If there are any, they choose the features in place of `layers`.
}

// A rule is known by its place among the schema's.
pub type RuleIndex = Size

fn Schema.has_layer(self, name: Str) -> Bool {
  if @rules.is_empty() {
    @layers.is_empty() or @layers.has(name)
  } else {
    @rules.any(rule => rule.layer == name)
  }
}

fn Schema.rules_picking(self, layer: Str, feature: Feature) -> List<RuleIndex> {
  var picking = List<RuleIndex>()
  for at, rule in @rules {
    if rule.picks(layer, feature) { picking.push(at) }
  }

  picking
}

// A polygon with no id can't be matched with any other, so it's known by its place in its tile.
pub type Id = named(Text) | unnamed(Tile, Size)

pub fn Id.name(self) -> Text {
  match self {
    :named(name) => name
    :unnamed(tile, place) => "unnamed-{tile.x}-{tile.y}-{place + 1}"
  }
}

// Pieces with the same key are parts of the same parcel or restriction.
pub data Key { layer: Text, id: Id }

pub data Piece {
  key: Key,
  tile: Tile,
  units: Units,
  edition: Text?,       // From the feature's attributes.
  drawn: List<Edge>,    // As the server sent it, with its margin.
  land: List<Edge>,     // Just what's inside the tile.
  bounds: Bounds,       // Of `land`, or of the tile if there's none, in map units.
  box: Bounds,          // The same, but a hair with no land is just where it's drawn.
  reaches: List<Tile>,  // The neighbors in which it may go on.
  picked_by: List<RuleIndex>,
  rim: List<Edge>,  // What its setback is measured from, in map units, if it has one.
}

pub data Sheet {
  edition: Text?,  // From the response's header.
  pieces: List<Frozen<Piece>> = [],
  layer_names: List<Text> = [],        // Including those that the schema leaves out.
  layers_with_lines: List<Text> = [],  // Without rules, a line has no width to measure.

  // These two are from all its chosen features, including those that are only in the margin.
  feature_editions: Set<Text?> = Set(),
  kinds_picked: Set<(RuleIndex, Kind)> = Set(),

  // What the margin shows in other tiles, even of polygons that have no land in this one.
  overhangs: Map<Overhang, List<List<Edge>>> = Map(),
}

pub fn read(bytes: [u8], edition: Text?, tile: Tile, zoom: Zoom, schema: Schema) -> Sheet {
  var sheet = Sheet { edition }
  for layer in vector_tile.decode(bytes) {
    sheet.layer_names.push(layer.name)
    if not schema.has_layer(layer.name) {
      if schema.rules.is_empty() { check_polygons(layer) }
      continue
    }

    units = Units.at(zoom, layer.extent) else fail Damage.bad_layer
    square = units.square_of(tile)
    for feature in layer.features {
      picked_by = schema.rules_picking(layer.name, feature)
      if schema.rules.is_empty() {
        if feature.kind is :line | :unknown { sheet.layers_with_lines.push_unique(layer.name) }
        if feature.kind != :polygon { continue }
      } else if picked_by.is_empty() or feature.kind == :unknown or feature.commands.is_empty() {
        continue
      }

      for rule in picked_by { sheet.kinds_picked.add((rule, feature.kind)) }
      if feature.kind != :polygon { continue }

      drawn = shifted(feature.shape(), square.low)
      name = id_of(feature, schema)
      feature_edition = feature.attributes.get(schema.edition_field)?.text()
      sheet.feature_editions.add(feature_edition)
      for (into, land) in margins.beyond(drawn, tile, units) {
        overhang = Overhang { label: label_of(layer.name, name, feature_edition), units, into }
        sheet.overhangs.get_or_insert(overhang, []).push(land)
      }

      // A hair that rounds to no land is still a piece, or the tile would seem to lack it.
      land = trim(drawn, square)
      if land.is_empty() and not margins.may_show(drawn, tile, units) { continue }
      if twice_area(land) > i128(units.extent) * units.extent * 2 { fail Damage.bad_polygon }

      id: Id = if name is some(text) { :named(text) } else { :unnamed(tile, sheet.pieces.size) }
      has_setback = picked_by.any(at => schema.rules[at].setback > 0)
      sheet.pieces.push(Frozen.of(Piece {
        key: Key { layer: layer.name, id },
        tile,
        units,
        edition: feature_edition,
        reaches: neighbors_reached(tile, units, drawn, land),
        box: units.bounds_to_map(bounds_of(land) else drawn_box(drawn, square)),
        rim: if has_setback {
          rim_of(drawn, land, square).map(edge => units.edge_to_map(edge))
        } else {
          []
        },
        drawn,
        land,
        bounds: units.bounds_to_map(bounds_of(land) else square),
        picked_by,
      }))
    }
  }

  sheet
}

// Without rules, a broken polygon spoils its tile, even in a layer that's left out.
fn check_polygons(layer: Layer) {
  for feature in layer.features {
    if feature.kind == :polygon { _ = feature.shape() }
  }
}

// Some servers give every feature the id 0, or a blank one, to mean that it has none. Believing
// them would join unrelated parcels.
fn id_of(feature: Feature, schema: Schema) -> Text? {
  if schema.id_field is some(field) {
    name = (try feature.attributes.get(field)).text()
    if name.is_blank() { none } else { name }
  } else {
    number = try feature.id
    if number == 0 { none } else { "{number}" }
  }
}

fn label_of(layer: Str, name: Text?, edition: Text?) -> Label {
  if name is some(text) {
    :named(Key { layer, id: :named(text) })
  } else {
    :unnamed(layer, edition)
  }
}

fn shifted(shape: [Edge], offset: Point) -> List<Edge> {
  shape.map(edge => Edge {
    from: Point { x: edge.from.x + offset.x, y: edge.from.y + offset.y },
    to: Point { x: edge.to.x + offset.x, y: edge.to.y + offset.y },
  })
}

// A server's clipping leaves edges along the margin that aren't the polygon's, so only what's
// inside the tile is used.
fn rim_of(drawn: [Edge], land: [Edge], square: Bounds) -> List<Edge> {
  if land.is_empty() { clip(drawn, square) } else { land }
}

fn drawn_box(drawn: [Edge], square: Bounds) -> Bounds {
  bounds = bounds_of(drawn) else panic("a piece is drawn in its tile")
  Bounds { low: square.nearest_to(bounds.low), high: square.nearest_to(bounds.high) }
}

// Touching a neighbor at one point is enough, since rounding can shrink a narrow cut to that. The
// margin may also show a detached part, such as one across a road.
fn neighbors_reached(tile: Tile, units: Units, drawn: [Edge], land: [Edge]) -> List<Tile> {
  tile.neighbors().filter(neighbor => {
    square = units.square_of(neighbor)
    land.any(edge => square.has(edge.from)) or has_land_in(drawn, square)
  })
}
