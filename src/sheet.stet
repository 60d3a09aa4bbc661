// What one tile says about the parcels or restrictions in it.
import ./continuation { Continuation }
import ./footprint { Chosen, Footprint }
import ./geometry { Edge }
import ./mercator { Tile, Units, Zoom }
import ./piece { Id, Key, PickedBy, Piece, RuleIndex }
import ./rules { Rule }
import ./vector_tile { Damage, Feature, Kind, Layer }

// Where a server keeps things in its tiles.
pub data Schema {
  layers: List<Text>,  // All of them, if this is empty.
  id_field: Text?,     // If this is none, a feature's own id is used.
  edition_field: Text,
  rules: List<Rule> = [],  // If there are any, they choose the features in place of `layers`.
}

fn Schema.has_layer(self, name: Str) -> Bool {
  if @rules.is_empty() {
    @layers.is_empty() or @layers.has(name)
  } else {
    @rules.any(rule => rule.layer == name)
  }
}

fn Schema.rules_picking(self, layer: Str, feature: Feature) -> PickedBy {
  var picking = List<RuleIndex>()
  for at, rule in @rules {
    if rule.picks(layer, feature) { picking.push(at) }
  }

  picking
}

pub data Sheet {
  edition: Text?,  // From the response's header.
  pieces: List<Frozen<Piece>> = [],
  layer_names: List<Text> = [],        // Including those that the schema leaves out.
  layers_with_lines: List<Text> = [],  // Without rules, a line has no width to measure.

  // These two are from all its chosen features, including those that are only in the margin.
  feature_editions: Set<Text?> = Set(),
  kinds_picked: Set<(RuleIndex, Kind)> = Set(),

  // Where its features go on, even those that have no piece here. One that's `in_margin` has what's
  // shown in the neighbor, for each feature with that label.
  continuations: Map<Continuation, List<List<Edge>>> = Map(),
}

pub fn read(bytes: [u8], edition: Text?, tile: Tile, zoom: Zoom, schema: Schema) -> Sheet {
  var sheet = Sheet { edition }
  for layer in vector_tile.decode(bytes) {
    sheet.layer_names.push(layer.name)
    if not schema.has_layer(layer.name) {
      if schema.rules.is_empty() { check_polygons(layer) }
      continue
    }

    units = Units.at(zoom, layer.extent) else fail Damage.bad_layer
    for feature in layer.features {
      picked_by = schema.rules_picking(layer.name, feature)
      if schema.rules.is_empty() {
        if feature.kind is :line | :unknown { sheet.layers_with_lines.push_unique(layer.name) }
        if feature.kind != :polygon { continue }
      } else if picked_by.is_empty() or feature.kind == :unknown or feature.commands.is_empty() {
        continue
      }

      id = id_of(feature, schema) else Id.unnamed(tile, sheet.pieces.size)
      chosen = Chosen {
        key: Key { layer: layer.name, id, kind: feature.kind },
        tile,
        units,
        edition: feature.attributes.get(schema.edition_field)?.text(),
        has_setback: picked_by.any(at => schema.rules[at].setback > 0),
        picked_by,
      }

      sheet.add(chosen, feature.shape())
    }
  }

  sheet
}

fn Sheet.add(edit self, chosen: Chosen, shape: [Edge]) {
  @feature_editions.add(chosen.edition)
  for rule in chosen.picked_by { @kinds_picked.add((rule, chosen.key.kind)) }

  Footprint { piece, shown, bordered } = chosen.footprint(shape)
  if take piece is some(found) { @pieces.push(Frozen.of(found)) }

  for into in bordered {
    if not shown.any(each => each.0 == into) {
      @continuations[chosen.continuation(into, :on_border)] = []
    }
  }

  for (into, part) in take shown {
    @continuations.get_or_insert(chosen.continuation(into, :in_margin), []).push(part)
  }
}

// Without rules, a broken polygon spoils its tile, even in a layer that's left out.
fn check_polygons(layer: Layer) {
  for feature in layer.features {
    if feature.kind == :polygon { _ = feature.shape() }
  }
}

// Some servers give every feature the id 0, or a blank one, to mean that it has none. Believing
// them would join unrelated parcels.
fn id_of(feature: Feature, schema: Schema) -> Id? {
  if schema.id_field is some(field) {
    name = (try feature.attributes.get(field)).text()
    if name.is_blank() { none } else { :named(name) }
  } else {
    number = try feature.id
    if number == 0 { none } else { :named("{number}") }
  }
}
