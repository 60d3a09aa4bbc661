// Words what the user is told about a server's tiles, besides the notes in the table.
import ./atlas { Atlas, MaxTiles }
import ./cross_check
import ./flaws
import ./geometry { Bounds }
import ./mercator
import ./piece { RuleIndex }
import ./rules { Rule }
import ./sheet { Schema }
import ./source { Source }
import ./tangles
import ./vector_tile { Kind }

// The site's tiles that are missing or lack something, and so may hide whole outlines.
pub fn site_gaps(atlas: Atlas, source: Source, site: Bounds) -> List<Text> {
  server = source.role.name
  lacking = Set.of(cross_check.unmet(atlas).map(continuation => continuation.into))
  var gaps = List<Text>()
  for tile in mercator.tiles_under(site, atlas.zoom) {
    if flaws.check_tiles(atlas, [tile]) is some(flaw) {
      gaps.push("{server} {flaws.explain(flaw)}")
    } else if lacking.has(tile) {
      name = tile.name(atlas.zoom)
      gaps.push("{server} tile {name} lacks something that its neighbor's margin shows there")
    }
  }

  gaps
}

pub fn about_server(atlas: Atlas, source: Source, max_tiles: MaxTiles) -> List<Text> {
  server = source.role.name
  var warnings = List<Text>()
  if atlas.is_cut_short {
    warnings.push(
      "--max-tiles {max_tiles} was reached at the {server} server, so some outlines are unfinished"
    )
  }

  if atlas.has_missing_404s() {
    warnings.push(
      "the {server} server sent no tile at all, so its 404s aren't taken as empty tiles: "
        + "check the address and the zoom"
    )
  }

  if has_no_editions(atlas) {
    chosen = if source.schema.rules.is_empty() { "polygon" } else { "picked feature" }
    warnings.push(
      "the {server} server's editions weren't checked: no tile has the header "
        + "{source.edition_header}, and no {chosen} has the attribute {source.schema.edition_field}"
    )
  }

  warnings
}

// True if the server sent features that were chosen, and neither they nor any tile named an
// edition.
fn has_no_editions(atlas: Atlas) -> Bool {
  var has_features = false
  for _, answer in atlas.answers {
    if names_an_edition(answer.edition()) { return false }

    :sheet(sheet) = answer else continue
    if sheet.feature_editions.any(edition => names_an_edition(edition)) { return false }
    if not sheet.feature_editions.is_empty() { has_features = true }
  }

  has_features
}

fn names_an_edition(edition: Text?) -> Bool { edition is some(name) and not name.is_blank() }

// What may explain a run that found no parcel.
pub fn about_no_parcels(county: Atlas, source: Source) -> List<Text> {
  seen = layers_in(county)
  source.schema.layers.filter_map(layer => unseen_layer("layer", layer, seen))
}

// Each of these may be harmless, or may mean that restricted land is counted as open.
pub fn about_restrictions(zones: Atlas, source: Source) -> List<Text> {
  Schema { layers, rules, .. } = source.schema
  if rules.is_empty() { without_rules(zones, layers) } else { with_rules(zones, rules) }
}

fn without_rules(zones: Atlas, wanted_layers: [Text]) -> List<Text> {
  seen = layers_in(zones)
  var warnings = wanted_layers.filter_map(layer => unseen_layer("restriction layer", layer, seen))
  for _, answer in zones.answers {
    :sheet(sheet) = answer else continue
    for layer in sheet.layers_with_lines {
      warnings.push_unique("the layer {layer} has lines, which have no width and aren't subtracted")
    }
  }

  has_land =
    zones.answers.any((tile, _) => zones.pieces_in(tile).any(piece => tangles.has_land(piece.land)))

  // Either of the other warnings would already say why there's none.
  if not has_land and warnings.is_empty() { warnings.push("no restriction was found in any tile") }

  warnings
}

fn with_rules(zones: Atlas, rules: [Rule]) -> List<Text> {
  var picked = Set<(RuleIndex, Kind)>()
  for _, answer in zones.answers {
    if answer is :sheet(sheet) { picked.add_all(sheet.kinds_picked) }
  }

  seen = layers_in(zones)
  var warnings = List<Text>()
  for at, rule in rules {
    subject = "--rules line {rule.line}: the rule {rule.name}"
    if picked.has((at, :line)) or picked.has((at, :point)) {
      if rule.setback == 0 {
        warnings.push("{subject} picks lines or points, and has no setback to subtract them by")
      }
    } else if unseen_layer("layer", rule.layer, seen) is some(reason) {
      warnings.push("{subject} picks nothing, as {reason}")
    } else if not picked.has((at, :polygon)) {
      warnings.push("{subject} picks nothing in the tiles that were fetched")
    }
  }

  warnings
}

// If no tile has any layer, that says nothing about this one's name.
fn unseen_layer(noun: Str, layer: Text, seen: [Text]) -> Text? {
  if seen.is_empty() or seen.has(layer) { return none }

  "no tile has the {noun} {layer}, only: {seen.join(", ")}"
}

fn layers_in(atlas: Atlas) -> List<Text> {
  var names = Set<Text>()
  for _, answer in atlas.answers {
    if answer is :sheet(sheet) { names.extend(sheet.layer_names) }
  }

  names.keys().sorted()
}
