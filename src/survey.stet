// The whole job for one site, apart from how tiles are fetched and results are saved.
import ./atlas { Answer, Atlas, MaxTiles }
import ./cross_check
import ./flaws
import ./geometry { Bounds }
import ./measure { GridMeters, Restrictions, Verdict }
import ./mercator { Meters, Tile, Zoom }
import ./piece { RuleIndex }
import ./rules { Rule }
import ./stitch { Stitched }
import ./tangles
import ./vector_tile { Kind }

pub type GapMeters = Meters where 0 <= it <= 1000

// `site` is in map units. `restriction_layers` has those that the user asked for by name, and
// `rules` are those of the second server's schema. The edition's header and field are only for a
// warning.
pub data Plan {
  site: Bounds,
  grid: GridMeters,
  part_gap: GapMeters,
  max_tiles: MaxTiles,
  parcel_zoom: Zoom,
  restriction_zoom: Zoom,
  restriction_layers: List<Text>,
  rules: List<Rule> = [],
  edition_header: Text,
  edition_field: Text,
}

pub data Survey {
  parcels: List<Stitched>,
  verdicts: List<Verdict>,  // One for each parcel.
  restrictions: List<Stitched>,
  site_gaps: List<Text>,  // The site's missing or lacking tiles, which may hide whole outlines.
  warnings: List<Text>,
}

pub data NoParcels { site_gaps: List<Text>, layers_seen: List<Text>, warnings: List<Text> }

pub fn run(
  plan: Plan,
  fetch_parcels: fn([Tile]) -> List<Answer>,
  fetch_restrictions: fn([Tile]) -> List<Answer>,
) -> Survey {
  // Each verdict is beside its own parcel, and is only an area if that parcel is whole.
  claim if succeeds {
    result.verdicts.size == result.parcels.size and every at, parcel in result.parcels {
      if result.verdicts[at] is :measured(areas, _) {
        parcel.flaw is none and areas.whole == parcel.square_meters()
      }
    }
  }

  part_gap = mercator.length_at(plan.site.center(), plan.part_gap)
  county = atlas.gather(plan.parcel_zoom, [plan.site], part_gap, plan.max_tiles, fetch_parcels)
  parcels = stitch.stitch_all(county)
  parcel_gaps = gaps_in(county, plan.site, "parcel")
  if parcels.is_empty() {
    fail NoParcels {
      site_gaps: parcel_gaps,
      layers_seen: layers_in(county),
      warnings: server_warnings(county, "parcel", plan),
    }
  }

  map_rules = plan.rules.map(rule => rule.measured_at(plan.site.center()))
  setback = rules.largest_setback(map_rules)
  surroundings = parcels.flat_map(parcel => measure.surroundings_of(parcel, setback))

  // A parcel may run far off the site, and is measured all the way.
  areas = [plan.site] + parcels.flat_map(parcel => parcel.pieces.map(piece => piece.bounds))
  zones = atlas.gather(
    plan.restriction_zoom,
    areas,
    part_gap: 0,
    plan.max_tiles,
    fetch_restrictions,
    surroundings,
  )
  outlines = stitch.stitch_all(zones)
  restrictions = Restrictions.of(zones, outlines, map_rules)

  cell = measure.cell_at(plan.site.center(), plan.grid)
  verdicts = parcels.map(parcel => measure.measure(parcel, restrictions, cell))
  Survey {
    parcels,
    verdicts,
    restrictions: outlines,
    site_gaps: parcel_gaps + gaps_in(restrictions.atlas, plan.site, "restriction"),
    warnings: server_warnings(county, "parcel", plan)
      + server_warnings(restrictions.atlas, "restriction", plan)
      + if plan.rules.is_empty() {
        warnings_about(restrictions.atlas, plan.restriction_layers)
      } else {
        rule_warnings(restrictions.atlas, plan.rules)
      },
  }
}

pub fn Survey.final_count(self) -> Size { @verdicts.count(verdict => verdict is :measured(_, _)) }

pub fn Survey.whole_restriction_count(self) -> Size {
  @restrictions.count(each => each.flaw is none)
}

pub fn Survey.is_complete(self) -> Bool {
  @site_gaps.is_empty()
    and @final_count() == @parcels.size
    and @whole_restriction_count() == @restrictions.size
}

fn gaps_in(atlas: Atlas, site: Bounds, kind: Str) -> List<Text> {
  lacking = Set.of(cross_check.unmet(atlas).map(continuation => continuation.into))
  var gaps = List<Text>()
  for tile in mercator.tiles_under(site, atlas.zoom) {
    if flaws.check_tiles(atlas, [tile]) is some(flaw) {
      gaps.push("{kind} {flaws.explain(flaw)}")
    } else if lacking.has(tile) {
      name = tile.name(atlas.zoom)
      gaps.push("{kind} tile {name} lacks something that its neighbor's margin shows there")
    }
  }

  gaps
}

fn layers_in(atlas: Atlas) -> List<Text> {
  var names = Set<Text>()
  for _, answer in atlas.answers {
    if answer is :sheet(sheet) { names.extend(sheet.layer_names) }
  }

  names.keys().sorted()
}

fn server_warnings(atlas: Atlas, kind: Str, plan: Plan) -> List<Text> {
  var warnings = List<Text>()
  if atlas.is_cut_short {
    warnings.push(
      "--max-tiles {plan.max_tiles} was reached at the {kind} server, so some outlines are unfinished"
    )
  }

  if atlas.has_missing_404s() {
    warnings.push(
      "the {kind} server sent no tile at all, so its 404s aren't taken as empty tiles: "
        + "check the address and the zoom"
    )
  }

  if has_no_editions(atlas) {
    chosen = if kind == "parcel" or plan.rules.is_empty() { "polygon" } else { "picked feature" }
    warnings.push(
      "the {kind} server's editions weren't checked: no tile has the header {plan.edition_header}, "
        + "and no {chosen} has the attribute {plan.edition_field}"
    )
  }

  warnings
}

// True if the server sent features that were chosen, and neither they nor any tile named an
// edition.
fn has_no_editions(atlas: Atlas) -> Bool {
  var has_features = false
  for _, answer in atlas.answers {
    if is_named(answer.edition()) { return false }

    :sheet(sheet) = answer else continue
    if sheet.feature_editions.any(edition => is_named(edition)) { return false }
    if not sheet.feature_editions.is_empty() { has_features = true }
  }

  has_features
}

fn is_named(edition: Text?) -> Bool { edition is some(name) and not name.is_blank() }

// Each of these may be harmless, or may mean that restricted land is counted as open.
fn warnings_about(zones: Atlas, wanted_layers: [Text]) -> List<Text> {
  var warnings = List<Text>()
  seen = layers_in(zones)
  for layer in wanted_layers {
    if not seen.is_empty() and not seen.has(layer) {
      warnings.push("no tile has the restriction layer {layer}, only: {seen.join(", ")}")
    }
  }

  for _, answer in zones.answers {
    :sheet(sheet) = answer else continue
    for layer in sheet.layers_with_lines {
      warnings.push_unique("the layer {layer} has lines, which have no width and aren't subtracted")
    }
  }

  has_land =
    zones.answers.any((tile, _) => zones.pieces_in(tile).any(piece => tangles.has_land(piece.land)))

  // Either of the other warnings would already say why there's none.
  if not has_land and warnings.is_empty() { warnings.push("no restriction was found in any tile") }

  warnings
}

fn rule_warnings(zones: Atlas, rules: [Rule]) -> List<Text> {
  var picked = Set<(RuleIndex, Kind)>()
  for _, answer in zones.answers {
    if answer is :sheet(sheet) { picked.add_all(sheet.kinds_picked) }
  }

  seen = layers_in(zones)
  var warnings = List<Text>()
  for at, rule in rules {
    subject = "--rules line {rule.line}: the rule {rule.name}"
    if picked.has((at, :line)) or picked.has((at, :point)) {
      if rule.setback == 0 {
        warnings.push("{subject} picks lines or points, and has no setback to subtract them by")
      }
    } else if not seen.is_empty() and not seen.has(rule.layer) {
      warnings.push(
        "{subject} picks nothing, as no tile has the layer {rule.layer}, only: {seen.join(", ")}"
      )
    } else if not picked.has((at, :polygon)) {
      warnings.push("{subject} picks nothing in the tiles that were fetched")
    }
  }

  warnings
}
