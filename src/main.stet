// Fetches a site's parcels and restrictions from two tile servers, and saves their joined outlines
// and a table of open areas.
import cli
import client
import io
import settings
import system
import ./area_table
import ./atlas { MaxTiles }
import ./geojson
import ./measure { GridMeters }
import ./mercator { Zoom }
import ./rules { Rule }
import ./sheet { Schema }
import ./site { Site }
import ./source { Source }
import ./survey { GapMeters, NoParcels, Survey }
import ./tile_server { TileServer }

// Joins parcels that a map server has cut into tiles, and measures how much of each is open.
data Options {
  site: Site,                          // the site's bounds, in degrees
  parcels: cli.Setting,                // the address of a parcel tile, with {z}, {x} and {y}
  restrictions: cli.Setting,           // the same for flood zones and utility strips
  zoom: Zoom,                          // the zoom to fetch, which should be the server's highest
  out: cli.File,                       // the folder for outlines.geojson and areas.csv
  grid: GridMeters = 1,                // the side of a cell of the measuring grid
  part_gap: GapMeters = 100,           // how far from a parcel to look for its other parts
  max_tiles: MaxTiles = 10_000,        // the most tiles that each server is followed into
  sparse: Sparse?,                     // use if a server answers 404 for tiles with nothing in them
  restriction_zoom: Zoom?,             // the second server's zoom, if it differs
  parcel_layer: Text = "parcels",      // the layer that has the parcels
  restriction_layers: List<Text>,      // a layer to subtract (all of them, if none is named)
  rules: cli.File?,                    // a CSV file that says what restricts land, and how far
  parcel_id: Text?,                    // the attribute that identifies a parcel, in place of its id
  restriction_id: Text?,               // the same for a restriction
  edition_field: Text = "edition",     // the attribute that names a feature's edition
  edition_header: Text = "X-Edition",  // the response header that names a tile's edition
}
  where rules is none or restriction_layers.is_empty(),
    "--rules can't be used with --restriction-layer"

Options is cli.Cli {
  site as "--site W,S,E,N"
  parcels as "--parcels URL"
  restrictions as "--restrictions URL"
  out as "--out FOLDER"
  grid as "--grid METERS"
  part_gap as "--part-gap METERS"
  max_tiles as "--max-tiles N"
  sparse as "--sparse SERVER"
  parcel_layer as "--parcel-layer NAME"
  restriction_layers as "--restriction-layer NAME"
  rules as "--rules FILE"
  parcel_id as "--parcel-id NAME"
  restriction_id as "--restriction-id NAME"
  edition_field as "--edition-field NAME"
  edition_header as "--edition-header NAME"
}

// The servers that keep no empty tiles.
type Sparse = parcels | restrictions | both

table Exit   | code: u8 {
  complete   | 0
  incomplete | 1
  bad_option | 2
  no_results | 3
}

fn main() -> u8 {
  options = cli.read<Options>("parcels") catch e { return cli.report(e) }
  ordinance = read_rules(options.rules) catch e { return stop(:bad_option, "--rules {e}") }
  (county, zones) = servers_of(options, ordinance) catch e {
    return stop(:bad_option, "{e.option} must be an http or https address with \{z}, \{x} and \{y}")
  }

  found = run_survey(options, county, zones) catch e { return report_no_parcels(e) }
  save(options.out.path(), found, rules.distinct_names(ordinance)) catch e {
    return stop(:no_results, "can't save the results: {e}")
  }

  for gap in found.site_gaps { warn(gap) }
  for warning in found.warnings { warn(warning) }
  Console.print("Parcels with a final area: {found.final_count()} of {found.parcels.size}")
  Console.print(
    "Whole restrictions: {found.whole_restriction_count()} of {found.restrictions.size}"
  )
  if found.is_complete() { Exit.complete.code } else { Exit.incomplete.code }
}

fn read_rules(file: cli.File?) -> List<Rule> {
  if file is some(named) { rules.read(io.read(named.path())) } else { [] }
}

data BadAddress { option: Text }

fn servers_of(options: Options, ordinance: [Rule]) -> (TileServer, TileServer) {
  Options { edition_field, edition_header, .. } = options
  for_parcels = Source {
    role: :parcel,
    zoom: options.zoom,
    schema: Schema { layers: [options.parcel_layer], id_field: options.parcel_id, edition_field },
    edition_header,
    is_sparse: options.sparse is some(:parcels | :both),
  }

  for_restrictions = Source {
    role: :restriction,
    zoom: options.restriction_zoom else options.zoom,
    schema: Schema {
      layers: options.restriction_layers,
      id_field: options.restriction_id,
      edition_field,
      rules: ordinance,
    },
    edition_header,
    is_sparse: options.sparse is some(:restrictions | :both),
  }

  county = server_at(settings.parse_url(options.parcels.setting()), for_parcels)
    else fail BadAddress { option: "--parcels" }
  zones = server_at(settings.parse_url(options.restrictions.setting()), for_restrictions)
    else fail BadAddress { option: "--restrictions" }
  (county, zones)
}

fn server_at(address: Url?, take source: Source) -> TileServer? {
  tile_server.at(try address, source)
}

fn run_survey(options: Options, county: TileServer, zones: TileServer) -> Survey {
  plan = survey.Plan {
    site: options.site.bounds,
    grid: options.grid,
    part_gap: options.part_gap,
    max_tiles: options.max_tiles,
    parcels: county.source,
    restrictions: zones.source,
  }

  // The results say why a tile is missing, so the client needn't log it too.
  with Http = client.new_pool(quiet: true) {
    survey.run(plan, tiles => county.fetch_all(tiles), tiles => zones.fetch_all(tiles))
  }
}

// The old table goes first and the new one comes last, so that even after a crash, a table is never
// beside another run's outlines.
fn save(folder: Path, found: Survey, names: [Text]) {
  outlines = geojson.write(found.parcels, found.restrictions)
  table = area_table.write(found.parcels, found.verdicts, names)
  io.make_folders(folder)
  _lock = io.lock("{folder}/")
  io.remove("{folder}/areas.csv")
  io.save("{folder}/outlines.geojson", outlines)
  io.save("{folder}/areas.csv", table)
}

fn report_no_parcels(failure: NoParcels) -> u8 {
  for gap in failure.site_gaps { warn(gap) }
  for warning in failure.warnings { warn(warning) }
  stop(:no_results, "no parcel was found on the site, so nothing was saved")
}

fn warn(message: Str) { Log.line("parcels: {system.unquoted_line(message)}") }

fn stop(exit: Exit, message: Str) -> u8 {
  io.report(exit.code, "parcels: {system.unquoted_line(message)}")
}
