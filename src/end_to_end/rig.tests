// The tests in this folder run the real main against two fake tile servers, on a simulated machine.
// Each file says what its servers start with, in `with Peers = Servers { … }`, and each test
// changes that through `Peers`, inside `with_servers`.
//
// The land is in Iowa, unless a file uses `equator.servers()`. Coordinates count from the northwest
// corner of tile 16/15724/24420. A tile is 4096 units across, and a unit is about 0.1116 meters.
import csv
import json
import server/scenarios {
  CommandResult, FakeResponse, PeerRequest, Peers, peer_address, read_file, run_command, write_file,
}
import ../county { Plot, tile_at }
import ../main
import ../mercator { Tile }
import ../tracts { Tract }

// A tile's column and row, counting from the one where coordinates start.
pub type Place = (Int, Int)

// How a server answers for one tile, in place of what it would.
pub type Trouble = status(Int) | edition(Text) | redrawn(List<Tract>)

pub data Server {
  tracts: List<Tract> = [],
  plots: List<Plot> = [],  // These are drawn with 100 units to a tile, and a margin of 8.
  margin: Int = 64,
  edition: Text = "e1",
  if_empty: Int = 204,  // The status of a tile with nothing in it.
  empty_edition: Text? = none,
  trouble: Map<Place, Trouble> = Map(),
}

pub data Call { server: Text, place: Place, at: Moment }

pub shared type Servers {
  pub county: Server = Server {},
  pub zones: Server = Server {},
  pub first_tile: Tile = Tile { x: 15_724, y: 24_420 },
  pub options: Text = "",  // Every run has these, unless its own override them.
  pub delay: Duration = 0s,
  pub calls: List<Call> = [],
}

pub Servers is Peers {
  fn respond(edit self, request: PeerRequest) -> FakeResponse {
    if request.route is ["GET", "moved", server, zoom, x, y] {
      return FakeResponse {
        status: 302,
        headers: [("location", "{peer_address(server)}/{zoom}/{x}/{y}")],
      }
    }

    server = if request.peer == "county" { @county } else { @zones }
    if request.route is ["GET", "13", "1965", "3052"] {
      zoomed_out = server.tracts.map(tract => at_zoom_13(tract))
      return Server { ..server, tracts: zoomed_out }.response_at((0, 0))
    }

    ["GET", "16", column, row] = request.route else return FakeResponse { status: 404 }
    (some(x), some(y)) = (column.to_int(), row.to_int()) else return FakeResponse { status: 404 }
    place = (x - @first_tile.x, y - @first_tile.y)
    response = match server.trouble.get(place) {
      none => server.response_at(place)
      some(:status(status)) => FakeResponse { status }
      some(:edition(edition)) => Server { ..server, edition }.response_at(place)
      some(:redrawn(tracts)) => Server { ..server, tracts }.response_at(place)
    }

    @calls.push(Call { server: request.peer, place, at: request.at })
    FakeResponse { ..response, delay_ms: @delay.ms() }
  }
}

with scenarios, Peers = Servers {}

fn Server.response_at(self, place: Place) -> FakeResponse {
  tile = tile_at(place.0, place.1)
  body = tracts.draw(@tracts, tile, @margin) + county.draw(@plots, tile)
  if not body.is_empty() {
    return FakeResponse { headers: [("x-edition", @edition)], binary_body: body }
  }

  page = if @if_empty == 200 { "" } else { "<html>There's no such file.</html>" }
  var response = FakeResponse { status: @if_empty, body: page }
  if @empty_edition is some(edition) { response.headers.push(("x-edition", edition)) }
  response
}

// The first tile's corner is in the middle of tile 13/1965/3052.
fn at_zoom_13(tract: Tract) -> Tract {
  rings = tract.rings.map(ring => ring.map(((x, y)) => (2048 + (x + 4) / 8, 2048 + (y + 4) / 8)))
  Tract { ..tract, rings }
}

pub fn with_servers(scene: fn()) {
  _ = (peer_address("county"), peer_address("zones"))
  scenarios.run(main.main, autostart: false, scene)
}

// The site is from 100 to 3900 both ways, unless `options` has another. The addresses hold a key,
// which mustn't be shown.
pub fn run_with(options: Str) -> CommandResult {
  template = `/{z}/{x}/{y}?key=hush`
  usual = "--site -93.6253542,41.6197455,-93.6202580,41.6235551 --zoom 16 --out plan"
    + " --parcels {peer_address("county")}{template} --restrictions {peer_address("zones")}{template}"
  run_command("{usual} {Peers.options} {options}".words().list().join(" "))
}

// Every connection to this is refused.
pub const nobody = `http://127.0.0.1:1/{z}/{x}/{y}.pbf`

// Runs a command line that reaches no server. Its site's first tile is 16/15724/24426.
pub fn run_offline(options: Str) -> CommandResult {
  run_command(
    "--site -93.621,41.595,-93.620,41.596 --parcels {nobody} --restrictions {nobody} --zoom 16"
      + " --out plan {options}"
  )
}

pub fn write_rules(rules: Str) {
  write_file("rules.csv", "name,layer,attribute,value,setback_m\n{rules}\n")
}

pub fn run_rules(rules: Str, options: Str = "") -> CommandResult {
  write_rules(rules)
  run_with("--rules rules.csv {options}")
}

pub fn calls_to(server: Str) -> List<Call> { Peers.calls.filter(call => call.server == server) }

pub fn tiles_asked(server: Str) -> List<Place> { calls_to(server).map(call => call.place) }

// Returns the table's lines as they were saved, with the header first.
pub fn saved_lines() -> List<Text> {
  (read_file("plan/areas.csv") else "").lines().map(line => "{line}")
}

fn saved_cells() -> List<List<Text>> { csv.rows(read_file("plan/areas.csv") else "", ',') }

// Returns the parcels' rows without their quotes, which a note that names an option is given.
pub fn saved_rows() -> List<Text> { saved_cells()[1..].map(row => row.join(",")) }

// Returns each parcel's cell in one column of the table.
pub fn saved(column: Str) -> List<Text> {
  rows = saved_cells()
  at = rows[0].find(column) else panic("the table has no column {column}")
  rows[1..].map(row => row[at])
}

pub fn first_figure(column: Str) -> F64 {
  saved(column)[0].to_float() else panic("the first row has no {column}")
}

// True if the first parcel's figure is right to within this share of it.
pub fn is_about(column: Str, square_meters: F64, share: F64 = 0.01) -> Bool {
  (first_figure(column) / square_meters - 1.0).abs() < share
}

// Returns one property of each saved outline.
pub fn saved_outlines(property: Str) -> List<Text> {
  json.parse(read_file("plan/outlines.geojson") else "")
    .at("features")
    .items()
    .map(each => each.at("properties").at(property).text())
}

// Returns the layer, id and status of each saved restriction.
pub fn saved_restrictions() -> List<Text> {
  json.parse(read_file("plan/outlines.geojson") else "")
    .at("features")
    .items()
    .map(each => each.at("properties"))
    .filter(about => about.at("kind").text() == "restriction")
    .map(about => "{about.at("layer").text()} {about.at("id").text()} {about.at("status").text()}")
}
