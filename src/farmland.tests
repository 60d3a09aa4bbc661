// These tests run the real main against two fake tile servers for some land in Iowa. Coordinates
// count from the northwest corner of tile 16/15724/24420. A tile is 4096 units across, and a unit
// is about 0.1116 meters.
import csv
import json
import server/scenarios {
  CommandResult, FakeResponse, PeerRequest, Peers, peer_address, read_file, run_command,
}
import ./county { tile_at }
import ./main
import ./tracts { Tract, box }

with scenarios

// A tile's column and row, counting from that one.
type Place = (Int, Int)

data Call { server: Text, place: Place, at: Moment }

// `down` and `renewed` are tiles at the parcel server.
shared type Servers {
  lots: List<Tract> = lots(),
  zones: List<Tract> = [],
  down: Place? = none,
  down_status: Int = 503,
  renewed: Place? = none,
  delay: Duration = 0s,
  calls: List<Call> = [],
}

Servers is Peers {
  fn respond(edit self, request: PeerRequest) -> FakeResponse {
    ["GET", "16", column, row] = request.route else return FakeResponse { status: 404 }
    (some(x), some(y)) = (column.to_int(), row.to_int()) else return FakeResponse { status: 404 }
    place = (x - 15_724, y - 24_420)
    @calls.push(Call { server: request.peer, place, at: request.at })

    is_county = request.peer == "county"
    if is_county and place == @down { return FakeResponse { status: @down_status } }

    body = tracts.draw(if is_county { @lots } else { @zones }, tile_at(place.0, place.1))
    delay_ms = @delay.ms()
    if body.is_empty() { return FakeResponse { status: 204, delay_ms } }

    edition = if is_county and place == @renewed { "e2" } else { "e1" }
    FakeResponse { headers: [("x-edition", edition)], binary_body: body, delay_ms }
  }
}

with Peers = Servers {}

// A road along the first tile's eastern border splits the farm. The last lot is off the site.
fn lots() -> List<Tract> {
  [
    Tract { id: 1, rings: [box(1000, 1000, 4000, 3000), box(4200, 1000, 6000, 3000)] },
    Tract { id: 2, rings: [box(1500, 3100, 1800, 3400)] },
    Tract { id: 3, rings: [box(3500, 3100, 3800, 3400)] },
    Tract { id: 4, rings: [box(4500, 3100, 4800, 3400)] },
  ]
}

fn with_servers(scene: fn()) {
  _ = (peer_address("county"), peer_address("zones"))
  scenarios.run(main.main, autostart: false, scene)
}

// The site is from 100 to 3900 both ways, unless `options` has another.
fn run_with(options: Str) -> CommandResult {
  template = `/{z}/{x}/{y}`
  arguments = "--site -93.6253542,41.6197455,-93.6202580,41.6235551 --zoom 16 --out plan"
    + " --parcels {peer_address("county")}{template} --restrictions {peer_address("zones")}{template}"
  run_command("{arguments} {options}".trim())
}

fn calls_to(server: Str) -> List<Call> { Peers.calls.filter(call => call.server == server) }

// Returns the rows without their quotes, which a note that names an option is given.
fn saved_rows() -> List<Text> {
  csv.rows(read_file("plan/areas.csv") else "", ',')[1..].map(row => row.join(","))
}

fn saved_statuses() -> List<Text> { saved_rows().map(row => "{row.split(',').list()[1]}") }

fn first_figure(column: Int) -> F64 {
  saved_rows()[0].split(',').list()[column].to_float() else panic("the first row has areas")
}

// Returns one property of each saved outline.
fn saved_outlines(property: Str) -> List<Text> {
  json.parse(read_file("plan/outlines.geojson") else "")
    .at("features")
    .items()
    .map(each => each.at("properties").at(property).text())
}

test "a farm's part across the road is joined, and its neighbor there gets no row" {
  with_servers(() => {
    expect run_with("").exit_code == 0
    expect saved_outlines("area_units") == ["9600000", "90000", "90000"]
    expect saved_statuses() == ["final", "final", "final"]
    expect saved_rows()[0] == "1,final,e1,119472.53,0.00,119472.53,,"
  })
}

test "--part-gap says how far off a part is looked for" {
  (options, area) =
    each(("--part-gap 0", "6000000"), ("", "9600000"), ("--part-gap 300", "11000000"))
  with_servers(() => {
    Peers.lots[0].rings.push(box(8300, 1000, 9000, 3000))
    expect run_with(options).exit_code == 0
    expect saved_outlines("area_units") == [area, "90000", "90000"]
  })
}

test "the gap is 100 meters, as measured at the site, and restrictions have none" {
  (east, tiles) = each((3199, 1), (3201, 2))
  with_servers(() => {
    Peers.lots = [Tract { id: 1, rings: [box(1500, 1500, east, 1800)] }]
    Peers.zones = [Tract { id: 1, rings: [box(100, 100, 4000, 4000)], layer: "flood" }]
    expect run_with("").exit_code == 0
    expect calls_to("county").size == tiles and calls_to("zones").size == 1
  })
}

test "a parcel with no id isn't looked around" {
  with_servers(() => {
    Peers.lots = [Tract { ..lots()[2], id: none }]
    expect run_with("").exit_code == 0 and calls_to("county").size == 1
  })
}

test "a missing tile across the road costs the parcels near it their areas" {
  options = each("", "--site -93.6253542,41.6197455,-93.6161005,41.6235551")
  with_servers(() => {
    Peers.down = (1, 0)
    expect run_with(options).exit_code == 1
    expect saved_statuses() == ["missing_tile", "final", "missing_tile"]
  })
}

test "so does another edition there" {
  with_servers(() => {
    Peers.renewed = (1, 0)
    expect run_with("").exit_code == 1
    expect saved_statuses() == ["mixed_editions", "final", "mixed_editions"]
  })
}

test "a misspelled edition header is warned of, and changes nothing else" {
  with_servers(() => {
    Peers.renewed = (1, 0)
    run = run_with("--edition-header X-Editon")
    expect run.exit_code == 0 and saved_statuses() == ["final", "final", "final"]
    expect run.stderr.lines() == [
      "parcels: the parcel server's editions weren't checked: no tile has the header X-Editon, and "
        + "no polygon has the attribute edition",
      "parcels: no restriction was found in any tile",
    ]
  })
}

test "a parcel that needs more tiles than --max-tiles gets no area" {
  with_servers(() => {
    Peers.lots = [Tract { id: 1, rings: [box(1000, 1000, 10_000, 3000)] }]
    run = run_with("--max-tiles 1")
    expect run.exit_code == 1 and calls_to("county").size == 2
    expect run.stderr.lines().filter(line => line.contains("--max-tiles")) == [
      "parcels: --max-tiles 1 was reached at the parcel server, so some outlines are unfinished",
    ]
    expect saved_rows() == [
      "1,missing_tile,e1,,,,,tile 16/15726/24420 is missing: "
        + "--max-tiles was reached before it was asked for",
    ]

    // The restriction tiles under the parcel don't count.
    run_again = run_with("--max-tiles 2")
    expect run_again.exit_code == 0 and not run_again.stderr.contains("--max-tiles")
    expect saved_statuses() == ["final"] and saved_outlines("area_units") == ["18000000"]
  })
}

test "a sea is left unfinished, nearest tiles first, and the parcel under it keeps its area" {
  with_servers(() => {
    Peers.lots = [Tract { id: 1, rings: [box(1500, 1500, 1800, 1800)] }]
    Peers.zones = [Tract { id: 1, rings: [box(-99_000, -99_000, 99_000, 99_000)], layer: "sea" }]
    run = run_with("--max-tiles 50")
    expect run.exit_code == 1
    expect run.stderr
      == "parcels: --max-tiles 50 was reached at the restriction server, so some outlines are unfinished\n"
    expect saved_rows() == ["1,final,e1,1120.04,1120.04,0.00,sea,"]
    expect saved_outlines("status") == ["whole", "missing_tile"]
    expect steps_asked("zones")
      == [0] + List.filled(8, 1) + List.filled(16, 2) + List.filled(24, 3) + [4, 4]
  })
}

// How far each tile that was asked for is from the site's, from the nearest up.
fn steps_asked(server: Str) -> List<Int> {
  calls_to(server).map(call => max(call.place.0.abs(), call.place.1.abs())).sorted()
}

test "of the tiles within a wide gap, the nearest are asked for first" {
  with_servers(() => {
    expect run_with("--part-gap 1000 --max-tiles 9").exit_code == 1
    expect steps_asked("county") == [0] + List.filled(8, 1) + [2]
    expect saved_statuses() == ["missing_tile", "missing_tile", "missing_tile"]
  })
}

test "a long parcel doesn't use up the tiles that a short one needs" {
  with_servers(() => {
    Peers.lots = [
      Tract { id: 1, rings: [box(1000, 1000, 99_000, 2000)] },
      Tract { id: 2, rings: [box(-1000, 2000, 1000, 3000)] },
    ]
    expect run_with("--max-tiles 2").exit_code == 1
    expect saved_statuses() == ["missing_tile", "final"]
  })
}

test "retries don't count against --max-tiles" {
  with_servers(() => {
    Peers.down = (1, 0)
    expect not run_with("--max-tiles 3").stderr.contains("--max-tiles")
    expect calls_to("county").size == 1 + 2 + 4
  })
}

test "in whatever order the answers come, a run that's cut short saves the same results" {
  with_servers(() => {
    Peers.zones = [Tract { id: 1, rings: [box(-99_000, -99_000, 99_000, 99_000)], layer: "sea" }]
    options = "--part-gap 500 --max-tiles 10"
    first = (run_with(options), saved_rows(), read_file("plan/outlines.geojson"))
    again = simulate(only: [], () => run_with(options))
    expect (again, saved_rows(), read_file("plan/outlines.geojson")) == first
  })
}

test "a server has six requests in hand at once, and never more" {
  with_servers(() => {
    Peers.delay = 50ms
    expect run_with("--site -93.6253542,41.6071279,-93.5978884,41.6235551").exit_code == 0

    // The fake counts its delay in whole milliseconds.
    starts = calls_to(each("county", "zones")).map(call => call.at.ms())
    in_hand = starts.map(now => starts.count(start => start <= now < start + 50))
    expect starts.size == 30 and in_hand.max() == 6
  })
}

// The strip between the two fields is 0.4 units wide, which the server rounds to nothing.
fn joined_fields() -> Tract {
  west: List<tracts.Corner> = [(2000, 1500), (2000, 2000), (1000, 2000), (1000, 1000), (2000, 1000)]
  east: List<tracts.Corner> = [(5000, 1500), (5000, 1000), (6000, 1000), (6000, 2000), (5000, 2000)]
  Tract { id: 1, rings: [west + [west[0]] + east + [east[0]]] }
}

test "a parcel is followed along a strip that rounds to no width" {
  options = each("", "--part-gap 0")
  with_servers(() => {
    Peers.lots = [joined_fields()]
    expect run_with(options).exit_code == 0
    expect saved_rows() == ["1,final,e1,24889.73,0.00,24889.73,,"]

    Peers.down = (1, 0)
    Peers.down_status = 403
    expect run_with(options).exit_code == 1 and saved_statuses() == ["missing_tile"]
  })
}

test "if it has no id to follow it by, it gets no area" {
  with_servers(() => {
    Peers.lots = [Tract { ..joined_fields(), id: none }]
    expect run_with("").exit_code == 1 and saved_statuses() == ["no_id"]
  })
}

fn first_lot() -> Tract { Tract { id: 1, rings: [box(500, 500, 900, 900)] } }

// A square with two corners swapped, whose halves wind opposite ways.
fn bow_tie(low: Int, high: Int) -> List<tracts.Corner> {
  [(low, low), (high, low), (low, high), (high, high)]
}

test "a lot that crosses itself evenly has a row, with another lot or alone" {
  others: List<Tract> = each([first_lot()], [])
  with_servers(() => {
    Peers.lots = others + [Tract { id: 2, rings: [bow_tie(1000, 1400)] }]
    run = run_with("")
    expect run.exit_code == 1 and run.stdout.contains("{others.size} of {others.size + 1}")
    expect saved_rows().last() == "2,bad_geometry,e1,,,,,its outline crosses or overlaps itself"
  })
}

test "a zone whose windings cancel is subtracted, and written as bad geometry" {
  farm = Tract { id: 1, rings: [box(1000, 1000, 6000, 3000)] }
  (lot, rings, square_meters): (Tract, List<List<tracts.Corner>>, F64) = each(
    (first_lot(), [bow_tie(500, 900)], 996.0),
    (farm, [box(1000, 1000, 2000, 3000), box(2500, 1000, 3500, 3000).reversed()], 49_780.0),
  )
  with_servers(() => {
    Peers.lots = [lot]
    Peers.zones = [Tract { id: 1, rings, layer: "flood" }]
    run = run_with("--grid 0.1")
    expect run.exit_code == 1 and run.stderr.is_empty()
    expect saved_outlines("status") == ["whole", "bad_geometry"]
    expect (first_figure(4) / square_meters - 1.0).abs() < 0.01
  })
}

test "a house lot may be cut out of a farm, close along its slanted side" {
  with_servers(() => {
    side: List<tracts.Corner> = [(5192, 3000), (2192, 3000), (2192, 1300), (5192, 1000)]
    house: List<tracts.Corner> = [(4133, 1106), (4172, 1495), (4322, 1480), (4283, 1091)]
    Peers.lots = [Tract { id: 1, rings: [side, house] }]
    expect run_with("").exit_code == 0 and saved_statuses() == ["final"]
    expect (first_figure(3) - 68_337.0).abs() < 10.0
  })
}

test "even if rounding leaves it just over that side, whichever way it faces" {
  way = each(0..8)
  with_servers(() => {
    side: List<tracts.Corner> = [(1000, 1200), (3000, 1000), (3000, 3000), (1000, 3000)]
    house: List<tracts.Corner> = [(1497, 1150), (1540, 1550), (2040, 1500), (1997, 1100)]
    Peers.lots = [Tract { id: 1, rings: [side, house] }.turned(way, (2000, 2000))]
    expect run_with("").exit_code == 0 and saved_rows() == ["1,final,e1,44775.44,0.00,44775.44,,"]
  })
}

test "a hole that's beside a farm is still bad geometry" {
  west = each(3200, 3000)
  with_servers(() => {
    stray = box(west, 1000, 3600, 1400).reversed()
    Peers.lots = [Tract { id: 1, rings: [box(1000, 1000, 3000, 3000), stray] }]
    expect run_with("").exit_code == 1 and saved_statuses() == ["bad_geometry"]
  })
}
