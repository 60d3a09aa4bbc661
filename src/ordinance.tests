// These tests run the real main with `--rules`, against two fake tile servers for some land in
// Iowa. Coordinates count from the northwest corner of tile 16/15724/24420. A tile is 4096 units
// across, and a unit is about 0.1116 meters.
import csv
import json
import server/scenarios {
  CommandResult, FakeResponse, PeerRequest, Peers, peer_address, read_file, run_command, write_file,
}
import ./county { tile_at }
import ./main
import ./tracts { Tract, box }

with scenarios

// A tile's column and row, counting from that one.
type Place = (Int, Int)

// How the second server answers for the tile east of the first.
type East = sound | empty | down | renewed | redrawn(List<Tract>)

shared type Servers {
  lots: List<Tract> = [Tract { id: 1, rings: [box(1000, 1000, 6000, 3000)] }],
  zones: List<Tract> = flood_map() + [pipeline(), well(5000, 1500)],
  east: East = :sound,
  calls: List<(Text, Place)> = [],
}

Servers is Peers {
  fn respond(edit self, request: PeerRequest) -> FakeResponse {
    if request.route is ["GET", "13", "1965", "3052"] {
      return response_of(tracts.draw(@zones.map(zone => at_zoom_13(zone)), tile_at(0, 0)))
    }

    ["GET", "16", column, row] = request.route else return FakeResponse { status: 404 }
    (some(x), some(y)) = (column.to_int(), row.to_int()) else return FakeResponse { status: 404 }
    place = (x - 15_724, y - 24_420)
    @calls.push((request.peer, place))

    tile = tile_at(place.0, place.1)
    if request.peer == "county" { return response_of(tracts.draw(@lots, tile)) }
    if place != (1, 0) { return response_of(tracts.draw(@zones, tile)) }

    match @east {
      :sound => response_of(tracts.draw(@zones, tile))
      :empty => response_of([])
      :down => FakeResponse { status: 503 }
      :renewed => response_of(tracts.draw(@zones, tile), "e2")
      :redrawn(zones) => response_of(tracts.draw(zones, tile))
    }
  }
}

with Peers = Servers {}

fn response_of(take body: List<u8>, edition: Str = "e1") -> FakeResponse {
  if body.is_empty() { return FakeResponse { status: 204 } }

  FakeResponse { headers: [("x-edition", edition)], binary_body: body }
}

// The first tile's corner is in the middle of tile 13/1965/3052.
fn at_zoom_13(tract: Tract) -> Tract {
  rings = tract.rings.map(ring => ring.map(((x, y)) => (2048 + (x + 4) / 8, 2048 + (y + 4) / 8)))
  Tract { ..tract, rings }
}

fn flood_map() -> List<Tract> {
  [flood(1, 2000, 3000, "AE"), flood(2, 500, 2000, "X"), flood(3, 3000, 20_000, "X")]
}

fn flood(id: Int, west: Int, east: Int, zone: Str) -> Tract {
  Tract {
    id,
    rings: [box(west, 500, east, 3500)],
    layer: "flood",
    attributes: [("FLD_ZONE", zone)],
  }
}

fn pipeline() -> Tract {
  Tract { id: none, rings: [[(500, 2000), (7000, 2000)]], layer: "pipelines", kind: 2 }
}

fn well(x: Int, y: Int) -> Tract {
  Tract { id: none, rings: [[(x, y)]], layer: "wells", kind: 1 }
}

fn with_servers(scene: fn()) {
  _ = (peer_address("county"), peer_address("zones"))
  scenarios.run(main.main, autostart: false, scene)
}

// The site is from 100 to 3900 both ways.
fn run_with(options: Str) -> CommandResult {
  template = `/{z}/{x}/{y}`
  arguments = "--site -93.6253542,41.6197455,-93.6202580,41.6235551 --zoom 16 --out plan --grid 0.1"
    + " --parcels {peer_address("county")}{template} --restrictions {peer_address("zones")}{template}"
  run_command("{arguments} {options}".trim())
}

fn run_rules(rules: Str, options: Str = "") -> CommandResult {
  write_file("rules.csv", "name,layer,attribute,value,setback_m\n{rules}\n")
  run_with("--rules rules.csv {options}")
}

fn zone_tiles_asked() -> List<Place> {
  Peers.calls.filter(((server, _)) => server == "zones").map(((_, place)) => place)
}

// Returns each parcel's cell in one column of the table.
fn saved(column: Str) -> List<Text> {
  rows = csv.rows(read_file("plan/areas.csv") else "", ',')
  at = rows[0].find(column) else panic("the table has no column {column}")
  rows[1..].map(row => row[at])
}

// True if the first parcel's figure is right to within this share of it.
fn is_about(column: Str, square_meters: F64, share: F64 = 0.01) -> Bool {
  saved(column)[0].to_float() is some(area) and (area / square_meters - 1.0).abs() < share
}

// Returns the layer, id and status of each saved restriction.
fn saved_restrictions() -> List<Text> {
  json.parse(read_file("plan/outlines.geojson") else "")
    .at("features")
    .items()
    .map(each => each.at("properties"))
    .filter(about => about.at("kind").text() == "restriction")
    .map(about => "{about.at("layer").text()} {about.at("id").text()} {about.at("status").text()}")
}

test "only the zone that's picked is subtracted, followed and written" {
  with_servers(() => {
    run = run_rules("flood,flood,FLD_ZONE,AE,")
    expect run.exit_code == 0 and run.stderr.is_empty()
    expect saved("area_m2") == ["124450.55"] and is_about("restricted_m2", 24_890.0)
    expect saved_restrictions() == ["flood 1 whole"] and zone_tiles_asked().size == 2
  })
}

test "a zone that isn't picked isn't missed when a tile drops it" {
  with_servers(() => {
    Peers.east = :empty
    expect run_rules("flood,flood,FLD_ZONE,AE,").exit_code == 0
    expect run_rules("flood,flood,FLD_ZONE,X,").exit_code == 1
    expect saved("status") == ["restrictions_unknown"]
  })
}

test "each rule that picks nothing is warned of, in place of the other warnings" {
  with_servers(() => {
    run = run_rules("flood,flood,FLD_ZONE,ae,\n\nflood,flod,,,\nflood,flood,FLDZONE,AE,")
    expect run.exit_code == 0 and saved("restricted_m2") == ["0.00"]
    expect run.stderr.lines() == [
      "parcels: --rules line 2: the rule flood picks nothing in the tiles that were fetched",
      "parcels: --rules line 4: the rule flood picks nothing, as no tile has the layer flod, "
        + "only: flood, pipelines, wells",
      "parcels: --rules line 5: the rule flood picks nothing in the tiles that were fetched",
    ]
  })
}

test "a rules file that's wrong or unreadable is refused before anything is fetched" {
  top = "name,layer,attribute,value,setback_m\n"
  (file, reported): (Text?, Text) = each(
    ("{top}pipe,pipelines,,,15\n\nwell,wells,,,500.01\n", "--rules line 4: the setback"),
    ("{top}open,parks,,,\n", "--rules line 2: the name"),
    ("{top}pipe,pipelines,,,15\nflood,flood,,AE,\n", "--rules line 3: a rule has both"),
    ("name,layer,setback_m\npipe,pipelines,15\n", "--rules line 1: the header"),
    (top, "--rules has no rule"),
    (none, `--rules "rules.csv": no such file`),
  )
  with_servers(() => {
    if file is some(text) { write_file("rules.csv", text) }
    run = run_with("--rules rules.csv")
    expect run.exit_code == 2 and run.stdout.is_empty() and run.stderr.contains(reported)
    expect Peers.calls.is_empty()
  })
}

test "--rules can't be used with --restriction-layer" {
  with_servers(() => {
    run = run_rules("pipe,pipelines,,,15", "--restriction-layer flood")
    expect run.exit_code == 2 and run.stdout.is_empty() and Peers.calls.is_empty()
    expect run.stderr.contains("--rules") and run.stderr.contains("--restriction-layer")
  })
}

test "a spreadsheet's file gets as far as the servers" {
  with_servers(() => {
    write_file(
      "rules.csv",
      "\u{feff}name,layer,attribute,value,setback_m\r\nflood,flood,FLD_ZONE,AE,\r\n"
        + "flood,flood,SUBTYPE,\"FLOODWAY, COASTAL\",0.25\r\n\r\nwell_2,wells,,,500\r\n",
    )
    run = run_with(`--rules rules.csv --parcels http://127.0.0.1:1/{z}/{x}/{y}.pbf`)
    expect run.exit_code == 3 and run.stdout.is_empty() and run.stderr.contains("refused")
  })
}

test "each name has a column, in the file's order, and land under two is in both" {
  with_servers(() => {
    rules =
      "zone,flood,FLD_ZONE,AE,\nmap,flood,FLD_ZONE,X,\nwet,wetlands,,,\nmap,flood,FLD_ZONE,AE,"
    expect run_rules(rules).exit_code == 0
    expect (read_file("plan/areas.csv") else "").lines()[0]
      == "parcel,status,edition,area_m2,restricted_m2,open_m2,restricted_by,note,zone_m2,map_m2,wet_m2"
    expect is_about("zone_m2", 24_890.0) and saved("wet_m2") == ["0.00"]
    expect saved("map_m2") == ["124450.55"] and saved("restricted_m2") == ["124450.55"]
    expect saved("restricted_by") == ["map and zone"]

    Peers.east = :down
    expect run_rules(rules).exit_code == 1
    expect saved(each("zone_m2", "wet_m2")) == [""]
  })
}

// The first is 22 meters from the stream, which is in the next tile and past the margin.
fn lots_by_stream() {
  Peers.lots = [
    Tract { id: 2, rings: [box(3700, 1000, 4000, 1300)] },
    Tract { id: 3, rings: [box(1500, 1000, 1800, 1300)] },
  ]
  Peers.zones = [Tract { id: 1, rings: [[(4200, 500), (4200, 3500)]], layer: "streams", kind: 2 }]
}

fn pond() -> Tract {
  Tract { id: 1, rings: [box(-3000, 2000, 500, 2500)], layer: "streams" }
}

test "the tiles within the file's largest setback are fetched, and no others" {
  (rules, tiles): (Text, List<Place>) = each(
    ("stream,streams,,,10.7", [(0, 0)]),
    ("stream,streams,,,10.72", [(0, 0), (1, 0)]),
    ("stream,streams,,,\nwell,wells,,,50", [(0, 0), (1, 0)]),
    ("stream,streams,,,120", [(0, 0), (0, -1), (1, -1), (1, 0)]),
  )
  with_servers(() => {
    lots_by_stream()
    expect run_rules(rules).exit_code == 0
    expect Set.of(zone_tiles_asked()) == Set.of(tiles) and zone_tiles_asked().size == tiles.size
  })
}

test "a polygon off the site is followed and written if it's in a widened box" {
  (setback, written): (Int, List<Text>) = each((20, []), (25, ["streams 1 whole"]))
  with_servers(() => {
    lots_by_stream()
    Peers.zones = [Tract { id: 1, rings: [box(4200, 500, 9000, 3500)], layer: "streams" }]
    expect run_rules("stream,streams,,,{setback}").exit_code == 0
    expect saved_restrictions() == written and zone_tiles_asked().size == 2 + written.size
  })
}

test "trouble in a tile within the setback costs just the lot that's near it its area" {
  east: East = each(East.down, East.renewed)
  with_servers(() => {
    lots_by_stream()
    Peers.zones.push(Tract { id: 1, rings: [box(10, 10, 20, 20)], layer: "parks" })
    Peers.east = east
    expect run_rules("stream,streams,,,50").exit_code == 1
    expect saved("status") == ["restrictions_unknown", "final"]
  })
}

test "tiles within the setback count against --max-tiles, and go before those that follow a zone" {
  with_servers(() => {
    lots_by_stream()
    expect run_rules("stream,streams,,,50", "--part-gap 0 --max-tiles 0").exit_code == 1
    expect saved("status") == ["restrictions_unknown", "final"]
    expect saved("note")[0].contains("--max-tiles") and zone_tiles_asked().size == 1

    // The pond has the stream's id, and still isn't joined to it.
    Peers.zones.push(pond())
    expect run_rules("stream,streams,,,50", "--part-gap 0 --max-tiles 1").exit_code == 1
    expect saved("status") == ["final", "final"] and is_about("stream_m2", 927.0)
    expect saved_restrictions() == ["streams 1 missing_tile"]
  })
}

test "two rules with one name share a column, and the wider setback counts" {
  with_servers(() => {
    Peers.zones = [
      Tract {
        id: 1,
        rings: [box(3900, 1800, 4300, 2200)],
        layer: "wetlands",
        numbers: [("class", 1)],
      },
    ]
    run = run_rules("wet,wetlands,class,1.0,10\nwet,wetlands,class,1,20")
    expect run.exit_code == 0 and run.stderr.is_empty()
    expect (read_file("plan/areas.csv") else "").lines()[0].ends_with(",note,wet_m2")
    expect is_about("wet_m2", 6818.0) and saved("restricted_m2") == saved("wet_m2")
    expect saved_restrictions() == ["wetlands 1 whole"]
  })
}

test "a setback isn't measured from where a server has clipped a polygon" {
  with_servers(() => {
    // The first tile gets the horseshoe's two ends, which are joined along its margin.
    ends: List<tracts.Corner> = [(4000, 200), (6000, 200), (6000, 3900), (4000, 3900)]
    inside: List<tracts.Corner> = [(4000, 3800), (5900, 3800), (5900, 300), (4000, 300)]
    Peers.zones = [Tract { id: 1, rings: [ends + inside], layer: "wetlands" }]
    Peers.lots = [Tract { id: 1, rings: [box(3700, 1000, 4500, 3000)] }]
    expect run_rules("wet,wetlands,,,50").exit_code == 0 and saved("wet_m2") == ["0.00"]
  })
}

test "a ditch that rounds to no width keeps its setback, with its pond or without" {
  pond: List<tracts.Corner> = [(3000, 500), (3400, 500), (3400, 900), (3000, 900)]
  end = each(pond, [])
  with_servers(() => {
    ring = [(200, 702), (3000, 702)] + end + [(3000, 706), (200, 706)]
    Peers.zones = [Tract { id: 1, rings: [ring], layer: "water" }]
    Peers.lots = [Tract { id: 1, rings: [box(500, 500, 900, 900)] }]
    expect run_rules("water,water,,,15", "--restriction-zoom 13").exit_code == 0
    expect saved("status") == ["final"] and is_about("water_m2", 1350.0, share: 0.02)
  })
}

test "so does one on a tile's border, or just beside it" {
  (x, square_meters) = each((4094, 338.0), (4096, 330.0), (4098, 323.0))
  id: Int? = each(some(1), none)
  with_servers(() => {
    Peers.zones = [Tract { id, rings: [box(x, 500, x, 2000)], layer: "water" }]
    Peers.lots = [Tract { id: 1, rings: [box(3700, 1000, 4050, 1300)] }]
    expect run_rules("water,water,,,15").exit_code == 0
    expect saved("status") == ["final"] and is_about("water_m2", square_meters, share: 0.02)
  })
}

test "even if the next tile comes empty, and only a margin draws it" {
  with_servers(() => {
    Peers.zones = [Tract { id: 1, rings: [box(4098, 500, 4098, 2000)], layer: "water" }]
    Peers.lots = [Tract { id: 1, rings: [box(3700, 1000, 4050, 1300)] }]
    Peers.east = :empty
    expect run_rules("water,water,,,15").exit_code == 0 and is_about("water_m2", 323.0, share: 0.02)
  })
}

test "a farm is measured against a flood zone, a pipeline and a well" {
  with_servers(() => {
    run = run_rules("flood,flood,FLD_ZONE,AE,\npipe,pipelines,,,15\nwell,wells,,,30")
    expect run.exit_code == 0 and run.stderr.is_empty() and saved("status") == ["final"]
    expect is_about("flood_m2", 24_890.0) and is_about("pipe_m2", 16_734.0)
    expect is_about("well_m2", 2827.0) and is_about("restricted_m2", 41_104.0)
    expect saved("restricted_by") == ["flood and pipe and well"]
    expect saved_restrictions() == ["flood 1 whole"] and zone_tiles_asked().size == 2
  })
}

test "a misspelled value is warned of, and the other rules still apply" {
  with_servers(() => {
    run = run_rules("flood,flood,FLD_ZONE,ae,\npipe,pipelines,,,15\nwell,wells,,,30")
    expect run.exit_code == 0 and run.stderr.lines().size == 1 and run.stderr.contains("line 2")
    expect saved("flood_m2") == ["0.00"] and is_about("restricted_m2", 19_561.0)
  })
}

test "lines or points with no setback are warned of, and not subtracted" {
  with_servers(() => {
    run = run_rules("pipe,pipelines,,,\nwell,wells,,,0\nwell,wells,,,30")
    expect run.exit_code == 0 and saved("pipe_m2") == ["0.00"] and is_about("well_m2", 2827.0)
    expect run.stderr.lines().map(line => "{line}") == ["2: the rule pipe", "3: the rule well"].map(
      rule => "parcels: --rules line {rule} picks lines or points, and has no setback to subtract them by"
    )
  })
}

test "a setback reaches a lot from a tile that it isn't in" {
  with_servers(() => {
    lots_by_stream()
    run = run_rules("stream,streams,,,50")
    expect run.exit_code == 0 and run.stderr.is_empty() and saved("status") == ["final", "final"]
    expect is_about("stream_m2", 927.0) and saved("stream_m2")[1] == "0.00"
  })
}

test "a line or a point that a margin shows has to be in the next tile, from the same edition" {
  feature = Tract { ..each(pipeline(), well(4120, 2000)), id: each(none, some(1)), edition: "May" }
  east: East = each(
    East.empty,
    East.redrawn([Tract { ..feature, edition: "June" }]),
    East.redrawn([
      Tract { ..feature, rings: feature.rings.map(ring => ring.map(((x, y)) => (x, y + 5))) },
    ]),
    East.redrawn([Tract { ..feature, rings: [box(4096, 1900, 4300, 2100)], kind: 3 }]),
  )
  with_servers(() => {
    Peers.zones = [feature]
    Peers.east = east
    expect run_rules("pipe,{feature.layer},,,15", "--grid 5").exit_code == 1
    expect saved("status") == ["restrictions_unknown"] and saved("pipe_m2") == [""]
  })
}

test "a well that's only just over a border is subtracted, whichever tile has it" {
  with_servers(() => {
    Peers.zones = [well(each(4096, 4100), 2000)]
    Peers.east = each(East.sound, East.empty)
    expect run_rules("well,wells,,,30").exit_code == 0 and is_about("well_m2", 2827.0)
  })
}

test "picked lines that name no edition are warned of" {
  with_servers(() => {
    expect run_rules("pipe,pipelines,,,15", "--edition-header other").stderr
      .lines()
      .has(
        "parcels: the restriction server's editions weren't checked: no tile has the header other, and no picked feature has the attribute edition"
      )
  })
}
