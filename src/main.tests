// These tests run the real main against two fake tile servers, on a simulated machine.
import json
import tasks
import server/scenarios {
  CommandResult, FakeResponse, PeerRequest, Peers, peer_address, read_file, run_command, set_peer,
  write_file,
}
import ./county { Plot, tile_at }
import ./mercator { Tile }

with scenarios

// `lost`, `emptied` and `renewed` have the server's name and the tile.
shared type Servers {
  lots: List<Plot> = lots(),
  zones: List<Plot> = zones(),
  lost: List<(Text, Tile)> = [],
  emptied: List<(Text, Tile)> = [],
  renewed: List<(Text, Tile)> = [],
}

Servers is Peers {
  fn respond(edit self, request: PeerRequest) -> FakeResponse {
    if request.route is ["GET", "moved", server, zoom, x, y] {
      return FakeResponse {
        status: 302,
        headers: [("location", "{peer_address(server)}/{zoom}/{x}/{y}")],
      }
    }

    ["GET", "16", column, row] = request.route else return FakeResponse { status: 404 }
    (some(x), some(y)) = (column.to_int(), row.to_int()) else return FakeResponse { status: 404 }
    tile = Tile { x, y }
    if @lost.has((request.peer, tile)) { return FakeResponse { status: 404 } }
    if @emptied.has((request.peer, tile)) { return FakeResponse { status: 204 } }

    edition = if @renewed.has((request.peer, tile)) { "2027" } else { "2026" }
    plots = if request.peer == "county" { @lots } else { @zones }
    FakeResponse { headers: [("x-edition", edition)], binary_body: county.draw(plots, tile) }
  }
}

with Peers = Servers {}

// The first lies in one tile, the second in three, and the third is off the site.
fn lots() -> List<Plot> {
  [
    Plot { id: 1, rectangles: [(10, 10, 30, 30)] },
    Plot { id: 2, rectangles: [(30, 10, 230, 30)] },
    Plot { id: 3, rectangles: [(10, 80, 30, 180)] },
  ]
}

// Together they cover five eighths of the second lot.
fn zones() -> List<Plot> {
  [
    Plot { id: 1, rectangles: [(130, 5, 330, 50)], layer: "flood" },
    Plot { id: 1, rectangles: [(30, 25, 250, 35)], layer: "utility" },
  ]
}

fn with_servers(scene: fn()) {
  _ = (peer_address("county"), peer_address("zones"))
  scenarios.run(main, autostart: false, scene)
}

fn arguments() -> Text {
  template = `/{z}/{x}/{y}?key=hush`
  "--site 0.0001,-0.002,0.003,-0.0001 --zoom 16 --out plan --grid 0.1"
    + " --parcels {peer_address("county")}{template} --restrictions {peer_address("zones")}{template}"
}

fn saved_table() -> List<Text> {
  (read_file("plan/areas.csv") else "").lines().map(line => "{line}")
}

// Returns one property of each saved outline.
fn saved_outlines(property: Str) -> List<Text> {
  json.parse(read_file("plan/outlines.geojson") else "")
    .at("features")
    .items()
    .map(each => each.at("properties").at(property).text())
}

const first_row = "1,final,2026,14856.98,0.00,14856.98,,"

// The grid's cells don't line up with the lot, so this is a little over five eighths.
const second_row = "2,final,2026,148569.77,92871.35,55698.42,flood and utility,"

test "it saves the joined outlines and the table" {
  with_servers(() => {
    expect run_command(arguments())
      == CommandResult { stdout: "Parcels with a final area: 2 of 2\nWhole restrictions: 2 of 2\n" }
    expect saved_table()[1..] == [first_row, second_row]
    expect saved_outlines("area_units") == ["400", "4000", "9000", "2200"]
  })
}

test "a missing tile or another edition, at either server, costs just that parcel its area" {
  (server, is_lost, row) = each(
    (
      "county",
      true,
      "2,missing_tile,2026,,,,,tile 16/32770/32768 is missing: the server answered 404",
    ),
    ("county", false, "2,mixed_editions,,,,,,editions differ: 2026 and 2027"),
    ("zones", true, `2,restrictions_unknown,2026,,,,,"in the restrictions, tile 16/32770/32768`),
    ("zones", false, `2,restrictions_unknown,2026,,,,,"in the restrictions, editions differ`),
  )
  with_servers(() => {
    if is_lost {
      Peers.lost.push((server, tile_at(2, 0)))
    } else {
      Peers.renewed.push((server, tile_at(2, 0)))
    }

    expect run_command(arguments()).exit_code == 1
    expect saved_table()[1] == first_row and saved_table()[2].starts_with(row)
  })
}

test "a 204 where a zone goes on costs the parcel its area, even if the zone has no id" {
  id: Int? = each(none, some(1))
  with_servers(() => {
    Peers.zones = zones().map(zone => Plot { ..zone, id })
    _ = run_command(arguments())
    expect saved_table()[1..] == [first_row, second_row]

    Peers.emptied.push(("zones", tile_at(2, 0)))
    expect run_command(arguments()).exit_code == 1
    expect saved_table()[1..] == [
      first_row,
      `2,restrictions_unknown,2026,,,,,"in the restrictions, the outline goes on into tile `
        + `16/32770/32768, where nothing meets it"`,
    ]
  })
}

test "if the county's server is down, earlier results are kept and its key isn't shown" {
  with_servers(() => {
    expect run_command(arguments()).exit_code == 0
    set_peer("county", :status(503))
    expect run_command(arguments()) == CommandResult {
      exit_code: 3,
      stderr: "parcels: parcel tile 16/32768/32768 is missing: the server answered 503\n"
        + "parcels: no parcel was found on the site, so nothing was saved\n",
    }

    expect saved_table()[1..] == [first_row, second_row]
  })
}

test "layers can be chosen, and a wrong name is pointed out" {
  with_servers(() => {
    expect run_command("{arguments()} --restriction-layer flood").exit_code == 0
    expect saved_table()[2] == "2,final,2026,148569.77,74284.89,74284.88,flood,"

    run = run_command("{arguments()} --parcel-layer lots")
    expect run.exit_code == 3 and run.stderr.contains("no tile has the layer lots, only: parcels")
  })
}

// Both servers have both attributes, so an option that went to the wrong one would show.
fn labeled(plot: Plot, label: Str) -> Plot {
  Plot { ..plot, attributes: [("apn", "apn-{label}"), ("zone", "zone-{label}")] }
}

test "each server's ids can come from an attribute of its own" {
  (options, ids): (Text, List<Text>) = each(
    ("", ["1", "2", "1", "1"]),
    ("--parcel-id apn", ["apn-a", "apn-b", "1", "1"]),
    ("--restriction-id zone", ["1", "2", "zone-c", "zone-d"]),
    ("--parcel-id apn --restriction-id zone", ["apn-a", "apn-b", "zone-c", "zone-d"]),
  )
  with_servers(() => {
    Peers.lots = [labeled(lots()[0], "a"), labeled(lots()[1], "b")]
    Peers.zones = [labeled(zones()[0], "c"), labeled(zones()[1], "d")]
    expect run_command("{arguments()} {options}".trim()).exit_code == 0
    expect saved_outlines("id") == ids
    expect saved_table()[1..] == [ids[0] + first_row[1..], ids[1] + second_row[1..]]
  })
}

test "a parcel with no id of its own is followed by --parcel-id" {
  with_servers(() => {
    Peers.lots = [Plot { ..labeled(lots()[1], "b"), id: none }]
    expect run_command(arguments()).exit_code == 1
    expect saved_table()[1].starts_with("unnamed-32768-32768-1,no_id,2026,,,,,")

    expect run_command("{arguments()} --parcel-id apn").exit_code == 0
    expect saved_table()[1..] == ["apn-b" + second_row[1..]]
  })
}

// The same land as `whole`, which was drawn in one year west of x = 200, and in another east of it.
fn redrawn(whole: Plot, field: Str) -> List<Plot> {
  (west, north, east, south) = whole.rectangles[0]
  [
    Plot { ..whole, rectangles: [(west, north, 200, south)], attributes: [(field, "1999")] },
    Plot { ..whole, rectangles: [(200, north, east, south)], attributes: [(field, "2005")] },
  ]
}

test "editions are read from the attribute that --edition-field names, at both servers" {
  (server, row) = each(
    ("county", "2,mixed_editions,,,,,,editions differ: 1999 and 2005"),
    (
      "zones",
      `2,restrictions_unknown,2026,,,,,"in the restrictions, editions differ: 1999 and 2005"`,
    ),
  )
  (field, options, is_read) = each(
    ("edition", "", true),
    ("vintage", "", false),
    ("vintage", "--edition-field vintage", true),
    ("edition", "--edition-field vintage", false),
  )
  with_servers(() => {
    if server == "county" {
      Peers.lots = [lots()[0]] + redrawn(lots()[1], field)
    } else {
      Peers.zones = redrawn(zones()[0], field) + [zones()[1]]
    }

    expect run_command("{arguments()} {options}".trim()).exit_code == if is_read { 1 } else { 0 }
    expect saved_table()[1..] == [first_row, if is_read { row } else { second_row }]
  })
}

test "--edition-header applies to both servers" {
  with_servers(() => {
    Peers.renewed = [("county", tile_at(2, 0)), ("zones", tile_at(2, 0))]
    expect run_command("{arguments()} --edition-header other").exit_code == 0
    expect saved_table()[2] == second_row.replace("2026", "")
  })
}

test "each server whose editions weren't checked is named, with what was looked for" {
  with_servers(() => {
    run = run_command("{arguments()} --edition-header other --edition-field vintage")
    expect run.exit_code == 0
    expect run.stderr.lines().map(line => "{line}") == ["parcel", "restriction"].map(
      kind => "parcels: the {kind} server's editions weren't checked: no tile has the header other, "
        + "and no polygon has the attribute vintage"
    )
  })
}

test "--restriction-zoom applies to the second server alone" {
  with_servers(() => {
    expect run_command("{arguments()} --restriction-zoom 15").exit_code == 1
    expect saved_outlines("area_units") == ["400", "4000"]
    expect saved_table()[1].contains("in the restrictions, tile 15/16384/16384 is missing")
  })
}

test "--grid sets the cells that are counted" {
  with_servers(() => {
    expect run_command("{arguments()} --grid 900").exit_code == 1
    expect saved_table()[1] == "1,grid_too_coarse,2026,,,,,no cell has its center in this parcel"
  })
}

test "a misspelled restriction layer is warned of" {
  with_servers(() => {
    run = run_command("{arguments()} --restriction-layer flod")
    expect run.exit_code == 0
    expect run.stderr == "parcels: no tile has the restriction layer flod, only: flood, utility\n"
  })
}

test "a missing restriction tile on the site is reported" {
  with_servers(() => {
    Peers.lost.push(("zones", tile_at(0, 0)))
    expect run_command(arguments()).stderr
      == "parcels: restriction tile 16/32768/32768 is missing: the server answered 404\n"
  })
}

test "a redirect is only followed on the same host" {
  (server, exit_code) = each(("county", 0), ("zones", 3))
  with_servers(() => {
    address = "{peer_address("county")}/moved/{server}" + `/{z}/{x}/{y}`
    run = run_command("{arguments()} --parcels {address}")
    expect run.exit_code == exit_code and run.stderr.contains("302") == (server == "zones")
  })
}

test "results that can't be saved aren't reported as a success" {
  with_servers(() => {
    write_file("plan", "This is in the folder's way.")
    run = run_command(arguments())
    expect run.exit_code == 3 and run.stdout.is_empty() and run.stderr.contains("can't save")
  })
}

test "a bad option is refused" {
  option = each(
    "--grid 0",
    "--zoom 25",
    "--site 1,2,3",
    "--parcels http://a.example/tiles",
    "--part-gap 1000.01",
    "--part-gap wide",
    "--part-gap -1",
    "--part-gap 0.001",
    "--max-tiles -1",
    "--max-tiles 1000001",
    "--max-tiles 1.5",
  )
  with_servers(() => {
    run = run_command("{arguments()} {option}")
    expect run.exit_code == 2 and run.stderr.contains(option.cut(' ').0)
  })
}

test "the limits of --part-gap and --max-tiles are allowed" {
  (options, reported) = each(
    ("--part-gap 0 --max-tiles 0", "refused"),
    ("--part-gap 1000 --max-tiles 1000000", "16/15724/24426"),
  )
  with_servers(() => {
    nobody = `http://127.0.0.1:1/{z}/{x}/{y}.pbf`
    run = run_command(
      "--site -93.621,41.595,-93.620,41.596 --parcels {nobody} --restrictions {nobody} --zoom 16"
        + " --out plan {options}"
    )
    expect run.exit_code == 3 and run.stdout.is_empty() and run.stderr.contains(reported)
  })
}

test "however the servers fail, a final area is the right one" {
  with_servers(() => {
    set_peer("county", :flaky(60))
    set_peer("zones", :flaky(60))
    run = simulate(only: [], () => run_command(arguments()))
    final_rows = saved_table().filter(row => row.contains(",final,"))
    expect final_rows.all(row => row == first_row or row == second_row)
    if run.exit_code == 0 { expect final_rows.size == 2 }
  })
}

// Both files show whether the run that wrote them knew the edition.
fn expect_files_from_one_run() {
  table = read_file("plan/areas.csv") else return
  expect table.contains("2026") == (read_file("plan/outlines.geojson") else "").contains("2026")
}

test "after a crash or a disk failure, a table is never beside another run's outlines" {
  with_servers(() => {
    expect run_command("{arguments()} --edition-header other").exit_code == 0
    _ = simulate(() => run_command(arguments()))
    expect_files_from_one_run()

    expect run_command(arguments()).exit_code == 0
    expect saved_table()[1..] == [first_row, second_row]
  })
}

test "two runs into one folder leave one run's files" {
  with_servers(() => {
    commands: List<Text> = [arguments(), "{arguments()} --edition-header other"]
    runs = simulate(only: [], () => tasks.map(commands, command => run_command(command)))
    expect runs.all(run => run.exit_code == 0) and saved_table().size == 3
    expect_files_from_one_run()
  })
}
