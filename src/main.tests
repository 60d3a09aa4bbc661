// These tests run the real main against two fake tile servers, on a simulated machine.
import json
import tasks
import server/scenarios {
  CommandResult, FakeResponse, PeerRequest, Peers, peer_address, read_file, run_command, set_peer,
}
import ./county { Plot, tile_at }
import ./mercator { Tile }

with scenarios

// `lost` and `renewed` have the server's name and the tile.
shared type Servers { lost: List<(Text, Tile)> = [], renewed: List<(Text, Tile)> = [] }

Servers is Peers {
  fn respond(edit self, request: PeerRequest) -> FakeResponse {
    ["GET", "16", column, row] = request.route else return FakeResponse { status: 404 }
    (some(x), some(y)) = (column.to_int(), row.to_int()) else return FakeResponse { status: 404 }
    tile = Tile { x, y }
    if @lost.has((request.peer, tile)) { return FakeResponse { status: 404 } }

    edition = if @renewed.has((request.peer, tile)) { "2027" } else { "2026" }
    plots = if request.peer == "county" { lots() } else { zones() }
    FakeResponse { headers: [("x-edition", edition)], binary_body: county.draw(plots, tile) }
  }
}

with Peers = Servers {}

// The first lies in one tile, the second in three, and the third is off the site.
fn lots() -> List<Plot> {
  [
    Plot { id: 1, rectangles: [(10, 10, 30, 30)] },
    Plot { id: 2, rectangles: [(30, 10, 230, 30)] },
    Plot { id: 3, rectangles: [(10, 80, 30, 180)] },
  ]
}

// Together they cover five eighths of the second lot.
fn zones() -> List<Plot> {
  [
    Plot { id: 1, rectangles: [(130, 5, 330, 50)], layer: "flood" },
    Plot { id: 1, rectangles: [(30, 25, 250, 35)], layer: "utility" },
  ]
}

fn with_servers(scene: fn()) {
  _ = (peer_address("county"), peer_address("zones"))
  scenarios.run(main, autostart: false, scene)
}

fn arguments() -> Text {
  template = `/{z}/{x}/{y}?key=hush`
  "--site 0.0001,-0.002,0.003,-0.0001 --zoom 16 --out plan --grid 0.1"
    + " --parcels {peer_address("county")}{template} --restrictions {peer_address("zones")}{template}"
}

fn saved_table() -> List<Text> {
  (read_file("plan/areas.csv") else "").lines().map(line => "{line}")
}

const first_row = "1,final,2026,14856.98,0.00,14856.98,,"

// The grid's cells don't line up with the lot, so this is a little over five eighths.
const second_row = "2,final,2026,148569.77,92871.35,55698.42,flood and utility,"

test "it saves the joined outlines and the table" {
  with_servers(() => {
    expect run_command(arguments())
      == CommandResult { stdout: "Parcels with a final area: 2 of 2\nWhole restrictions: 2 of 2\n" }
    expect saved_table()[1..] == [first_row, second_row]

    outlines = json.parse(read_file("plan/outlines.geojson") else "")
    expect outlines.at("features")
        .items()
        .map(each => each.at("properties").at("area_units").text())
      == ["400", "4000", "9000", "2200"]
  })
}

test "a missing tile or another edition, at either server, costs just that parcel its area" {
  (server, is_lost, row) = each(
    (
      "county",
      true,
      "2,missing_tile,2026,,,,,tile 16/32770/32768 is missing: the server answered 404",
    ),
    ("county", false, "2,mixed_editions,,,,,,editions differ: 2026 and 2027"),
    ("zones", true, `2,restrictions_unknown,2026,,,,,"in the restrictions, tile 16/32770/32768`),
    ("zones", false, `2,restrictions_unknown,2026,,,,,"in the restrictions, editions differ`),
  )
  with_servers(() => {
    if is_lost {
      Peers.lost.push((server, tile_at(2, 0)))
    } else {
      Peers.renewed.push((server, tile_at(2, 0)))
    }

    expect run_command(arguments()).exit_code == 1
    expect saved_table()[1] == first_row and saved_table()[2].starts_with(row)
  })
}

test "if the county's server is down, earlier results are kept and its key isn't shown" {
  with_servers(() => {
    expect run_command(arguments()).exit_code == 0
    set_peer("county", :status(503))
    expect run_command(arguments()) == CommandResult {
      exit_code: 3,
      stderr: "parcels: parcel tile 16/32768/32768 is missing: the server answered 503\n"
        + "parcels: no parcel was found on the site, so nothing was saved\n",
    }

    expect saved_table()[1..] == [first_row, second_row]
  })
}

test "layers can be chosen, and a wrong name is pointed out" {
  with_servers(() => {
    expect run_command("{arguments()} --restriction-layer flood").exit_code == 0
    expect saved_table()[2] == "2,final,2026,148569.77,74284.89,74284.88,flood,"

    run = run_command("{arguments()} --parcel-layer lots")
    expect run.exit_code == 3 and run.stderr.contains("no tile has the layer lots, only: parcels")
  })
}

test "a bad option is refused" {
  option = each("--grid 0", "--zoom 25", "--site 1,2,3", "--parcels http://a.example/tiles")
  with_servers(() => {
    run = run_command("{arguments()} {option}")
    expect run.exit_code == 2 and run.stderr.contains(option.cut(' ').0)
  })
}

test "however the servers fail, a final area is the right one" {
  with_servers(() => {
    set_peer("county", :flaky(60))
    set_peer("zones", :flaky(60))
    run = simulate(only: [], () => run_command(arguments()))
    final_rows = saved_table().filter(row => row.contains(",final,"))
    expect final_rows.all(row => row == first_row or row == second_row)
    if run.exit_code == 0 { expect final_rows.size == 2 }
  })
}

// Both files show whether the run that wrote them knew the edition.
fn expect_files_from_one_run() {
  table = read_file("plan/areas.csv") else return
  expect table.contains("2026") == (read_file("plan/outlines.geojson") else "").contains("2026")
}

test "after a crash or a disk failure, a table is never beside another run's outlines" {
  with_servers(() => {
    expect run_command("{arguments()} --edition-header other").exit_code == 0
    _ = simulate(() => run_command(arguments()))
    expect_files_from_one_run()

    expect run_command(arguments()).exit_code == 0
    expect saved_table()[1..] == [first_row, second_row]
  })
}

test "two runs into one folder leave one run's files" {
  with_servers(() => {
    commands: List<Text> = [arguments(), "{arguments()} --edition-header other"]
    runs = simulate(only: [], () => tasks.map(commands, command => run_command(command)))
    expect runs.all(run => run.exit_code == 0) and saved_table().size == 3
    expect_files_from_one_run()
  })
}
