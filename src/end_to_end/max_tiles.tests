// How many tiles a server is asked for, in what order, and how many at once.
import server/scenarios { Peers, read_file }
import ../tracts { Tract, box }
import ./land { lots_by_road }
import ./rig {
  Server, Servers, calls_to, run_with, saved, saved_outlines, saved_rows, tiles_asked, with_servers,
}

with scenarios, Peers = Servers { county: Server { tracts: lots_by_road() } }

test "a parcel that needs more tiles than --max-tiles gets no area" {
  with_servers(() => {
    Peers.county.tracts = [Tract { id: 1, rings: [box(1000, 1000, 10_000, 3000)] }]
    run = run_with("--max-tiles 1")
    expect run.exit_code == 1 and calls_to("county").size == 2
    expect run.stderr.lines().filter(line => line.contains("--max-tiles")) == [
      "parcels: --max-tiles 1 was reached at the parcel server, so some outlines are unfinished",
    ]
    expect saved_rows() == [
      "1,missing_tile,e1,,,,,tile 16/15726/24420 is missing: "
        + "--max-tiles was reached before it was asked for",
    ]

    // The restriction tiles under the parcel don't count.
    run_again = run_with("--max-tiles 2")
    expect run_again.exit_code == 0 and not run_again.stderr.contains("--max-tiles")
    expect saved("status") == ["final"] and saved_outlines("area_units") == ["18000000"]
  })
}

test "a sea is left unfinished, nearest tiles first, and the parcel under it keeps its area" {
  with_servers(() => {
    Peers.county.tracts = [Tract { id: 1, rings: [box(1500, 1500, 1800, 1800)] }]
    Peers.zones.tracts = [
      Tract { id: 1, rings: [box(-99_000, -99_000, 99_000, 99_000)], layer: "sea" },
    ]
    run = run_with("--max-tiles 50")
    expect run.exit_code == 1
    expect run.stderr
      == "parcels: --max-tiles 50 was reached at the restriction server, so some outlines are unfinished\n"
    expect saved_rows() == ["1,final,e1,1120.04,1120.04,0.00,sea,"]
    expect saved_outlines("status") == ["whole", "missing_tile"]
    expect steps_asked("zones")
      == [0] + List.filled(8, 1) + List.filled(16, 2) + List.filled(24, 3) + [4, 4]
  })
}

// How far each tile that was asked for is from the site's, from the nearest up.
fn steps_asked(server: Str) -> List<Int> {
  tiles_asked(server).map(((x, y)) => max(x.abs(), y.abs())).sorted()
}

test "of the tiles within a wide gap, the nearest are asked for first" {
  with_servers(() => {
    expect run_with("--part-gap 1000 --max-tiles 9").exit_code == 1
    expect steps_asked("county") == [0] + List.filled(8, 1) + [2]
    expect saved("status") == ["missing_tile", "missing_tile", "missing_tile"]
  })
}

test "a long parcel doesn't use up the tiles that a short one needs" {
  with_servers(() => {
    Peers.county.tracts = [
      Tract { id: 1, rings: [box(1000, 1000, 99_000, 2000)] },
      Tract { id: 2, rings: [box(-1000, 2000, 1000, 3000)] },
    ]
    expect run_with("--max-tiles 2").exit_code == 1
    expect saved("status") == ["missing_tile", "final"]
  })
}

test "retries don't count against --max-tiles" {
  with_servers(() => {
    Peers.county.trouble[(1, 0)] = :status(503)
    expect not run_with("--max-tiles 3").stderr.contains("--max-tiles")
    expect calls_to("county").size == 1 + 2 + 4
  })
}

test "in whatever order the answers come, a run that's cut short saves the same results" {
  with_servers(() => {
    Peers.zones.tracts = [
      Tract { id: 1, rings: [box(-99_000, -99_000, 99_000, 99_000)], layer: "sea" },
    ]
    options = "--part-gap 500 --max-tiles 10"
    first = (run_with(options), saved_rows(), read_file("plan/outlines.geojson"))
    again = simulate(only: [], () => run_with(options))
    expect (again, saved_rows(), read_file("plan/outlines.geojson")) == first
  })
}

test "a server has six requests in hand at once, and never more" {
  with_servers(() => {
    Peers.delay = 50ms
    expect run_with("--site -93.6253542,41.6071279,-93.5978884,41.6235551").exit_code == 0

    // The fake counts its delay in whole milliseconds.
    starts = calls_to(each("county", "zones")).map(call => call.at.ms())
    in_hand = starts.map(now => starts.count(start => start <= now < start + 50))
    expect starts.size == 30 and in_hand.max() == 6
  })
}
