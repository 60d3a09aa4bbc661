// When `--sparse` makes a 404 an empty tile, and when it's still doubted.
import server/scenarios { CommandResult, Peers, read_file }
import ../tracts { Tract, box }
import ./land { farm, flood, pipeline }
import ./rig {
  Place, Server, Servers, Trouble, calls_to, is_about, nobody, run_offline, run_with, saved,
  with_servers, write_rules,
}

with scenarios,
  Peers = Servers {
    county: Server { tracts: [farm()] },
    zones: Server { tracts: [flood(2000, 3000)] },
    options: "--grid 0.1",
  }

fn lot() -> Tract { Tract { id: 2, rings: [box(3700, 1000, 4000, 1300)] } }

// Its west side is at -100.
const wider_site = "--site -93.6256224,41.6197455,-93.6202580,41.6235551"

// All that a user or a server can see of a run.
data Outcome { run: CommandResult, table: Text?, outlines: Text?, calls: List<(Text, Place)> }

fn outcome_of(options: Str) -> Outcome {
  Peers.calls.clear()
  run = run_with(options)
  Outcome {
    run,
    table: read_file("plan/areas.csv"),
    outlines: read_file("plan/outlines.geojson"),
    calls: Peers.calls.map(call => (call.server, call.place)).sorted(),
  }
}

test "a farm is measured though a restriction tile under it has no file" {
  with_servers(() => {
    Peers.zones.if_empty = 404
    run = run_with("--sparse restrictions")
    expect run.exit_code == 0 and run.stderr.is_empty() and saved("status") == ["final"]
    expect saved("area_m2") == ["124450.55"] and is_about("restricted_m2", 24_890.0)
  })
}

test "a 404 is still a missing tile at a server that isn't named" {
  with_servers(() => {
    Peers.zones.if_empty = 404
    expect run_with(each("--sparse parcels", "")).exit_code == 1
    expect saved("status") == ["restrictions_unknown"]
    expect saved("note")[0].contains("tile 16/15725/24420 is missing: the server answered 404")
  })
}

test "any other failure is still a missing tile" {
  with_servers(() => {
    Peers.zones.if_empty = each(403, 410, 503)
    expect run_with("--sparse both").exit_code == 1 and saved("status") == ["restrictions_unknown"]
  })
}

test "so is a refused connection" {
  with_servers(() => {
    server = each("parcels", "restrictions", "both")
    run = run_with("--parcels {nobody} --restrictions {nobody} --sparse {server}")
    expect run.exit_code == 3 and run.stdout.is_empty() and run.stderr.contains("refused")
  })
}

test "the other options are checked and used as they are without --sparse" {
  (options, exit_code, reported) = each(
    ("--sparse both --restriction-zoom 13 --rules rules.csv", 3, "refused"),
    ("--sparse parcels --part-gap 0 --max-tiles 0", 3, "16/15724/24426"),
    ("--sparse restrictions --restriction-zoom 25", 2, "--restriction-zoom"),
    ("--sparse both --grid 0", 2, "--grid"),
  )
  with_servers(() => {
    write_rules("water,water,,,15")
    run = run_offline(options)
    expect run.exit_code == exit_code and run.stdout.is_empty() and run.stderr.contains(reported)
  })
}

test "parcel tiles with no file, on the site or within the gap, cost a lot nothing" {
  with_servers(() => {
    Peers.county = Server { tracts: [lot()], if_empty: 404 }
    run = run_with("{wider_site} --sparse parcels")
    expect run.exit_code == 0 and run.stderr.is_empty()
    expect saved("status") == ["final"] and saved("open_m2") == ["1120.03"]

    unnamed = run_with("{wider_site} {each("", "--sparse restrictions")}")
    expect unnamed.exit_code == 1 and saved("status") == ["missing_tile"]
    expect unnamed.stderr.contains("parcel tile 16/15723/24420 is missing")
  })
}

test "with a setback, two sparse servers give the files that a 204 would" {
  with_servers(() => {
    Peers.county.tracts = [lot()]
    Peers.zones.tracts.push(Tract { id: none, rings: [[(3500, 1150)]], layer: "wells", kind: 1 })
    write_rules("well,wells,,,30")
    options = "{wider_site} --rules rules.csv"
    plain = outcome_of(options)

    Peers.county.if_empty = 404
    Peers.zones.if_empty = 404
    expect outcome_of("{options} --sparse both") == plain
    expect plain.run.exit_code == 0 and saved("status") == ["final"] and is_about("well_m2", 202.5)
  })
}

test "a 404 counts against --max-tiles" {
  (limit, status) = each((0, "missing_tile"), (1, "final"))
  with_servers(() => {
    Peers.county = Server { tracts: [lot()], if_empty: 404 }
    run = run_with("--sparse parcels --max-tiles {limit}")
    expect saved("status") == [status] and run.stderr.contains("--max-tiles") == (limit == 0)
    expect calls_to("county").size == 1 + limit
  })
}

// A server that has lost the tile east of the first.
fn without_east(take tracts: List<Tract>, margin: Int = 0, if_empty: Int = 404) -> Server {
  Server { tracts, margin, if_empty, trouble: Map.of_pairs([((1, 0), Trouble.redrawn([]))]) }
}

test "a 404 isn't believed where a margin shows that a farm or a zone goes on" {
  with_servers(() => {
    Peers.zones = without_east([flood(2000, 5000)], margin: 64)
    expect run_with("--sparse both").exit_code == 1 and saved("status") == ["restrictions_unknown"]

    Peers.county = without_east([farm()], margin: 64)
    expect run_with("--sparse both").exit_code == 1 and saved("status") == ["open_cut"]
  })
}

test "with no margin, a farm's side on the border of a 404 goes on into it" {
  with_servers(() => {
    Peers.county = without_east([farm()])
    expect run_with("--sparse both").exit_code == 1 and saved("status") == ["open_cut"]
    expect saved("note")[0].contains("16/15725/24420")
  })
}

test "so does a zone's side, with an id or without, and a pipeline's end" {
  (zone, options) = each(
    (flood(2000, 5000), ""),
    (Tract { ..flood(2000, 5000), id: none }, ""),
    (pipeline(), "--rules rules.csv"),
  )
  with_servers(() => {
    write_rules("pipe,pipelines,,,15")
    Peers.zones = without_east([zone])
    expect run_with("--sparse both {options}").exit_code == 1
    expect saved("status") == ["restrictions_unknown"]
      and saved("note")[0].contains("16/15725/24420")
  })
}

test "a zone that stops short of the border doesn't, nor does a corner or a well that's on it" {
  wedge = Tract { id: 2, rings: [[(3900, 100), (4096, 200), (3900, 300)]], layer: "flood" }
  well = Tract { id: none, rings: [[(4096, 200)]], layer: "flood", kind: 1 }
  others: List<Tract> = each([], [wedge], [well])
  with_servers(() => {
    write_rules("flood,flood,,,0.01")
    Peers.zones = without_east([flood(2000, 3000)] + others)
    options = if others.is_empty() { "" } else { "--rules rules.csv" }
    expect run_with("--sparse both {options}").exit_code == 0
    expect saved("status") == ["final"] and is_about("restricted_m2", 24_890.0)
  })
}

test "a true boundary on the border of a 404 is refused too, but a 204 is believed" {
  (if_empty, status) = each((404, "open_cut"), (204, "final"))
  margin = each(0, 64)
  with_servers(() => {
    lot = Tract { id: 1, rings: [box(1000, 1000, 4096, 3000)] }
    Peers.county = without_east([lot], margin, if_empty)
    _ = run_with("--sparse both")
    expect saved("status") == [status]
  })
}

test "an edition that a 404 names is compared" {
  (edition, status) = each(("e1", "final"), ("e2", "mixed_editions"))
  with_servers(() => {
    Peers.county = Server { tracts: [lot()], if_empty: 404, empty_edition: edition }
    _ = run_with("--sparse parcels")
    expect saved("status") == [status]
  })
}

test "a restriction server that answers nothing but 404 isn't believed" {
  with_servers(() => {
    Peers.zones = Server { tracts: [], if_empty: 404 }
    run = run_with("--sparse restrictions")
    expect run.exit_code == 1 and saved("status") == ["restrictions_unknown"]
    expect saved("note")[0].contains("tile 16/15724/24420 is missing: the server answered 404")
    expect doubts_server(run, "restriction") and not doubts_server(run, "parcel")
  })
}

fn doubts_server(run: CommandResult, kind: Str) -> Bool {
  run.stderr.lines()
    .any(line => line.contains("{kind} server") and line.contains("check the address and the zoom"))
}

test "nor is such a parcel server" {
  with_servers(() => {
    Peers.county = Server { tracts: [], if_empty: 404 }
    run = run_with("--sparse both")
    expect run.exit_code == 3 and run.stderr.contains("parcel tile 16/15724/24420 is missing")
    expect doubts_server(run, "parcel") and not doubts_server(run, "restriction")
  })
}

test "one that answers nothing but 204 is believed, and warned of" {
  with_servers(() => {
    Peers.zones.tracts = []
    run = run_with("--sparse restrictions")
    expect run.exit_code == 0 and run.stderr == "parcels: no restriction was found in any tile\n"
    expect saved("status") == ["final"] and saved("open_m2") == ["124450.55"]
  })
}

test "a site with no restrictions can be widened until it takes in a tile that the server has" {
  with_servers(() => {
    far = Tract { id: 1, rings: [box(9000, 1000, 10_000, 2000)], layer: "flood" }
    Peers.zones = Server { tracts: [far], if_empty: 404 }
    expect run_with("--sparse restrictions").exit_code == 1
    expect saved("status") == ["restrictions_unknown"]

    // Its east side is at 9500.
    run = run_with("--sparse restrictions --site -93.6253542,41.6197455,-93.6127478,41.6235551")
    expect run.exit_code == 0 and run.stderr.is_empty()
    expect saved("status") == ["final"] and saved("open_m2") == ["124450.55"]
  })
}

test "--sparse only turns the 404s of the servers that it names into 204s" {
  sparse = each("parcels", "restrictions", "both")
  (at_county, at_zones) = (each(204, 404, 410), each(204, 404, 410))
  with_servers(() => {
    Peers.county.if_empty = at_county
    Peers.zones.if_empty = at_zones
    options = "{wider_site} --grid 5"
    found = outcome_of("{options} --sparse {sparse}")

    if at_county == 404 and sparse != "restrictions" { Peers.county.if_empty = 204 }
    if at_zones == 404 and sparse != "parcels" { Peers.zones.if_empty = 204 }
    expect found == outcome_of(options)
  })
}

test "any other server, or none, is refused before anything is fetched" {
  with_servers(() => {
    run = run_with("--sparse {each("flood", "Both", "parcels,restrictions", "--grid 1", "")}")
    expect run.exit_code == 2 and run.stdout.is_empty() and run.stderr.contains("--sparse")
    expect Peers.calls.is_empty()
  })
}
