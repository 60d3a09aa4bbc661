// The options that choose layers, ids, zooms and the grid, and the values that are refused.
import server/scenarios { Peers }
import ../county { Plot }
import ./equator { first_row, lots, second_row, zones }
import ./rig { run_offline, run_with, saved_lines, saved_outlines, with_servers }

with scenarios, Peers = equator.servers()

test "layers can be chosen, and a wrong name is pointed out" {
  with_servers(() => {
    expect run_with("--restriction-layer flood").exit_code == 0
    expect saved_lines()[2] == "2,final,2026,148569.77,74284.89,74284.88,flood,"

    run = run_with("--parcel-layer lots")
    expect run.exit_code == 3 and run.stderr.contains("no tile has the layer lots, only: parcels")
  })
}

test "a misspelled restriction layer is warned of" {
  with_servers(() => {
    run = run_with("--restriction-layer flod")
    expect run.exit_code == 0
    expect run.stderr == "parcels: no tile has the restriction layer flod, only: flood, utility\n"
  })
}

// Both servers have both attributes, so an option that went to the wrong one would show.
fn labeled(plot: Plot, label: Str) -> Plot {
  Plot { ..plot, attributes: [("apn", "apn-{label}"), ("zone", "zone-{label}")] }
}

test "each server's ids can come from an attribute of its own" {
  (options, ids): (Text, List<Text>) = each(
    ("", ["1", "2", "1", "1"]),
    ("--parcel-id apn", ["apn-a", "apn-b", "1", "1"]),
    ("--restriction-id zone", ["1", "2", "zone-c", "zone-d"]),
    ("--parcel-id apn --restriction-id zone", ["apn-a", "apn-b", "zone-c", "zone-d"]),
  )
  with_servers(() => {
    Peers.county.plots = [labeled(lots()[0], "a"), labeled(lots()[1], "b")]
    Peers.zones.plots = [labeled(zones()[0], "c"), labeled(zones()[1], "d")]
    expect run_with(options).exit_code == 0
    expect saved_outlines("id") == ids
    expect saved_lines()[1..] == [ids[0] + first_row[1..], ids[1] + second_row[1..]]
  })
}

test "a parcel with no id of its own is followed by --parcel-id" {
  with_servers(() => {
    Peers.county.plots = [Plot { ..labeled(lots()[1], "b"), id: none }]
    expect run_with("").exit_code == 1
    expect saved_lines()[1].starts_with("unnamed-32768-32768-1,no_id,2026,,,,,")

    expect run_with("--parcel-id apn").exit_code == 0
    expect saved_lines()[1..] == ["apn-b" + second_row[1..]]
  })
}

test "--restriction-zoom applies to the second server alone" {
  with_servers(() => {
    expect run_with("--restriction-zoom 15").exit_code == 1
    expect saved_outlines("area_units") == ["400", "4000"]
    expect saved_lines()[1].contains("in the restrictions, tile 15/16384/16384 is missing")
  })
}

test "--grid sets the cells that are counted" {
  with_servers(() => {
    expect run_with("--grid 900").exit_code == 1
    expect saved_lines()[1] == "1,grid_too_coarse,2026,,,,,no cell has its center in this parcel"
  })
}

test "a bad option is refused" {
  option = each(
    "--grid 0",
    "--zoom 25",
    "--site 1,2,3",
    "--parcels http://a.example/tiles",
    "--part-gap 1000.01",
    "--part-gap wide",
    "--part-gap -1",
    "--part-gap 0.001",
    "--max-tiles -1",
    "--max-tiles 1000001",
    "--max-tiles 1.5",
  )
  with_servers(() => {
    run = run_with(option)
    expect run.exit_code == 2 and run.stderr.contains(option.cut(' ').0)
  })
}

test "the limits of --part-gap and --max-tiles are allowed" {
  (options, reported) = each(
    ("--part-gap 0 --max-tiles 0", "refused"),
    ("--part-gap 1000 --max-tiles 1000000", "16/15724/24426"),
  )
  with_servers(() => {
    run = run_offline(options)
    expect run.exit_code == 3 and run.stdout.is_empty() and run.stderr.contains(reported)
  })
}

test "a site is west, south, east and north, and an address is an HTTP template" {
  option = each(
    "--site -93.620,41.595,-93.621,41.596",
    "--site 41.595,-93.621,41.596,-93.620",
    `--parcels http://127.0.0.1:1/{z}/{x}.pbf`,
    `--restrictions ftp://127.0.0.1:1/{z}/{x}/{y}.pbf`,
  )
  with_servers(() => {
    run = run_offline(option)
    expect run.exit_code == 2 and run.stdout.is_empty() and run.stderr.contains(option.cut(' ').0)
  })
}

test "at zoom 0 the whole map is one tile" {
  with_servers(() => {
    run = run_offline("--zoom 0")
    expect run.exit_code == 3 and run.stdout.is_empty() and run.stderr.contains("0/0/0")
  })
}
