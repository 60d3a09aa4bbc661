// A parcel's other parts are looked for within `--part-gap`, and it needs every tile there.
import server/scenarios { Peers }
import ../tracts { Tract, box }
import ./land { lots_by_road }
import ./rig {
  Server, Servers, calls_to, run_with, saved, saved_outlines, saved_rows, with_servers,
}

with scenarios, Peers = Servers { county: Server { tracts: lots_by_road() } }

test "a farm's part across the road is joined, and its neighbor there gets no row" {
  with_servers(() => {
    expect run_with("").exit_code == 0
    expect saved_outlines("area_units") == ["9600000", "90000", "90000"]
    expect saved("status") == ["final", "final", "final"]
    expect saved_rows()[0] == "1,final,e1,119472.53,0.00,119472.53,,"
  })
}

test "--part-gap says how far off a part is looked for" {
  (options, area) =
    each(("--part-gap 0", "6000000"), ("", "9600000"), ("--part-gap 300", "11000000"))
  with_servers(() => {
    Peers.county.tracts[0].rings.push(box(8300, 1000, 9000, 3000))
    expect run_with(options).exit_code == 0
    expect saved_outlines("area_units") == [area, "90000", "90000"]
  })
}

test "the gap is 100 meters, as measured at the site, and restrictions have none" {
  (east, tiles) = each((3199, 1), (3201, 2))
  with_servers(() => {
    Peers.county.tracts = [Tract { id: 1, rings: [box(1500, 1500, east, 1800)] }]
    Peers.zones.tracts = [Tract { id: 1, rings: [box(100, 100, 4000, 4000)], layer: "flood" }]
    expect run_with("").exit_code == 0
    expect calls_to("county").size == tiles and calls_to("zones").size == 1
  })
}

test "a parcel with no id isn't looked around" {
  with_servers(() => {
    Peers.county.tracts = [Tract { ..lots_by_road()[2], id: none }]
    expect run_with("").exit_code == 0 and calls_to("county").size == 1
  })
}

test "a missing tile across the road costs the parcels near it their areas" {
  options = each("", "--site -93.6253542,41.6197455,-93.6161005,41.6235551")
  with_servers(() => {
    Peers.county.trouble[(1, 0)] = :status(503)
    expect run_with(options).exit_code == 1
    expect saved("status") == ["missing_tile", "final", "missing_tile"]
  })
}

test "so does another edition there" {
  with_servers(() => {
    Peers.county.trouble[(1, 0)] = :edition("e2")
    expect run_with("").exit_code == 1
    expect saved("status") == ["mixed_editions", "final", "mixed_editions"]
  })
}

test "a misspelled edition header is warned of, and changes nothing else" {
  with_servers(() => {
    Peers.county.trouble[(1, 0)] = :edition("e2")
    run = run_with("--edition-header X-Editon")
    expect run.exit_code == 0 and saved("status") == ["final", "final", "final"]
    expect run.stderr.lines() == [
      "parcels: the parcel server's editions weren't checked: no tile has the header X-Editon, and "
        + "no polygon has the attribute edition",
      "parcels: no restriction was found in any tile",
    ]
  })
}
