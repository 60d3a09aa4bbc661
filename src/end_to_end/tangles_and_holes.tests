// Which outlines are `bad_geometry`, and which only look so after rounding.
import server/scenarios { Peers }
import ../tracts { Tract, box }
import ./land { farm }
import ./rig {
  Servers, first_figure, is_about, run_with, saved, saved_outlines, saved_rows, with_servers,
}

with scenarios, Peers = Servers {}

fn first_lot() -> Tract { Tract { id: 1, rings: [box(500, 500, 900, 900)] } }

// A square with two corners swapped, whose halves wind opposite ways.
fn bow_tie(low: Int, high: Int) -> List<tracts.Corner> {
  [(low, low), (high, low), (low, high), (high, high)]
}

test "a lot that crosses itself evenly has a row, with another lot or alone" {
  others: List<Tract> = each([first_lot()], [])
  with_servers(() => {
    Peers.county.tracts = others + [Tract { id: 2, rings: [bow_tie(1000, 1400)] }]
    run = run_with("")
    expect run.exit_code == 1 and run.stdout.contains("{others.size} of {others.size + 1}")
    expect saved_rows().last() == "2,bad_geometry,e1,,,,,its outline crosses or overlaps itself"
  })
}

test "a zone whose windings cancel is subtracted, and written as bad geometry" {
  (lot, rings, square_meters): (Tract, List<List<tracts.Corner>>, F64) = each(
    (first_lot(), [bow_tie(500, 900)], 996.0),
    (farm(), [box(1000, 1000, 2000, 3000), box(2500, 1000, 3500, 3000).reversed()], 49_780.0),
  )
  with_servers(() => {
    Peers.county.tracts = [lot]
    Peers.zones.tracts = [Tract { id: 1, rings, layer: "flood" }]
    run = run_with("--grid 0.1")
    expect run.exit_code == 1 and run.stderr.is_empty()
    expect saved_outlines("status") == ["whole", "bad_geometry"]
    expect is_about("restricted_m2", square_meters)
  })
}

test "a house lot may be cut out of a farm, close along its slanted side" {
  with_servers(() => {
    side: List<tracts.Corner> = [(5192, 3000), (2192, 3000), (2192, 1300), (5192, 1000)]
    house: List<tracts.Corner> = [(4133, 1106), (4172, 1495), (4322, 1480), (4283, 1091)]
    Peers.county.tracts = [Tract { id: 1, rings: [side, house] }]
    expect run_with("").exit_code == 0 and saved("status") == ["final"]
    expect (first_figure("area_m2") - 68_337.0).abs() < 10.0
  })
}

test "even if rounding leaves it just over that side, whichever way it faces" {
  way = each(0..8)
  with_servers(() => {
    side: List<tracts.Corner> = [(1000, 1200), (3000, 1000), (3000, 3000), (1000, 3000)]
    house: List<tracts.Corner> = [(1497, 1150), (1540, 1550), (2040, 1500), (1997, 1100)]
    Peers.county.tracts = [Tract { id: 1, rings: [side, house] }.turned(way, (2000, 2000))]
    expect run_with("").exit_code == 0 and saved_rows() == ["1,final,e1,44775.44,0.00,44775.44,,"]
  })
}

test "a hole that's beside a farm is still bad geometry" {
  west = each(3200, 3000)
  with_servers(() => {
    stray = box(west, 1000, 3600, 1400).reversed()
    Peers.county.tracts = [Tract { id: 1, rings: [box(1000, 1000, 3000, 3000), stray] }]
    expect run_with("").exit_code == 1 and saved("status") == ["bad_geometry"]
  })
}
