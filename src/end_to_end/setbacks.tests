// What a setback is measured from, and the tiles that a parcel needs because of one.
import server/scenarios { Peers }
import ../tracts { Tract, box }
import ./land { farm, pipeline, well }
import ./rig {
  Place, Server, Servers, Trouble, is_about, run_rules, saved, saved_restrictions, tiles_asked,
  with_servers,
}

with scenarios, Peers = Servers { county: Server { tracts: [farm()] }, options: "--grid 0.1" }

// The first is 22 meters from the stream, which is in the next tile and past the margin.
fn lots_by_stream() {
  Peers.county.tracts = [
    Tract { id: 2, rings: [box(3700, 1000, 4000, 1300)] },
    Tract { id: 3, rings: [box(1500, 1000, 1800, 1300)] },
  ]
  Peers.zones.tracts = [
    Tract { id: 1, rings: [[(4200, 500), (4200, 3500)]], layer: "streams", kind: 2 },
  ]
}

fn pond() -> Tract {
  Tract { id: 1, rings: [box(-3000, 2000, 500, 2500)], layer: "streams" }
}

test "a setback reaches a lot from a tile that it isn't in" {
  with_servers(() => {
    lots_by_stream()
    run = run_rules("stream,streams,,,50")
    expect run.exit_code == 0 and run.stderr.is_empty() and saved("status") == ["final", "final"]
    expect is_about("stream_m2", 927.0) and saved("stream_m2")[1] == "0.00"
  })
}

test "the tiles within the file's largest setback are fetched, and no others" {
  (rules, tiles): (Text, List<Place>) = each(
    ("stream,streams,,,10.7", [(0, 0)]),
    ("stream,streams,,,10.72", [(0, 0), (1, 0)]),
    ("stream,streams,,,\nwell,wells,,,50", [(0, 0), (1, 0)]),
    ("stream,streams,,,120", [(0, 0), (0, -1), (1, -1), (1, 0)]),
  )
  with_servers(() => {
    lots_by_stream()
    expect run_rules(rules).exit_code == 0
    expect Set.of(tiles_asked("zones")) == Set.of(tiles) and tiles_asked("zones").size == tiles.size
  })
}

test "a polygon off the site is followed and written if it's in a widened box" {
  (setback, written): (Int, List<Text>) = each((20, []), (25, ["streams 1 whole"]))
  with_servers(() => {
    lots_by_stream()
    Peers.zones.tracts = [Tract { id: 1, rings: [box(4200, 500, 9000, 3500)], layer: "streams" }]
    expect run_rules("stream,streams,,,{setback}").exit_code == 0
    expect saved_restrictions() == written and tiles_asked("zones").size == 2 + written.size
  })
}

test "trouble in a tile within the setback costs just the lot that's near it its area" {
  east = each(Trouble.status(503), Trouble.edition("e2"))
  with_servers(() => {
    lots_by_stream()
    Peers.zones.tracts.push(Tract { id: 1, rings: [box(10, 10, 20, 20)], layer: "parks" })
    Peers.zones.trouble[(1, 0)] = east
    expect run_rules("stream,streams,,,50").exit_code == 1
    expect saved("status") == ["restrictions_unknown", "final"]
  })
}

test "tiles within the setback count against --max-tiles, and go before those that follow a zone" {
  with_servers(() => {
    lots_by_stream()
    expect run_rules("stream,streams,,,50", "--part-gap 0 --max-tiles 0").exit_code == 1
    expect saved("status") == ["restrictions_unknown", "final"]
    expect saved("note")[0].contains("--max-tiles") and tiles_asked("zones").size == 1

    // The pond has the stream's id, and still isn't joined to it.
    Peers.zones.tracts.push(pond())
    expect run_rules("stream,streams,,,50", "--part-gap 0 --max-tiles 1").exit_code == 1
    expect saved("status") == ["final", "final"] and is_about("stream_m2", 927.0)
    expect saved_restrictions() == ["streams 1 missing_tile"]
  })
}

test "a setback isn't measured from where a server has clipped a polygon" {
  with_servers(() => {
    // The first tile gets the horseshoe's two ends, which are joined along its margin.
    ends: List<tracts.Corner> = [(4000, 200), (6000, 200), (6000, 3900), (4000, 3900)]
    inside: List<tracts.Corner> = [(4000, 3800), (5900, 3800), (5900, 300), (4000, 300)]
    Peers.zones.tracts = [Tract { id: 1, rings: [ends + inside], layer: "wetlands" }]
    Peers.county.tracts = [Tract { id: 1, rings: [box(3700, 1000, 4500, 3000)] }]
    expect run_rules("wet,wetlands,,,50").exit_code == 0 and saved("wet_m2") == ["0.00"]
  })
}

test "a ditch that rounds to no width keeps its setback, with its pond or without" {
  pond: List<tracts.Corner> = [(3000, 500), (3400, 500), (3400, 900), (3000, 900)]
  end = each(pond, [])
  with_servers(() => {
    ring = [(200, 702), (3000, 702)] + end + [(3000, 706), (200, 706)]
    Peers.zones.tracts = [Tract { id: 1, rings: [ring], layer: "water" }]
    Peers.county.tracts = [Tract { id: 1, rings: [box(500, 500, 900, 900)] }]
    expect run_rules("water,water,,,15", "--restriction-zoom 13").exit_code == 0
    expect saved("status") == ["final"] and is_about("water_m2", 1350.0, share: 0.02)
  })
}

test "so does one on a tile's border, or just beside it" {
  (x, square_meters) = each((4094, 338.0), (4096, 330.0), (4098, 323.0))
  id: Int? = each(some(1), none)
  with_servers(() => {
    Peers.zones.tracts = [Tract { id, rings: [box(x, 500, x, 2000)], layer: "water" }]
    Peers.county.tracts = [Tract { id: 1, rings: [box(3700, 1000, 4050, 1300)] }]
    expect run_rules("water,water,,,15").exit_code == 0
    expect saved("status") == ["final"] and is_about("water_m2", square_meters, share: 0.02)
  })
}

test "even if the next tile comes empty, and only a margin draws it" {
  with_servers(() => {
    Peers.zones.tracts = [Tract { id: 1, rings: [box(4098, 500, 4098, 2000)], layer: "water" }]
    Peers.county.tracts = [Tract { id: 1, rings: [box(3700, 1000, 4050, 1300)] }]
    Peers.zones.trouble[(1, 0)] = :redrawn([])
    expect run_rules("water,water,,,15").exit_code == 0 and is_about("water_m2", 323.0, share: 0.02)
  })
}

test "a line or a point that a margin shows has to be in the next tile, from the same edition" {
  feature = Tract { ..each(pipeline(), well(4120, 2000)), id: each(none, some(1)), edition: "May" }
  east = each(
    Trouble.redrawn([]),
    Trouble.redrawn([Tract { ..feature, edition: "June" }]),
    Trouble.redrawn([
      Tract { ..feature, rings: feature.rings.map(ring => ring.map(((x, y)) => (x, y + 5))) },
    ]),
    Trouble.redrawn([Tract { ..feature, rings: [box(4096, 1900, 4300, 2100)], kind: 3 }]),
  )
  with_servers(() => {
    Peers.zones.tracts = [feature]
    Peers.zones.trouble[(1, 0)] = east
    expect run_rules("pipe,{feature.layer},,,15", "--grid 5").exit_code == 1
    expect saved("status") == ["restrictions_unknown"] and saved("pipe_m2") == [""]
  })
}

test "a well that's only just over a border is subtracted, whichever tile has it" {
  with_servers(() => {
    Peers.zones.tracts = [well(each(4096, 4100), 2000)]
    if each(false, true) { Peers.zones.trouble[(1, 0)] = :redrawn([]) }
    expect run_rules("well,wells,,,30").exit_code == 0 and is_about("well_m2", 2827.0)
  })
}
