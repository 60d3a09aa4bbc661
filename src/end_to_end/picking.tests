// Which features the rules pick, the column that each name gets, and the warnings about rules.
import server/scenarios { Peers }
import ../tracts { Tract, box }
import ./land { farm, hazards }
import ./rig {
  Server, Servers, is_about, run_rules, saved, saved_lines, saved_restrictions, tiles_asked,
  with_servers,
}

with scenarios,
  Peers = Servers {
    county: Server { tracts: [farm()] },
    zones: Server { tracts: hazards() },
    options: "--grid 0.1",
  }

test "only the zone that's picked is subtracted, followed and written" {
  with_servers(() => {
    run = run_rules("flood,flood,FLD_ZONE,AE,")
    expect run.exit_code == 0 and run.stderr.is_empty()
    expect saved("area_m2") == ["124450.55"] and is_about("restricted_m2", 24_890.0)
    expect saved_restrictions() == ["flood 1 whole"] and tiles_asked("zones").size == 2
  })
}

test "a zone that isn't picked isn't missed when a tile drops it" {
  with_servers(() => {
    Peers.zones.trouble[(1, 0)] = :redrawn([])
    expect run_rules("flood,flood,FLD_ZONE,AE,").exit_code == 0
    expect run_rules("flood,flood,FLD_ZONE,X,").exit_code == 1
    expect saved("status") == ["restrictions_unknown"]
  })
}

test "each rule that picks nothing is warned of, in place of the other warnings" {
  with_servers(() => {
    run = run_rules("flood,flood,FLD_ZONE,ae,\n\nflood,flod,,,\nflood,flood,FLDZONE,AE,")
    expect run.exit_code == 0 and saved("restricted_m2") == ["0.00"]
    expect run.stderr.lines() == [
      "parcels: --rules line 2: the rule flood picks nothing in the tiles that were fetched",
      "parcels: --rules line 4: the rule flood picks nothing, as no tile has the layer flod, "
        + "only: flood, pipelines, wells",
      "parcels: --rules line 5: the rule flood picks nothing in the tiles that were fetched",
    ]
  })
}

test "each name has a column, in the file's order, and land under two is in both" {
  with_servers(() => {
    rules =
      "zone,flood,FLD_ZONE,AE,\nmap,flood,FLD_ZONE,X,\nwet,wetlands,,,\nmap,flood,FLD_ZONE,AE,"
    expect run_rules(rules).exit_code == 0
    expect saved_lines()[0]
      == "parcel,status,edition,area_m2,restricted_m2,open_m2,restricted_by,note,zone_m2,map_m2,wet_m2"
    expect is_about("zone_m2", 24_890.0) and saved("wet_m2") == ["0.00"]
    expect saved("map_m2") == ["124450.55"] and saved("restricted_m2") == ["124450.55"]
    expect saved("restricted_by") == ["map and zone"]

    Peers.zones.trouble[(1, 0)] = :status(503)
    expect run_rules(rules).exit_code == 1
    expect saved(each("zone_m2", "wet_m2")) == [""]
  })
}

test "two rules with one name share a column, and the wider setback counts" {
  with_servers(() => {
    Peers.zones.tracts = [
      Tract {
        id: 1,
        rings: [box(3900, 1800, 4300, 2200)],
        layer: "wetlands",
        numbers: [("class", 1)],
      },
    ]
    run = run_rules("wet,wetlands,class,1.0,10\nwet,wetlands,class,1,20")
    expect run.exit_code == 0 and run.stderr.is_empty()
    expect saved_lines()[0].ends_with(",note,wet_m2")
    expect is_about("wet_m2", 6818.0) and saved("restricted_m2") == saved("wet_m2")
    expect saved_restrictions() == ["wetlands 1 whole"]
  })
}

test "a farm is measured against a flood zone, a pipeline and a well" {
  with_servers(() => {
    run = run_rules("flood,flood,FLD_ZONE,AE,\npipe,pipelines,,,15\nwell,wells,,,30")
    expect run.exit_code == 0 and run.stderr.is_empty() and saved("status") == ["final"]
    expect is_about("flood_m2", 24_890.0) and is_about("pipe_m2", 16_734.0)
    expect is_about("well_m2", 2827.0) and is_about("restricted_m2", 41_104.0)
    expect saved("restricted_by") == ["flood and pipe and well"]
    expect saved_restrictions() == ["flood 1 whole"] and tiles_asked("zones").size == 2
  })
}

test "a misspelled value is warned of, and the other rules still apply" {
  with_servers(() => {
    run = run_rules("flood,flood,FLD_ZONE,ae,\npipe,pipelines,,,15\nwell,wells,,,30")
    expect run.exit_code == 0 and run.stderr.lines().size == 1 and run.stderr.contains("line 2")
    expect saved("flood_m2") == ["0.00"] and is_about("restricted_m2", 19_561.0)
  })
}

test "lines or points with no setback are warned of, and not subtracted" {
  with_servers(() => {
    run = run_rules("pipe,pipelines,,,\nwell,wells,,,0\nwell,wells,,,30")
    expect run.exit_code == 0 and saved("pipe_m2") == ["0.00"] and is_about("well_m2", 2827.0)
    expect run.stderr.lines().map(line => "{line}") == ["2: the rule pipe", "3: the rule well"].map(
      rule => "parcels: --rules line {rule} picks lines or points, and has no setback to subtract them by"
    )
  })
}

test "picked lines that name no edition are warned of" {
  with_servers(() => {
    expect run_rules("pipe,pipelines,,,15", "--edition-header other").stderr
      .lines()
      .has(
        "parcels: the restriction server's editions weren't checked: no tile has the header other, and no picked feature has the attribute edition"
      )
  })
}
