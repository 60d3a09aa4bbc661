// What it costs when a tile doesn't come, or comes without what it should have.
import server/scenarios { CommandResult, Peers, peer_address, set_peer }
import ../county { Plot }
import ./equator { first_row, second_row, zones }
import ./rig { Trouble, run_with, saved_lines, with_servers }

with scenarios, Peers = equator.servers()

test "a missing tile or another edition, at either server, costs just that parcel its area" {
  (server, is_lost, row) = each(
    (
      "county",
      true,
      "2,missing_tile,2026,,,,,tile 16/32770/32768 is missing: the server answered 404",
    ),
    ("county", false, "2,mixed_editions,,,,,,editions differ: 2026 and 2027"),
    ("zones", true, `2,restrictions_unknown,2026,,,,,"in the restrictions, tile 16/32770/32768`),
    ("zones", false, `2,restrictions_unknown,2026,,,,,"in the restrictions, editions differ`),
  )
  with_servers(() => {
    trouble: Trouble = if is_lost { :status(404) } else { :edition("2027") }
    if server == "county" {
      Peers.county.trouble[(2, 0)] = trouble
    } else {
      Peers.zones.trouble[(2, 0)] = trouble
    }

    expect run_with("").exit_code == 1
    expect saved_lines()[1] == first_row and saved_lines()[2].starts_with(row)
  })
}

test "a 204 where a zone goes on costs the parcel its area, even if the zone has no id" {
  id: Int? = each(none, some(1))
  with_servers(() => {
    Peers.zones.plots = zones().map(zone => Plot { ..zone, id })
    _ = run_with("")
    expect saved_lines()[1..] == [first_row, second_row]

    Peers.zones.trouble[(2, 0)] = :status(204)
    expect run_with("").exit_code == 1
    expect saved_lines()[1..] == [
      first_row,
      `2,restrictions_unknown,2026,,,,,"in the restrictions, the outline goes on into tile `
        + `16/32770/32768, where nothing meets it"`,
    ]
  })
}

test "if the county's server is down, earlier results are kept and its key isn't shown" {
  with_servers(() => {
    expect run_with("").exit_code == 0
    set_peer("county", :status(503))
    expect run_with("") == CommandResult {
      exit_code: 3,
      stderr: "parcels: parcel tile 16/32768/32768 is missing: the server answered 503\n"
        + "parcels: no parcel was found on the site, so nothing was saved\n",
    }

    expect saved_lines()[1..] == [first_row, second_row]
  })
}

test "a missing restriction tile on the site is reported" {
  with_servers(() => {
    Peers.zones.trouble[(0, 0)] = :status(404)
    expect run_with("").stderr
      == "parcels: restriction tile 16/32768/32768 is missing: the server answered 404\n"
  })
}

test "a redirect is only followed on the same host" {
  (server, exit_code) = each(("county", 0), ("zones", 3))
  with_servers(() => {
    address = "{peer_address("county")}/moved/{server}" + `/{z}/{x}/{y}`
    run = run_with("--parcels {address}")
    expect run.exit_code == exit_code and run.stderr.contains("302") == (server == "zones")
  })
}

test "however the servers fail, a final area is the right one" {
  with_servers(() => {
    set_peer("county", :flaky(60))
    set_peer("zones", :flaky(60))
    run = simulate(only: [], () => run_with(""))
    final_rows = saved_lines().filter(row => row.contains(",final,"))
    expect final_rows.all(row => row == first_row or row == second_row)
    if run.exit_code == 0 { expect final_rows.size == 2 }
  })
}
