// Where editions are read from, and the warning when a server names none.
import server/scenarios { Peers }
import ../county { Plot }
import ./equator { first_row, lots, second_row, zones }
import ./rig { run_with, saved_lines, with_servers }

with scenarios, Peers = equator.servers()

// The same land as `whole`, which was drawn in one year west of x = 200, and in another east of it.
fn redrawn(whole: Plot, field: Str) -> List<Plot> {
  (west, north, east, south) = whole.rectangles[0]
  [
    Plot { ..whole, rectangles: [(west, north, 200, south)], attributes: [(field, "1999")] },
    Plot { ..whole, rectangles: [(200, north, east, south)], attributes: [(field, "2005")] },
  ]
}

test "editions are read from the attribute that --edition-field names, at both servers" {
  (server, row) = each(
    ("county", "2,mixed_editions,,,,,,editions differ: 1999 and 2005"),
    (
      "zones",
      `2,restrictions_unknown,2026,,,,,"in the restrictions, editions differ: 1999 and 2005"`,
    ),
  )
  (field, options, is_read) = each(
    ("edition", "", true),
    ("vintage", "", false),
    ("vintage", "--edition-field vintage", true),
    ("edition", "--edition-field vintage", false),
  )
  with_servers(() => {
    if server == "county" {
      Peers.county.plots = [lots()[0]] + redrawn(lots()[1], field)
    } else {
      Peers.zones.plots = redrawn(zones()[0], field) + [zones()[1]]
    }

    expect run_with(options).exit_code == if is_read { 1 } else { 0 }
    expect saved_lines()[1..] == [first_row, if is_read { row } else { second_row }]
  })
}

test "--edition-header applies to both servers" {
  with_servers(() => {
    Peers.county.trouble[(2, 0)] = :edition("2027")
    Peers.zones.trouble[(2, 0)] = :edition("2027")
    expect run_with("--edition-header other").exit_code == 0
    expect saved_lines()[2] == second_row.replace("2026", "")
  })
}

test "each server whose editions weren't checked is named, with what was looked for" {
  with_servers(() => {
    run = run_with("--edition-header other --edition-field vintage")
    expect run.exit_code == 0
    expect run.stderr.lines().map(line => "{line}") == ["parcel", "restriction"].map(
      kind => "parcels: the {kind} server's editions weren't checked: no tile has the header other, "
        + "and no polygon has the attribute vintage"
    )
  })
}
