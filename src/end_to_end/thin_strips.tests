// An outline is followed across a cut however thin it is there.
import server/scenarios { Peers }
import ../tracts { Tract }
import ./rig { Servers, run_with, saved, saved_rows, with_servers }

with scenarios, Peers = Servers {}

// The strip between the two fields is 0.4 units wide, which the server rounds to nothing.
fn joined_fields() -> Tract {
  west: List<tracts.Corner> = [(2000, 1500), (2000, 2000), (1000, 2000), (1000, 1000), (2000, 1000)]
  east: List<tracts.Corner> = [(5000, 1500), (5000, 1000), (6000, 1000), (6000, 2000), (5000, 2000)]
  Tract { id: 1, rings: [west + [west[0]] + east + [east[0]]] }
}

test "a parcel is followed along a strip that rounds to no width" {
  options = each("", "--part-gap 0")
  with_servers(() => {
    Peers.county.tracts = [joined_fields()]
    expect run_with(options).exit_code == 0
    expect saved_rows() == ["1,final,e1,24889.73,0.00,24889.73,,"]

    Peers.county.trouble[(1, 0)] = :status(403)
    expect run_with(options).exit_code == 1 and saved("status") == ["missing_tile"]
  })
}

test "if it has no id to follow it by, it gets no area" {
  with_servers(() => {
    Peers.county.tracts = [Tract { ..joined_fields(), id: none }]
    expect run_with("").exit_code == 1 and saved("status") == ["no_id"]
  })
}
