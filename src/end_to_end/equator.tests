// A second place for the rig, with a few rectangles in coarse tiles. Coordinates count from 0
// degrees north and east. A tile is 100 units across, and a unit is about 6.1 meters.
import ../county { Plot, tile_at }
import ./rig { Server, Servers }

// An empty tile is a 200 with no bytes here, and names its edition.
pub fn servers() -> Servers {
  server = Server { edition: "2026", if_empty: 200, empty_edition: "2026" }
  Servers {
    county: Server { ..server, plots: lots() },
    zones: Server { ..server, plots: zones() },
    first_tile: tile_at(0, 0),
    options: "--site 0.0001,-0.002,0.003,-0.0001 --grid 0.1",
  }
}

// The first lies in one tile, the second in three, and the third is off the site.
pub fn lots() -> List<Plot> {
  [
    Plot { id: 1, rectangles: [(10, 10, 30, 30)] },
    Plot { id: 2, rectangles: [(30, 10, 230, 30)] },
    Plot { id: 3, rectangles: [(10, 80, 30, 180)] },
  ]
}

// Together they cover five eighths of the second lot.
pub fn zones() -> List<Plot> {
  [
    Plot { id: 1, rectangles: [(130, 5, 330, 50)], layer: "flood" },
    Plot { id: 1, rectangles: [(30, 25, 250, 35)], layer: "utility" },
  ]
}

pub const first_row = "1,final,2026,14856.98,0.00,14856.98,,"

// The grid's cells don't line up with the lot, so this is a little over five eighths.
pub const second_row = "2,final,2026,148569.77,92871.35,55698.42,flood and utility,"
