// Land that more than one of this folder's files puts on its servers.
import ../tracts { Tract, box }

// It lies in the first tile and the one east of it.
pub fn farm() -> Tract { Tract { id: 1, rings: [box(1000, 1000, 6000, 3000)] } }

// A road along the first tile's eastern border splits the farm. The last lot is off the site.
pub fn lots_by_road() -> List<Tract> {
  [
    Tract { id: 1, rings: [box(1000, 1000, 4000, 3000), box(4200, 1000, 6000, 3000)] },
    Tract { id: 2, rings: [box(1500, 3100, 1800, 3400)] },
    Tract { id: 3, rings: [box(3500, 3100, 3800, 3400)] },
    Tract { id: 4, rings: [box(4500, 3100, 4800, 3400)] },
  ]
}

// These all cross the farm, or lie on it.
pub fn hazards() -> List<Tract> {
  flood_map = [zone(1, 2000, 3000, "AE"), zone(2, 500, 2000, "X"), zone(3, 3000, 20_000, "X")]
  flood_map + [pipeline(), well(5000, 1500)]
}

fn zone(id: Int, west: Int, east: Int, code: Str) -> Tract {
  Tract { ..flood(west, east), id, attributes: [("FLD_ZONE", code)] }
}

pub fn flood(west: Int, east: Int) -> Tract {
  Tract { id: 1, rings: [box(west, 500, east, 3500)], layer: "flood" }
}

pub fn pipeline() -> Tract {
  Tract { id: none, rings: [[(500, 2000), (7000, 2000)]], layer: "pipelines", kind: 2 }
}

pub fn well(x: Int, y: Int) -> Tract {
  Tract { id: none, rings: [[(x, y)]], layer: "wells", kind: 1 }
}
