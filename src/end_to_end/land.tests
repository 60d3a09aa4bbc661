// Land that more than one of this folder's files puts on its servers.
import ../tracts { Tract, box }

// It lies in the first tile and the one east of it.
pub fn farm() -> Tract { Tract { id: 1, rings: [box(1000, 1000, 6000, 3000)] } }

// A road along the first tile's eastern border splits the farm. The last lot is off the site.
pub fn lots_by_road() -> List<Tract> {
  [
    Tract { id: 1, rings: [box(1000, 1000, 4000, 3000), box(4200, 1000, 6000, 3000)] },
    Tract { id: 2, rings: [box(1500, 3100, 1800, 3400)] },
    Tract { id: 3, rings: [box(3500, 3100, 3800, 3400)] },
    Tract { id: 4, rings: [box(4500, 3100, 4800, 3400)] },
  ]
}
