// A ring that's ready to be asked about many points. A flood zone may have thousands of islands,
// and going around its whole outline for each would take minutes.
import ./geometry { Bounds, Edge, Point, bounds_of }

const edges_in_stretch = 256

data Stretch { north: Int, south: Int, edges: List<Edge> }

pub type Fence { bounds: Bounds, stretches: List<Stretch> }

pub fn Fence.along(ring: [Edge]) -> Fence {
  var stretches = List<Stretch>()
  for edges in ring.chunks(edges_in_stretch) {
    var north = edges[0].from.y, south = north
    for edge in edges {
      north = min(north, edge.to.y)
      south = max(south, edge.to.y)
    }

    stretches.push(Stretch { north, south, edges })
  }

  Fence { bounds: bounds_of(ring) else panic("a ring has edges"), stretches }
}

// The same as `geometry.covers`, to which only the edges in a point's row matter.
pub fn Fence.covers(self, point: Point) -> Bool {
  if not @bounds.has(point) { return false }

  var near = List<Edge>()
  for stretch in @stretches {
    if stretch.north <= point.y <= stretch.south { near.extend(stretch.edges) }
  }

  geometry.covers(near, point)
}
