// Joins pieces into one outline.
import ./geometry { Edge, covers, shoelace, twice_area }
import ./rings { Ring, is_closed, total_shoelace }
import ./seams

pub data Polygon { outside: Ring, holes: List<Ring> }

pub fn join(pieces: [List<Edge>]) -> List<Ring> {
  // The joined area is exactly the sum of the pieces' areas.
  claim total_shoelace(result) == pieces.sum(piece => shoelace(piece))
  claim every ring in result { is_closed(ring) }

  var edges = List<Edge>()
  for piece in pieces { edges.extend(piece) }

  rings.rings_of(seams.dissolve(edges))
}

pub fn twice_joined_area(outline: [Ring]) -> i128 {
  claim result == total_shoelace(outline)

  var total: i128 = 0
  for ring in outline { total += twice_area(ring) }

  total
}

// Puts each hole in the smallest ring around it, and returns the polygons from the largest down.
// Returns none if a hole has no ring around it, or the holes leave no land.
pub fn polygons_of(outline: [Ring]) -> List<Polygon>? {
  if twice_joined_area(outline) <= 0 { return none }

  var polygons = List<Polygon>()
  for ring in outline.sorted_by(ring => (-twice_area(ring).abs(), ring[0].from.y, ring[0].from.x)) {
    if twice_area(ring) > 0 {
      polygons.push(Polygon { outside: ring, holes: [] })
    } else {
      owner = try polygons.find_last_where(polygon => surrounds(polygon.outside, ring))
      polygons[owner].holes.push(ring)
    }
  }

  polygons
}

// A hole may touch the ring around it at one point, so one corner isn't enough to go by.
fn surrounds(outside: [Edge], hole: [Edge]) -> Bool {
  hole.first_items(3).count(edge => covers(outside, edge.from)) >= 2
}
