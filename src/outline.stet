// Joins pieces into one outline.
import ./fence { Fence }
import ./geometry { Edge, Point, bounds_of, perimeter, shoelace, twice_area }
import ./rings { Ring, is_closed, total_shoelace }
import ./seams
import ./tolerances { hole_slack, sliver_width }
import ./trim { interpolate }

pub data Polygon { outside: Ring, holes: List<Ring> }

pub spec fn Polygon.shoelace(self) -> Int { shoelace(@outside) + total_shoelace(@holes) }

spec fn Polygon.times_using(self, ring: Ring) -> Int {
  @holes.count_of(ring) + if @outside == ring { 1 } else { 0 }
}

pub spec fn Polygon.is_closed(self) -> Bool {
  is_closed(@outside) and every hole in @holes { is_closed(hole) }
}

pub fn join(pieces: [List<Edge>]) -> List<Ring> {
  // The joined area is exactly the sum of the pieces' areas.
  claim total_shoelace(result) == pieces.sum(piece => shoelace(piece))
  claim every ring in result { is_closed(ring) }

  var edges = List<Edge>()
  for piece in pieces { edges.extend(piece) }

  rings.rings_of(seams.dissolve(edges))
}

pub fn twice_joined_area(outline: [Ring]) -> i128 {
  claim result == total_shoelace(outline)

  var total: i128 = 0
  for ring in outline { total += twice_area(ring) }

  total
}

pub type Undrawable =
  | no_rings    // A ring that crosses itself evenly has no area, and so isn't among the rings.
  | stray_hole  // A hole has no ring around it, or the holes leave no land.

// Puts each hole in the smallest ring around it, and returns the polygons from the largest down.
pub fn polygons_of(outline: [Ring]) -> List<Polygon> {
  // Each ring is in the polygons just as often as it's in the outline, so they have its area.
  claim if succeeds {
    every ring: Ring {
      result.sum(polygon => polygon.times_using(ring)) == outline.count_of(ring)
    }
  }

  claim if succeeds {
    result.sum(polygon => polygon.shoelace()) == total_shoelace(outline) > 0
  }

  claim if succeeds and every ring in outline { is_closed(ring) } {
    every polygon in result { polygon.is_closed() }
  }

  // Land is never drawn as a hole, nor a hole as land.
  claim if succeeds {
    every polygon in result {
      shoelace(polygon.outside) > 0 and every hole in polygon.holes { shoelace(hole) <= 0 }
    }
  }

  // An outline with no holes can always be drawn.
  claim if outline.size > 0 and every ring in outline { shoelace(ring) > 0 } { succeeds }

  if outline.is_empty() { fail Undrawable.no_rings }
  if twice_joined_area(outline) <= 0 { fail Undrawable.stray_hole }

  sorted = outline.sorted_by(ring => (-twice_area(ring).abs(), ring[0].from.y, ring[0].from.x))
  var polygons = List<Polygon>(), fences = List<Fence>()
  for at, ring in sorted {
    invariant every other: Ring {
      polygons.sum(polygon => polygon.times_using(other)) == sorted[..at].count_of(other)
    }

    invariant polygons.sum(polygon => polygon.shoelace()) == total_shoelace(sorted[..at])

    if twice_area(ring) > 0 {
      polygons.push(Polygon { outside: ring, holes: [] })
      fences.push(Fence.along(ring))
    } else {
      owner = owner_of(ring, fences) else fail Undrawable.stray_hole
      polygons[owner].holes.push(ring)
    }
  }

  polygons
}

// `outsides` go from the largest down.
fn owner_of(hole: [Edge], outsides: [Fence]) -> Int? {
  // Rounding may leave a hole's corners over the ring around it, and even the middle of a thin one.
  middle = point_inside(hole)
  for east in [0, -hole_slack, hole_slack] {
    for south in [0, -hole_slack, hole_slack] {
      point = Point { x: middle.x + east, y: middle.y + south }
      if outsides.find_last_where(outside => outside.covers(point)) is some(at) { return at }
    }
  }

  // Rounding can turn a sliver of land inside out. The largest polygon takes it, so that the area
  // stays exact.
  is_sliver = twice_area(hole).abs() < sliver_width * perimeter(hole)
  if is_sliver and not outsides.is_empty() { 0 } else { none }
}

// Returns the middle of the ring's widest part, halfway from its top to its bottom.
fn point_inside(ring: [Edge]) -> Point {
  bounds = bounds_of(ring) else panic("a ring has edges")
  y = (bounds.low.y + bounds.high.y).floor_div(2)
  sides = ring.filter(edge => (edge.from.y <= y) != (edge.to.y <= y))
  xs = sides.map(
    edge => interpolate(edge.from.x, edge.to.x, y - edge.from.y, edge.to.y - edge.from.y)
  )
  chords = xs.sorted().chunks(2).map(ends => (ends[0], ends[1]))
  (west, east) = chords.max_by(chord => chord.1 - chord.0) else panic("a ring has some height")
  Point { x: (west + east) / 2, y }
}
