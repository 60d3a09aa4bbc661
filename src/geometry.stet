// Points, edges and areas in whole numbers. As in a map tile, x runs east and y runs south.
//
// A shape is just a list of edges, in any order, that form closed loops. A loop that runs clockwise
// on the map encloses land and has a positive area, and one that runs the other way is a hole.

// This has room for the whole map at its finest, and for what spills over its sides.
pub type Coordinate = Int where -(1 << 42) <= it <= 1 << 42

pub data Point { x: Coordinate, y: Coordinate }
pub data Edge { from: Point, to: Point }

// An upright rectangle. `low` is its northwest corner.
pub data Bounds { low: Point, high: Point } where low.x <= high.x and low.y <= high.y

// One term of the shoelace formula.
pub spec fn shoelace_term(edge: Edge) -> Int { edge.from.x * edge.to.y - edge.to.x * edge.from.y }

// Twice a shape's area, which unlike the area itself is always a whole number.
pub spec fn shoelace(shape: [Edge]) -> Int { shape.sum(edge => shoelace_term(edge)) }

pub fn twice_area(shape: [Edge]) -> i128 {
  claim result == shoelace(shape)

  var total: i128 = 0
  for edge in shape {
    total += i128(edge.from.x) * edge.to.y - i128(edge.to.x) * edge.from.y
  }

  total
}

// Counts the steps east or west, and north or south. A shape whose `twice_area` is about this much
// is about a unit wide.
pub fn perimeter(shape: [Edge]) -> Int {
  shape.sum(edge => (edge.to.x - edge.from.x).abs() + (edge.to.y - edge.from.y).abs())
}

// Returns the loop through these corners.
pub fn loop_through(corners: [Point]) -> List<Edge> {
  List.filled_by(corners.size, at => Edge {
    from: corners[at],
    to: corners[(at + 1) % corners.size],
  })
}

// Returns lines or points as loops that enclose nothing, so that they can be used as a shape.
pub fn there_and_back(edges: [Edge]) -> List<Edge> { edges + edges.map(edge => edge.reversed()) }

// An edge with no length is a dot. What it stands for depends on the shape that it's in:
// - Among points, each is a dot.
// - Among lines, a dot starts each one, and so marks where the one before it ends.
// - In a polygon, it's a side that rounding has shrunk, such as the end of a hair.
pub fn Edge.is_dot(self) -> Bool { @from == @to }

pub fn Edge.reversed(self) -> Edge { Edge { from: @to, to: @from } }

// Whether the edge goes east, and whether it goes south, each as 1, 0 or -1.
pub fn Edge.heading(self) -> (Int, Int) { ((@to.x - @from.x).sign(), (@to.y - @from.y).sign()) }

// False if the edge is wholly north or wholly south of `bounds`.
pub fn Edge.is_in_rows_of(self, bounds: Bounds) -> Bool {
  bounds.low.y <= max(@from.y, @to.y) and min(@from.y, @to.y) <= bounds.high.y
}

pub fn Edge.is_in_columns_of(self, bounds: Bounds) -> Bool {
  bounds.low.x <= max(@from.x, @to.x) and min(@from.x, @to.x) <= bounds.high.x
}

// Positive if `next` heads to the right of this edge, negative if to the left, and 0 if they're
// parallel.
pub fn Edge.turn_to(self, next: Edge) -> i128 {
  i128(@to.x - @from.x) * (next.to.y - next.from.y)
    - i128(@to.y - @from.y) * (next.to.x - next.from.x)
}

// A point on the outline counts as inside if the land is just east or south of it, so it's never in
// both of two shapes that lie side by side.
pub fn covers(shape: [Edge], point: Point) -> Bool {
  var winding = 0
  for edge in shape {
    turn = edge.turn_to(Edge { from: edge.from, to: point })
    if edge.from.y <= point.y < edge.to.y and turn > 0 { winding += 1 }
    if edge.to.y <= point.y < edge.from.y and turn < 0 { winding -= 1 }
  }

  winding != 0
}

// True if the shape's land or its outline has a point in `bounds`.
pub fn has_point_in(shape: [Edge], bounds: Bounds) -> Bool {
  shape.any(edge => edge.passes_through(bounds)) or covers(shape, bounds.low)
}

pub fn Edge.passes_through(self, bounds: Bounds) -> Bool {
  (low, high) = (bounds.low, bounds.high)
  if not @is_in_columns_of(bounds) or not @is_in_rows_of(bounds) { return false }

  corners = [low, high, Point { x: low.x, y: high.y }, Point { x: high.x, y: low.y }]
  turns = corners.map(corner => @turn_to(Edge { from: @from, to: corner }))
  turns.any(turn => turn <= 0) and turns.any(turn => turn >= 0)
}

// Returns none for a shape with no edges.
pub fn bounds_of(shape: [Edge]) -> Bounds? {
  claim (result is none) == shape.is_empty()
  claim if result is some(bounds) {
    every edge in shape { bounds.has(edge.from) }
  }

  var low = (try shape.first()).from, high = low
  for edge in shape {
    low = Point { x: min(low.x, edge.from.x), y: min(low.y, edge.from.y) }
    high = Point { x: max(high.x, edge.from.x), y: max(high.y, edge.from.y) }
  }

  Bounds { low, high }
}

pub fn Bounds.center(self) -> Point {
  Point { x: (@low.x + @high.x) / 2, y: (@low.y + @high.y) / 2 }
}

pub fn Bounds.union(self, other: Bounds) -> Bounds {
  Bounds {
    low: Point { x: min(@low.x, other.low.x), y: min(@low.y, other.low.y) },
    high: Point { x: max(@high.x, other.high.x), y: max(@high.y, other.high.y) },
  }
}

pub fn Bounds.grown(self, distance: Int) -> Bounds {
  Bounds {
    low: Point { x: @low.x - distance, y: @low.y - distance },
    high: Point { x: @high.x + distance, y: @high.y + distance },
  }
}

// Each is a rectangle with no width.
pub fn Bounds.sides(self) -> [Bounds; 4] {
  (northeast, southwest) = (Point { x: @high.x, y: @low.y }, Point { x: @low.x, y: @high.y })
  [
    Bounds { low: @low, high: northeast },
    Bounds { low: northeast, high: @high },
    Bounds { low: southwest, high: @high },
    Bounds { low: @low, high: southwest },
  ]
}

pub fn Bounds.nearest_to(self, point: Point) -> Point {
  Point { x: point.x.clamp(@low.x, @high.x), y: point.y.clamp(@low.y, @high.y) }
}

// Includes the border.
pub fn Bounds.has(self, point: Point) -> Bool {
  @low.x <= point.x <= @high.x and @low.y <= point.y <= @high.y
}

// False for two that only touch.
pub fn Bounds.overlaps(self, other: Bounds) -> Bool {
  claim if max(@low.x, other.low.x) < min(@high.x, other.high.x)
      and max(@low.y, other.low.y) < min(@high.y, other.high.y) {
    result
  }

  @low.x < other.high.x
    and other.low.x < @high.x
    and @low.y < other.high.y
    and other.low.y < @high.y
}
