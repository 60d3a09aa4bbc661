// Puts a shape's loose edges in order, as closed rings.
import ./geometry { Edge, Point, shoelace, shoelace_term, twice_area }

pub type Ring = List<Edge>

// Each edge starts where the one before it ends.
pub spec fn is_chain(edges: [Edge]) -> Bool {
  every at in 1..edges.size { edges[at - 1].to == edges[at].from }
}

pub spec fn is_closed(ring: [Edge]) -> Bool {
  ring.size > 0 and is_chain(ring) and ring[ring.size - 1].to == ring[0].from
}

pub spec fn total_shoelace(rings: [Ring]) -> Int { rings.sum(ring => shoelace(ring)) }

// Returns the shape's rings, each with only its true corners, and without any that have no area.
// No ring passes through a point twice.
pub fn rings_of(shape: [Edge]) -> List<Ring> {
  claim total_shoelace(result) == shoelace(shape)
  claim every ring in result { is_closed(ring) }

  loops = walk(shape)
  var rings = List<Ring>()
  for at, ring in loops {
    invariant total_shoelace(rings) == total_shoelace(loops[..at])

    if twice_area(ring) != 0 { rings.push(straighten(start_at_top(ring))) }
  }

  rings
}

// Goes from edge to edge, and cuts off a ring whenever the path comes back to one of its points.
fn walk(shape: [Edge]) -> List<Ring> {
  claim total_shoelace(result) == shoelace(shape)
  claim every ring in result { is_closed(ring) }

  var unused = Exits.of(shape), rings = List<Ring>(), path = List<Edge>()
  var place_in_path = Map<Point, Size>(), arrival: Edge? = none
  loop {
    invariant unused.shoelace() + shoelace(path) + total_shoelace(rings) == shoelace(shape)
    invariant is_chain(path) and every ring in rings { is_closed(ring) }

    corner = path.last()?.to else unused.any_corner() else return rings
    edge = unused.take_from(corner, arrival)
    place_in_path[corner] = path.size
    path.push(edge)
    arrival = edge

    // A place is out of date if its point has since been cut off.
    if place_in_path.get(edge.to) is some(start) and path.get(start)?.from == edge.to {
      rings.push(path.split_off(start))
      if path.is_empty() { arrival = none }
    }
  }
}

// The edges that haven't been walked yet, by the corner that they leave.
type Exits { by_corner: Map<Point, List<Edge>> }
  claim every corner, edges in @by_corner {
    every edge in edges { edge.from == corner }
  }

spec fn Exits.shoelace(self) -> Int { @by_corner.values().sum(edges => shoelace(edges)) }

fn Exits.of(shape: [Edge]) -> Exits {
  claim result.shoelace() == shoelace(shape)

  by_corner = shape.group_by(edge => edge.from)
  proof sum_by_groups(shape, edge => edge.from, by_corner, edge => shoelace_term(edge))
  Exits { by_corner }
}

fn Exits.any_corner(self) -> Point? {
  claim if result is none { @shoelace() == 0 }

  if @by_corner.is_empty() { none } else { @by_corner.entries().key_at(0) }
}

fn Exits.take_from(edit self, corner: Point, arrival: Edge?) -> Edge {
  claim result.from == corner
  claim @shoelace() == (old self).shoelace() - shoelace_term(result)

  var choices = @by_corner.swap_remove(corner) else panic("a shape is made of closed loops")
  edge = choices.swap_remove(if arrival is some(last) { sharpest_right(last, choices) } else { 0 })
  if not choices.is_empty() { @by_corner[corner] = choices }
  edge
}

// The land is on an edge's right, so turning that way keeps apart two parts that touch at a corner.
fn sharpest_right(arrival: Edge, choices: [Edge]) -> Size {
  var best = 0
  for at in 1..choices.size {
    (turn, best_turn) = (turn_between(arrival, choices[at]), turn_between(arrival, choices[best]))
    is_further_right = choices[best].turn_to(choices[at]) > 0
    if Int(turn) < Int(best_turn) or (turn == best_turn and is_further_right) { best = at }
  }

  best
}

// From the sharpest turn to the right, to the sharpest to the left.
type Turn = back | right | ahead | left

fn turn_between(arrival: Edge, next: Edge) -> Turn {
  turn = arrival.turn_to(next)
  if turn != 0 {
    return if turn > 0 { :right } else { :left }
  }

  if arrival.heading() == next.heading() { :ahead } else { :back }
}

// The top left point is always a true corner, and doesn't depend on how the ring was cut.
fn start_at_top(ring: [Edge]) -> Ring {
  proved require is_closed(ring)
  claim is_closed(result) and shoelace(result) == shoelace(ring)

  top = ring.find_min_by(edge => (edge.from.y, edge.from.x)) else panic("a ring has edges")
  ring[top..] + ring[..top]
}

// Makes one edge of each run of edges that lie on a straight line.
fn straighten(ring: [Edge]) -> Ring {
  proved require is_closed(ring)
  claim is_closed(result) and shoelace(result) == shoelace(ring)

  var straight = List<Edge>(), side = ring[0]
  for at in 1..ring.size {
    invariant shoelace(straight) + shoelace_term(side) == shoelace(ring[..at])
    invariant is_chain(straight + [side]) and side.to == ring[at - 1].to
    invariant (straight + [side])[0].from == ring[0].from

    if side.turn_to(ring[at]) == 0 {
      side.to = ring[at].to
    } else {
      straight.push(side)
      side = ring[at]
    }
  }

  straight.push(side)
  straight
}
