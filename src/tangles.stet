// Measures how much of a shape crosses or overlaps itself.
//
// The shape is cut into level bands at its own corners, so no part is too thin or too small to be
// seen, as it could be between the points of a grid.
import ./geometry { Edge, twice_area }
import ./tolerances { max_speck }

// In square units. `tangled` is the part of `land` that's covered twice, or inside out.
pub data Tally { land: F64 = 0.0, tangled: F64 = 0.0 }

const max_slices = 64

// A shape's area can't tell, since what's inside out is taken off it, and may cancel all the rest.
pub fn has_land(shape: [Edge]) -> Bool {
  twice_area(shape) != 0 or Tally.of(shape).tangled > max_speck
}

pub fn Tally.of(shape: [Edge]) -> Tally {
  var tally = Tally {}
  tally.add(shape)
  tally
}

pub fn Tally.add(edit self, shape: [Edge]) {
  levels = Set.of(shape.map(edge => edge.from.y)).keys().sorted()
  var waiting = shape.sorted_by(edge => -top_of(edge)), sides = List<Edge>()
  for at in 1..levels.size {
    (top, bottom) = (levels[at - 1], levels[at])
    while waiting.last() is some(next) and top_of(next) == top {
      sides.push(next)
      _ = waiting.pop()
    }

    sides.retain(edge => max(edge.from.y, edge.to.y) > top)

    // Where no two sides cross, a band's area is exactly its height times its width in the middle.
    slices = if have_crossing(sides, top, bottom) { min(2 * (bottom - top), max_slices) } else { 1 }
    height = F64(bottom - top) / F64(slices)
    for slice in 0..slices {
      @add_slice(sides, F64(top) + (F64(slice) + 0.5) * height, height)
    }
  }
}

fn Tally.add_slice(edit self, sides: [Edge], middle: F64, height: F64) {
  crossings = sides.map(edge => (x_at(edge, middle), -edge.heading().1)).sorted_by(each => each.0)
  var winding = 0
  for at in 1..crossings.size {
    (west, turn) = crossings[at - 1]
    winding += turn
    area = (crossings[at].0 - west) * height
    if winding != 0 { @land += area }
    if winding is not 0 | 1 { @tangled += area }
  }
}

fn have_crossing(sides: [Edge], top: Int, bottom: Int) -> Bool {
  ends = sides.map(edge => (x_at(edge, F64(top)), x_at(edge, F64(bottom)))).sorted_by(each => each)
  for at in 1..ends.size {
    if ends[at - 1].1 > ends[at].1 { return true }
  }

  false
}

fn top_of(edge: Edge) -> Int { min(edge.from.y, edge.to.y) }

fn x_at(edge: Edge, y: F64) -> F64 {
  (from, to) = (edge.from, edge.to)
  F64(from.x) + (y - F64(from.y)) * F64(to.x - from.x) / F64(to.y - from.y)
}
