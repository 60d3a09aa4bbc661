// Reads what one tile draws on its borders and past them.
import ./geometry { Bounds, Edge, bounds_of, perimeter, there_and_back, has_point_in, twice_area }
import ./mercator { Tile, Units }
import ./seams
import ./tangles
import ./tolerances { border_slack, clear_depth, sliver_width }
import ./trim { clip, trim }

// Returns the land that a polygon clearly has in each of its tile's neighbors.
pub fn land_shown(drawn: [Edge], tile: Tile, units: Units) -> List<(Tile, List<Edge>)> {
  var found = List<(Tile, List<Edge>)>()
  bounds = bounds_of(drawn) else return found
  if units.extent <= 2 * border_slack { return found }

  for neighbor in tile.neighbors() {
    inner = units.square_of(neighbor).grown(-border_slack)
    if not bounds.overlaps(inner) { continue }

    land = trim(drawn, inner)
    if not is_sliver(land) { found.push((neighbor, land)) }
  }

  found
}

// The same for lines or points, which have to be as deep as a polygon's tip that isn't a sliver.
pub fn paths_shown(paths: [Edge], tile: Tile, units: Units) -> List<(Tile, List<Edge>)> {
  if units.extent < 2 * clear_depth { return [] }

  square = units.square_of(tile)
  leaving = paths.filter(edge => not (square.has(edge.from) and square.has(edge.to)))
  tile.neighbors().filter_map(neighbor => {
    shown = clip(leaving, units.square_of(neighbor).grown(-clear_depth))
    if shown.is_empty() { none } else { (neighbor, there_and_back(shown)) }
  })
}

// True if a polygon has a side on the border of this square or past it, even one that's a dot or
// part of a hair, which dissolve. A corner that just touches the border isn't a cut.
pub fn has_side_in(own: [Edge], square: Bounds) -> Bool {
  touching = own.filter(edge => edge.passes_through(square))
  perimeter(clip(touching, square)) > 0 or seams.dissolve(touching).size < touching.size
}

// The same for a line's ends.
pub fn has_end_in(lines: [Edge], square: Bounds) -> Bool {
  for at, edge in lines {
    is_last = lines.get(at + 1).map(next => next.is_dot()) else true
    if (edge.is_dot() or is_last) and square.has(edge.to) { return true }
  }

  false
}

// True if a polygon goes far enough into its own tile for a neighbor's margin to show it there.
pub fn may_show(drawn: [Edge], tile: Tile, units: Units) -> Bool {
  units.extent > 2 * border_slack
    and has_point_in(drawn, units.square_of(tile).grown(-border_slack))
}

// A sliver may round to nothing in the other tile. The area is quicker to find than the land, but
// leaves out the parts whose windings cancel.
fn is_sliver(shape: [Edge]) -> Bool {
  limit = sliver_width * perimeter(shape)
  twice_area(shape).abs() <= limit and 2.0 * tangles.Tally.of(shape).land <= F64(limit)
}
