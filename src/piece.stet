// What one tile has of a parcel or a restriction.
import ./geometry { Bounds, Edge }
import ./mercator { Tile, Units }
import ./vector_tile { Kind }

// A feature with no id can't be matched with any other, so it's known by its place in its tile.
pub type Id = named(Text) | unnamed(Tile, Size)

pub fn Id.name(self) -> Text {
  match self {
    :named(name) => name
    :unnamed(tile, place) => "unnamed-{tile.x}-{tile.y}-{place + 1}"
  }
}

// Pieces with the same key are parts of the same parcel or restriction.
pub data Key { layer: Text, id: Id, kind: Kind = :polygon }

// A rule is known by its place among its server's.
pub type RuleIndex = Size

pub type PickedBy = List<RuleIndex>
  where every i in 0..it.size {
    every j in 0..i { it[j] < it[i] }
  }

// A line or a point has no land and reaches nothing, so it's never followed.
pub data Piece {
  key: Key,
  tile: Tile,
  units: Units,
  edition: Text?,        // From the feature's attributes.
  drawn: List<Edge>,     // As the server sent it, with its margin.
  land: List<Edge>,      // Just what's inside the tile.
  bounds: Bounds,        // Of `land`, or of a hair that has none, in map units.
  drawn_bounds: Bounds,  // Of `drawn`, as far as the tile's neighbors go, in map units.
  reaches: List<Tile>,   // The neighbors in which it may go on.
  picked_by: PickedBy,
  rim: List<Edge>,  // What its setback is measured from, in map units, if it has one.
}
