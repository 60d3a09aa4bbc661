// What one tile says about the next.
import ./mercator { Tile, Units }
import ./piece { Key, Piece, RuleIndex }
import ./vector_tile { Kind }

// What a feature has in common with its piece in the next tile.
pub type Label = named(Key) | unnamed(layer: Text, Kind, edition: Text?, picked_by: List<RuleIndex>)

pub fn Label.fits(self, piece: Piece) -> Bool {
  match self {
    :named(key) => piece.key == key
    :unnamed(layer, kind, edition, picked_by) => piece.key.id is :unnamed(_, _)
      and piece.key.layer == layer
      and piece.key.kind == kind
      and piece.edition == edition
      and piece.picked_by == picked_by
  }
}

// A tile's sign that a feature with this label goes on into a neighbor.
pub data Continuation { label: Label, units: Units, into: Tile, sign: Sign }

pub type Sign =
  // The tile's margin clearly shows it in the neighbor, which then has to have a piece of it.
  | in_margin
  // The margin doesn't, but a side or a line's end is on the border or past it. That may be a true
  // boundary, so it's only held against a neighbor that answered 404.
  | on_border
