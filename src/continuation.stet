// What one tile says about the next.
import ./mercator { Tile, Units }
import ./piece { Key, Piece, RuleIndex }
import ./vector_tile { Kind }

// What a feature has in common with its piece in the next tile.
pub type Label = named(Key) | unnamed(layer: Text, Kind, edition: Text?, picked_by: List<RuleIndex>)

pub fn Label.fits(self, piece: Piece) -> Bool {
  match self {
    :named(key) => piece.key == key
    :unnamed(layer, kind, edition, picked_by) => piece.key.id is :unnamed(_, _)
      and piece.key.layer == layer
      and piece.key.kind == kind
      and piece.edition == edition
      and piece.picked_by == picked_by
  }
}

// Says that a tile's margin shows land with this label in a neighboring tile.
pub data Overhang { label: Label, units: Units, into: Tile }
