// How much is put down to rounding. Lengths are in a server's own units.
//
// Those that have to change together are worked out from each other. README.md and NOTES.md give
// the ones that the `expect` lines name, so change their words too.

// Each tile is rounded by itself, so one that shows land this far into the next may be wrong.
pub const border_slack = 3

// Land that's this wide may round to nothing, or turn inside out.
pub const sliver_width = 1

// What one tile shows is looked for within `border_slack` in its units, and then this much further
// in those of the next tile, which may have another extent.
pub const next_tile_slack = 1

// So two tiles may draw the same place this far apart.
pub const max_disagreement = border_slack + next_tile_slack

// A point's bounds are widened by this, so that they overlap where it's looked for from that far
// away, and don't just touch it.
pub const path_padding = next_tile_slack + 1

// What goes this deep into the next tile has to be there, as it's more than a sliver past the
// slack.
pub const clear_depth = border_slack + sliver_width + 1

// The least margin that's sure to show a dropped piece. A polygon doesn't cover its east and south
// sides, so it has to be drawn one unit past `clear_depth`.
pub const least_margin = clear_depth + 1

expect (sliver_width, max_disagreement, clear_depth, least_margin) == (1, 4, 5, 6)

// Rounding may leave the middle of a thin hole this far outside the ring that it belongs to.
pub const hole_slack = 2

// A tangle is rounding if it's no more than this many square units, or this much of the land.
pub const max_speck = 2.0
pub const max_tangle_percent = 1.0

expect (hole_slack, max_speck, max_tangle_percent) == (2, 2.0, 1.0)
