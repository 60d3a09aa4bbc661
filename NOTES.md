# Notes

## Open questions
SPEC.md is a brief, so these were decided without the owner.

- **Can a feature's attribute make a nearby tile "from another edition"?** It doesn't. As for any tile that a parcel touches, tiles are compared by their headers, and attributes only among the parcel's own pieces, since one tile may hold features of many ages. So at a server that sends no header, a part that another edition dropped or renumbered isn't noticed.

## Rules that must always hold
1. Joining neither adds land nor loses any: a parcel's joined area equals the sum of its pieces, exactly, in the server's integer coordinates.
2. Land under two restrictions is subtracted once.
3. A parcel with a missing tile, or with pieces from different editions, gets no final area.
4. Land is never called open because its restrictions couldn't be fetched.
5. A parcel's open and restricted areas add up to its area, and neither is negative.
6. A parcel on the site is followed across every cut, however far from the site that is, unless `--max-tiles` is reached first.
7. A parcel with an id gets no final area if a tile within `--part-gap` of one of its pieces is missing or from another edition.
8. No server is asked for more tiles than `--max-tiles` allows, and an outline that the limit cuts short never gets an area.

## Other rules
- The servers speak Mapbox Vector Tiles in Web Mercator, at addresses with `{z}`, `{x}` and `{y}` in them.
- Editions are read from both a response header and a feature's attribute. If a server gives neither, its pieces count as one edition. That gets a warning if it sent a polygon, even in a run that finds no parcel. For the warning, only polygons in the chosen layers count, and a blank edition is none.
- Only the restriction tiles under a parcel can cost it its area. A gap elsewhere in a zone just marks that zone's outline as unfinished.
- A restriction with bad geometry is subtracted as it's drawn, so a hole that runs the wrong way counts as restricted. The parcels over it keep their areas.
- If a server draws no margin, a cut that nothing meets is taken as a boundary, so long as the next tile came and names no other edition. A margin of 6 units or more shows the difference, and gives `open_cut`, or `restrictions_unknown` at the second server.
- An empty tile is believed, unless the margin of a neighbor that was fetched shows land in it. No tile is fetched just to check that another is empty.
- A piece is what's inside its own tile. Where an edge crosses the border, it's rounded to a whole unit. If two tiles round it differently, the outline keeps the small step between them. A hair that rounds to nothing is listed as a piece with no area.
- `--part-gap` is measured at the site's center, as the grid is. A tile that only borders on a piece's widened box isn't within it. A hair with no area has the box of what's drawn in its tile.
- A part that's further off is still joined if it's in a tile that was fetched for any reason, or shows in such a tile's margin. A missing tile on the site is reported and the exit code is 1, but it only costs the parcels that touch it their areas.
- Tiles are asked for in rounds. The first has the tiles that don't count against `--max-tiles`, and each of the others has what the last round's pieces reach or are near. If the limit ends a round early, the tiles that are fewest steps from the first round's rectangle go first. A diagonal is one step.
- At the second server, the tiles under a parcel are those under its pieces' bounding boxes, even if it's unfinished.
- Pieces belong together if they have the same layer and id. The feature id 0 and a blank attribute mean no id. A restriction with no id is still subtracted.
- A tile has to have each polygon that a fetched neighbor's margin shows in it, to within 4 units. One with no id needs a piece of its own with no id, in the same layer and edition. A sliver that's a unit wide, or a tip that's under 5 units deep, may be absent. A restriction tile that lacks one gives no area to any parcel over it. A tile on the site that lacks one is reported like a missing tile, and the exit code is 1.
- A piece or a tile that names no edition differs from one that does, except for a completely empty tile. Editions are never compared between the two servers.
- An edition header that isn't UTF-8 is read as Latin-1. If it has several lines, their distinct values together are the edition.
- A 204, or a 200 with no bytes, is an empty tile. Any other status is a missing one, even 404, and so is a body that can't be read, is over 16 MB, or has neither a length nor chunks.
- Six tiles are fetched at once. Each gets up to four tries of 30 seconds, and redirects are only followed on the same host.
- An outline that reaches the edge of the map, as at 180 degrees, has a missing tile.
- A cell belongs to a shape if its center does. Cells have the chosen width at the site's center. The open area is the parcel's area times the share of its cells that are open, rounded down, so a strip that's narrower than a cell may be missed.
- Square meters are on the WGS 84 ellipsoid, at the scale of the outline's center. A lopsided outline that's 45 km from north to south may be off by half a percent.
- Points and lines aren't subtracted. Lines get a warning, as do a named layer that no tile has, and restriction tiles that have no polygon at all. Warnings change neither the rows nor the exit code.
- An outline that crosses or overlaps itself over less than 1% of its whole area, or 2 square units, is taken as rounding, and keeps its area. A bit that's under a unit wide, and that rounding turned inside out, is written as a hole of the largest polygon, though it lies outside it.
- A run that finds no parcel leaves earlier results alone. After a crash, areas.csv may be gone, but it's never beside another run's outlines.
