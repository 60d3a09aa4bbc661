# Notes

## Open questions
There are none.

## Rules that must always hold
1. Joining neither adds land nor loses any: a parcel's joined area equals the sum of its pieces, exactly, in the server's integer coordinates.
2. Land under two restrictions is subtracted once.
3. A parcel gets no final area if its pieces are from different editions, or if a tile that it needs is missing or from another edition. A parcel with an id needs every tile within `--part-gap` of one of its pieces.
4. Land is never called open because its restrictions couldn't be fetched. A parcel gets no final area unless every restriction tile under it, or within the largest setback of it, came. No tile has come from a server that answered nothing but 404.
5. A parcel's open and restricted areas add up to its area, and neither is negative. `restricted_m2` is at least each name's area, and at most their sum.
6. A parcel on the site is followed across every cut, however thin it is and however far from the site, unless `--max-tiles` is reached first.
7. No server is asked for more tiles than `--max-tiles` allows, and an outline that the limit cuts short never gets an area.
8. Every parcel that's drawn with land on the site, in a tile that came, has a row. A `final` row takes in all of its outline and every setback that the tiles draw, and no setback stops at a tile's border. The exception is a ditch with no width that's exactly on a border, which may lose its setback as README.md says under Limits.

## Other rules

### Fetching
- Six tiles are fetched at once. Each gets up to four tries of 30 seconds, and redirects are only followed on the same host.
- A 200 with no bytes is an empty tile. A tile is missing if its body can't be read, is over 16 MB, or has neither a length nor chunks.
- Tiles are asked for in rounds. The first has the tiles that don't count against `--max-tiles`, and each of the others has what the last round's pieces reach or are near. At the second server, the tiles within the largest setback are a round of their own, right after the first. If the limit ends a round early, the tiles that are fewest steps from the first round's rectangle go first. A diagonal is one step. No tile is fetched just to check that another is empty.
- `--part-gap` is measured at the site's center, as the grid is. A tile that only borders on a piece's widened box isn't within it. A hair with no area has the box of what's drawn in its tile.
- At the second server, the tiles under a parcel are those under its pieces' bounding boxes, even if it's unfinished. The largest setback widens the same boxes, whether or not the parcel has an id. With `--rules`, picked polygons on the site are followed and written even if they're near no parcel.
- An outline that reaches the edge of the map, as at 180 degrees, has a missing tile.
- A `--sparse` server's 404 is held to all that a 204 is, even after a retry or a redirect, and to one thing more. It isn't believed where a polygon's side, a hair's end or a picked line's end is on its border, or past it by however little. A polygon's corner or a line's bend that just touches the border doesn't count, nor does a point. If the 404's body is damaged, cut short or over 16 MB, the tile is asked for once more, just for its headers, and is missing unless that's a 404 too. It's also missing if its headers can't be read.
- If `--sparse` is given twice, the last one counts, so naming both servers takes `both`.

### Editions
- Tiles are compared by their headers, and attributes only among one parcel's or restriction's own pieces, since one tile may hold features of many ages. Editions are never compared between the two servers.
- A piece or a tile that names no edition differs from one that does, except for a completely empty tile. If a server names none at all, its pieces count as one edition.
- The warning that editions weren't checked is given even in a run that finds no parcel. Only polygons in the chosen layers count for it, or with `--rules` the picked features of every kind, and a blank edition is none.
- An edition header that isn't UTF-8 is read as Latin-1. If it has several lines, their distinct values together are the edition.

### Pieces and outlines
- A piece is what's inside its own tile. Where an edge crosses the border, it's rounded to a whole unit. If two tiles round it differently, the outline keeps the small step between them. A hair that rounds to nothing is listed as a piece with no area, and so is a polygon with a setback of which only the margin shows a sliver.
- Pieces belong together if they have the same layer and id, and are all polygons, all lines or all points. The feature id 0 and a blank attribute mean no id. A restriction with no id is still subtracted.
- A tile has to have each polygon, and each picked line or point, that a fetched neighbor's margin shows in it, to within 4 units. One with no id needs a piece of its own with no id, of the same kind, layer and edition, and picked by the same rules. A sliver that's a unit wide, or a tip, line or point that's under 5 units deep, may be absent if it's all that the margin shows of its feature there.
- A tile that lacks something makes its outline `open_cut`. At the second server, it gives no area to any parcel over it, or within the largest setback of it. A gap elsewhere in a zone just marks that zone's outline as unfinished.
- A tile on the site that's missing, or lacks something, is reported and the exit code is 1. It only costs the parcels that need it their areas.
- A feature that crosses or overlaps itself over up to 1% of its outline's whole area, or 2 square units, is taken as rounding, and keeps its area. If that area is 0, it has no land, and so no row.
- A hole belongs to the smallest ring around a point well inside it, or else to one within about 2 units of that point. Any of it that's outside that ring counts as a tangle. A bit that's under a unit wide, and that rounding turned inside out, is written as a hole of the largest polygon, though it lies outside it. That's unless it's its feature's first ring, which decides which way land runs.
- A hole that runs the wrong way in a restriction counts as restricted, and the parcels over it keep their areas. But a polygon whose rings add up to more than its whole tile is broken, and makes that tile a missing one.

### Measuring
- Cells have the chosen width at the site's center.
- Square meters are on the WGS 84 ellipsoid, at the scale of the outline's center. A lopsided outline that's 45 km from north to south may be off by half a percent.
- A setback is measured from what's drawn in the margins too, but not from the hairs that a server's clipping leaves along a margin's end. A line or a point that's picked with no setback is still checked.
- Without `--rules`, lines get a warning, as do a named layer that no tile has, and restriction tiles that have no polygon at all.

### The rules file
- A row whose cells are all blank is a blank line, since that's how a spreadsheet saves one. Cells aren't trimmed. A setback is read as `--grid` is, so it may have zeros past its second decimal. A rule whose cell has a line break in it is known by its first line.
- A value that's sent as a float matches a number that rounds to it, so a 32-bit 0.1 matches `0.1`. One that's sent as true or false matches that word in any case, since a spreadsheet saves `TRUE`.
- A feature with an unknown kind of geometry, or with nothing drawn, is never picked. One that's only in a tile's margin is. A broken shape makes its tile a missing one, but with `--rules` only if it's picked.

### Saving
- A run that finds no parcel leaves earlier results alone. After a crash or a failed save, areas.csv may be gone, but in the `--out` folder itself it's never beside another run's outlines.
