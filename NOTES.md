# Notes

## Open questions
- What should a hair that lies exactly on a tile's border count for, if the server draws no margin? Clipping leaves just such a hair wherever a polygon bends out of a tile and back, and a setback from those would restrict land that's far from any polygon. So for now a hair there has no setback if it's joined to land in each tile that draws it, or runs to a tile's corner. Rule 13 then fails for a real one. With a margin, that's only so for a ditch by itself that ends exactly on a tile's corner. Any other hair counts, so with no margin, two arms of a polygon that end exactly on a border may get a setback from the gap between them.

## Rules that must always hold
1. Joining neither adds land nor loses any: a parcel's joined area equals the sum of its pieces, exactly, in the server's integer coordinates.
2. Land under two restrictions is subtracted once.
3. A parcel with a missing tile, or with pieces from different editions, gets no final area.
4. Land is never called open because its restrictions couldn't be fetched.
5. A parcel's open and restricted areas add up to its area, and neither is negative.
6. A parcel on the site is followed across every cut, however thin it is and however far from the site, unless `--max-tiles` is reached first.
7. A parcel with an id gets no final area if a tile within `--part-gap` of one of its pieces is missing or from another edition.
8. No server is asked for more tiles than `--max-tiles` allows, and an outline that the limit cuts short never gets an area.
9. A setback doesn't stop at a tile's border. A parcel gets no final area unless every restriction tile within the largest setback of it came.
10. `restricted_m2` is at least each name's area, and at most their sum.
11. `--sparse` changes nothing about a server that it doesn't name, or about a run in which no tile answers 404.
12. Land is never called open on the word of a server that answered nothing but 404.
13. Every parcel that's drawn with land on the site has a row, and a `final` row takes in all of its outline and every setback that the tiles draw.

## Other rules
- The servers speak Mapbox Vector Tiles in Web Mercator, at addresses with `{z}`, `{x}` and `{y}` in them.
- Editions are read from both a response header and a feature's attribute. If a server gives neither, its pieces count as one edition. That gets a warning if it sent a polygon, even in a run that finds no parcel. For the warning, only polygons in the chosen layers count, or with `--rules` the picked features of every kind, and a blank edition is none.
- Tiles are compared by their headers, and attributes only among one parcel's or restriction's own pieces, since one tile may hold features of many ages. So another feature's attribute never makes a nearby tile "from another edition".
- Only the restriction tiles under a parcel, or within the largest setback of it, can cost it its area. A gap elsewhere in a zone just marks that zone's outline as unfinished.
- A restriction with bad geometry is subtracted as it's drawn, so a hole that runs the wrong way counts as restricted. The parcels over it keep their areas.
- If a server draws no margin, a cut that nothing meets is taken as a boundary, so long as the next tile came, isn't a 404 and names no other edition. A margin of 6 units or more shows the difference, and gives `open_cut`, or `restrictions_unknown` at the second server.
- An empty tile is believed, unless the margin of a neighbor that was fetched shows land in it. No tile is fetched just to check that another is empty.
- A piece is what's inside its own tile. Where an edge crosses the border, it's rounded to a whole unit. If two tiles round it differently, the outline keeps the small step between them. A hair that rounds to nothing is listed as a piece with no area, and so is a polygon with a setback of which only the margin shows a sliver.
- `--part-gap` is measured at the site's center, as the grid is. A tile that only borders on a piece's widened box isn't within it. A hair with no area has the box of what's drawn in its tile.
- A part that's further off is still joined if it's in a tile that was fetched for any reason, or shows in such a tile's margin. A missing tile on the site is reported and the exit code is 1, but it only costs the parcels that touch it their areas.
- Tiles are asked for in rounds. The first has the tiles that don't count against `--max-tiles`, and each of the others has what the last round's pieces reach or are near. At the second server, the tiles within the largest setback are a round of their own, right after the first. If the limit ends a round early, the tiles that are fewest steps from the first round's rectangle go first. A diagonal is one step.
- At the second server, the tiles under a parcel are those under its pieces' bounding boxes, even if it's unfinished. The boxes that the largest setback widens are those that `--part-gap` does, but a parcel needs no id for it.
- Pieces belong together if they have the same layer and id, and are all polygons, all lines or all points. The feature id 0 and a blank attribute mean no id. A restriction with no id is still subtracted.
- A tile has to have each polygon, and each picked line or point, that a fetched neighbor's margin shows in it, to within 4 units. One with no id needs a piece of its own with no id, of the same kind, layer and edition, and picked by the same rules. A sliver that's a unit wide, or a tip, line or point that's under 5 units deep, may be absent, though a 404 is held to more (see below). A restriction tile that lacks one gives no area to any parcel over it, or within the largest setback of it. A tile on the site that lacks one is reported like a missing tile, and the exit code is 1.
- A piece or a tile that names no edition differs from one that does, except for a completely empty tile. Editions are never compared between the two servers.
- An edition header that isn't UTF-8 is read as Latin-1. If it has several lines, their distinct values together are the edition.
- A 204, or a 200 with no bytes, is an empty tile, and so is a 404 at a server that `--sparse` names, if that server sent some tile in the run. Any other status is a missing one, and so is a tile's body that can't be read, is over 16 MB, or has neither a length nor chunks.
- A `--sparse` server's 404 is held to all that a 204 is, even after a retry or a redirect. If it names an edition, that's compared (rule 7), and it isn't believed where a neighbor's margin shows something in it (rule 4).
- Nor is it believed where a polygon's side or a picked line's end is on its border, or past it by however little. A hair's end counts as a side. A polygon's corner or a line's bend that just touches the border doesn't count, nor does a point.
- A `--sparse` server's 404 has its body ignored even if it's damaged, cut short or over 16 MB. The tile is then asked for once more, just for its headers, and is missing unless that's a 404 too. It's also missing if its headers can't be read.
- If `--sparse` is given twice, the last one counts, so naming both servers takes `both`.
- Six tiles are fetched at once. Each gets up to four tries of 30 seconds, and redirects are only followed on the same host.
- An outline that reaches the edge of the map, as at 180 degrees, has a missing tile.
- A cell belongs to a shape if its center does. Cells have the chosen width at the site's center. The open area is the parcel's area times the share of its cells that are open, rounded down, so a strip that's narrower than a cell may be missed.
- Square meters are on the WGS 84 ellipsoid, at the scale of the outline's center. A lopsided outline that's 45 km from north to south may be off by half a percent.
- Without `--rules`, points and lines aren't subtracted. Lines get a warning, as do a named layer that no tile has, and restriction tiles that have no polygon at all. Warnings change neither the rows nor the exit code.
- In a rules file, a row whose cells are all blank is a blank line, since that's how a spreadsheet saves one. Cells aren't trimmed. A setback is read as `--grid` is, so it may have zeros past its second decimal. A rule whose cell has a line break in it is known by its first line.
- A value that's sent as a float matches a number that rounds to it, so a 32-bit 0.1 matches `0.1`. One that's sent as true or false matches that word in any case, since a spreadsheet saves `TRUE`.
- A feature with an unknown kind of geometry, or with nothing drawn, is never picked. One that's only in a tile's margin is. A broken shape makes its tile a missing one, but with `--rules` only if it's picked.
- A setback is measured from all that's drawn of a polygon, line or point, however thin, margins included, but not from the hairs that a server's clipping leaves along a margin's end. A line or a point that's picked with no setback is still checked.
- With `--rules`, picked polygons on the site are followed and written too, even if they're near no parcel.
- An outline that crosses or overlaps itself over less than 1% of its whole area, or 2 square units, is taken as rounding, and keeps its area. If that area is 0, it has no land, and so no row. A bit that's under a unit wide, and that rounding turned inside out, is written as a hole of the largest polygon, though it lies outside it.
- A hole belongs to the smallest ring around a point well inside it, or else to one within about 2 units of that point. Any of it that's outside that ring counts as a tangle.
- A run that finds no parcel leaves earlier results alone. After a crash, areas.csv may be gone, but it's never beside another run's outlines.
