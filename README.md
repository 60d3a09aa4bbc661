# Parcels stitched from tiles
A planner who is considering a housing subdivision needs to know how much of each parcel can be built
on. But a county's map server sends its parcels cut into squares, and flood zones and utility strips
come from a second server, cut in the same way.

This command fetches the squares under a site and follows each cut edge into the next square, until
every outline is whole again. It then measures how much of each parcel is restricted, and how much is
open. It saves the outlines, and a table of the areas. If it can see that something is missing, it gives
that parcel no area and says why.

## Words used here
- A **tile** is one of those squares. The servers have to send Mapbox Vector Tiles, in Web Mercator. The
  **zoom** sets their size, and at zoom 16 a tile in Iowa is about 460 meters across.
- A tile has **layers**, such as `parcels`, which hold **features**. A feature is a polygon, a line or a
  point, and may have an id and some attributes.
- A **unit** is one step of a tile's coordinates, which are whole numbers. A tile's **extent** is how
  many units it is across. That's usually 4096, which makes a unit of that tile about 11 centimeters.
- A **piece** is the part of a parcel or a restriction that lies in one tile. Pieces are matched by their
  feature's id.
- A tile's **margin** is the strip that it also draws past its own border. It shows what the next tile
  should have.
- An **edition** is one version of a server's data, such as `2026-12`. Pieces from two editions may not
  fit together, so they never make a final area.
- A **restriction** is a feature on the second server that takes land out of use. Its **setback** is how
  far around it the land is restricted too.

## Try it
You need Stet and Python 3. From this folder, build the program, start a made-up county that stops by
itself after ten minutes, and measure a site in it:

    stet build
    python3 test/sample_county.py 8000 &
    sleep 1
    tmp/main --site -93.621,41.595,-93.616,41.6 --out tmp/plan \
      --parcels 'http://127.0.0.1:8000/parcels/{z}/{x}/{y}.pbf' --zoom 16 \
      --restrictions 'http://127.0.0.1:8000/restrictions/{z}/{x}/{y}.pbf' --restriction-zoom 15

The program prints this:

    Parcels with a final area: 4 of 4
    Whole restrictions: 2 of 2

It saves the outlines in tmp/plan/outlines.geojson, and this table in tmp/plan/areas.csv:

    parcel,status,edition,area_m2,restricted_m2,open_m2,restricted_by,note
    101,final,2026-12,60004.56,5999.86,54004.70,utility,
    102,final,2026-12,240002.80,78029.87,161972.93,flood and utility,
    103,final,2026-12,500085.74,140135.19,359950.55,flood,
    104,final,2026-12,60001.96,0.00,60001.96,,

## The results
**areas.csv** has a row for each parcel that the tiles show with land on the site. Its areas are in
square meters, and take in the land that's off the site too. Only a `final` row has areas, and you should
read the [Limits](#limits) before you rely on one. Any other row has one of these statuses, and a note
that says what went wrong.

| Status | Meaning |
|-|-|
| `missing_tile` | A tile that the parcel needs couldn't be fetched or read, or is past `--max-tiles`. |
| `mixed_editions` | Those tiles, or its pieces, are from different editions. |
| `open_cut` | One tile shows it going on into the next, which has nothing to meet it. |
| `no_id` | It reaches a tile's border, and has no id to follow it by. Try `--parcel-id`. |
| `bad_geometry` | It crosses or overlaps itself, has a stray hole, or its tiles' extents differ. |
| `restrictions_unknown` | One of the first three applies to the restriction tiles under it, or within the largest setback. |
| `grid_too_coarse` | No cell of the grid has its center in the parcel. Use a finer `--grid`. |

**outlines.geojson** has each joined parcel and restriction. One that's `whole` has its area in square
meters, and its exact area in square units beside those of its pieces. An unfinished one has one of the
first five statuses above, and no area. It's drawn as far as it's known, unless it has a stray hole, it
crosses itself so evenly that its area cancels, or its tiles' extents differ.

Warnings go to standard error, and change neither the rows nor the exit code.

| Exit code | Meaning |
|-|-|
| 0 | Everything is whole and measured. |
| 1 | The results were saved, with something missing. |
| 2 | An option or the rules file is wrong, and nothing was fetched. |
| 3 | No parcel was found, or the results couldn't be saved. |

## Running it on your own county
Give `--site` as west, south, east and north in degrees. Give each server's address with `{z}`, `{x}` and
`{y}` where the zoom, the column and the row go, and use the server's highest zoom. `tmp/main --help`
lists every option.

Parcels come from the layer `parcels`. Every polygon on the second server is a restriction, unless you
choose some with `--restriction-layer` or with [rules](#rules-and-setbacks). Without rules, lines and
points aren't subtracted.

Editions come from the header `X-Edition` and the attribute `edition`. If a server sends features that
are used, but names no edition in either way, a warning says that its editions weren't checked.

The restricted area is approximate. The program lays a grid of square cells over the parcel, each
`--grid` meters wide (1 by default), and counts a cell as part of a shape if its center is in it.

### Parcels in several parts
A road may split a farm into parts that don't touch. So the program takes the bounding box of each piece
of a parcel with an id, and widens it on every side by `--part-gap` meters (0 to 1000, and 100 by
default). The parcel needs every tile that overlaps such a box. A part that's found there is joined,
followed and looked around in the same way.

### Limiting the tiles that are fetched
A river or a sea can lead a long way off. `--max-tiles` (0 to 1,000,000, and 10,000 by default) is the
most tiles that are asked of each server, and the nearest go first. Retries don't count, nor do the tiles
under the site or, at the second server, under the parcels. A tile that's needed but left unasked is a
missing tile, and a warning says which server reached the limit.

### Rules and setbacks
`--rules FILE` says which features restrict land and how far, in place of `--restriction-layer`. The file
is CSV in UTF-8, like test/sample_rules.csv:

    name,layer,attribute,value,setback_m
    flood,flood,FLD_ZONE,AE,
    pipe,pipelines,,,15
    well,wells,,,30

The made-up county has a flood map, a pipeline and a well to try it on. While it's still running, enter:

    tmp/main --site -93.621,41.595,-93.616,41.6 --out tmp/plan --rules test/sample_rules.csv \
      --parcels 'http://127.0.0.1:8000/parcels/{z}/{x}/{y}.pbf' --zoom 16 \
      --restrictions 'http://127.0.0.1:8000/hazards/{z}/{x}/{y}.pbf'

areas.csv then has a column for each name:

    parcel,status,edition,area_m2,restricted_m2,open_m2,restricted_by,note,flood_m2,pipe_m2,well_m2
    101,final,2026-12,60004.56,10397.76,49606.80,pipe and well,,0.00,8985.79,1411.97
    102,final,2026-12,240002.80,86971.19,153031.61,flood and pipe,,60010.21,35947.32,0.00
    103,final,2026-12,500085.74,141515.34,358570.40,flood and well,,140103.18,0.00,1412.17
    104,final,2026-12,60001.96,0.00,60001.96,,,0.00,0.00,0.00

- A name is a lowercase letter, then lowercase letters, digits or `_`, and isn't `area`, `restricted` or
  `open`. Rules may share one. Its column has what `restricted_m2` would be if only its rules subtracted
  anything, so land under two names is in both columns. `restricted_by` lists names.
- A rule picks the features of its layer. If it has an attribute and a value, it picks just those that
  have that value. Text must match exactly, and a value that's sent as a number matches an equal number.
  A feature that no rule picks isn't subtracted, followed or written, and its shape isn't checked.
- A rule restricts each cell whose center is in a picked polygon, or within the setback of a picked
  polygon, line or point. The setback is 0 to 500 meters, with at most two decimals, and blank is 0. Its
  ends and corners are round. It's measured from all that's drawn, even where a polygon has no width.
- A warning gives the line of each rule that picks nothing in the fetched tiles, or that picks lines or
  points but has no setback.

A setback can reach a parcel from another tile. So the bounding box of each of its pieces is widened by
the file's largest setback, and the parcel needs every restriction tile that overlaps it. Those tiles
count against `--max-tiles`, and go before the ones that only follow a zone. Picked polygons in those
boxes are followed and written, without their setbacks. Lines and points aren't, and need no id.

### Servers that keep no empty tiles
A server should answer 204 for a tile with nothing in it, and any status but that or 200 makes the tile
missing. But if its tiles are plain files, it may answer 404 where there's nothing to draw. Parcels then
come out `missing_tile` or `restrictions_unknown`, however often you run the program. If you know that a
server is *sparse* in this way, add `--sparse parcels`, `--sparse restrictions` or `--sparse both`.

That server's 404 is then an empty tile, just as a 204 is, and nothing else changes. Its body is ignored,
it needn't name an edition, and it counts against `--max-tiles`. But a wrong address or a lost tile gets
a 404 too, so it's doubted in two cases where a 204 isn't:

- **The server sent no tile in that run,** as a readable 200 or a 204. Its 404s are then missing tiles,
  and a warning says to check the address and the zoom. If a site truly has no restrictions, widen it
  until it takes in a tile that the server has.
- **A polygon's side or a picked line's end lies right on the 404's border.** It's taken as going on into
  that tile, even if it's a true boundary. The parcel is then `open_cut`, or those over that tile are
  `restrictions_unknown`.

## Limits
### A row can be `final` with wrong areas
The program only knows what the tiles show. In these cases there may be no warning, and the exit code
may be 0.

- **A part that's further than `--part-gap` from the rest of its parcel may be left out.** It's joined
  only if it's in a tile that came, or shows in such a tile's margin. Choose a wider gap or a site that
  covers all the parts, and run again if one of the site's tiles is reported.
- **A misspelled `--parcel-id` leaves every parcel with no id.** Each part that lies inside one tile
  then passes for a whole parcel. The only sign is a name such as `unnamed-15724-24420-1`.
- **Unrelated parcels that share an id are joined,** as happens if a server numbers each tile's features
  from 1. Use `--parcel-id` for such a server.
- **A nearby tile's edition is only known by its header.** At a server that sends no header, a part that
  another edition dropped or renumbered isn't noticed.
- **A tile that wrongly comes empty is believed, unless a fetched neighbor's margin shows otherwise.**
  A restriction or a whole parcel that no other fetched tile shows is lost with it. That includes a file
  with no bytes, and a redirect to a blank login page.
- **A tile's file that's cut off exactly between two layers is believed,** if the server gives the
  shorter length. The later layers are lost.
- **With `--sparse`, a tile that the server has lost looks empty, and so does a redirect that ends in a
  404.** It's only noticed if the server sent no other tile, or if a fetched tile shows something in it
  or has a side or a line's end on its border.
- **A piece that a server with no margin drops is left out.** With a margin of less than 6 units, a cut
  that nothing meets may pass for a true boundary. With any margin, so may a sliver that's one unit wide.
  Then a parcel is too small, or a restriction is. It's noticed if the next tile is a 404.
- **A ditch that has no width, and lies exactly on a tile's border, may lose its setback,** since it can
  look just like what a server's clipping leaves there. With no margin, that happens if it runs to a
  tile's corner, or is joined to land in each tile that draws it. With a margin, it has to end right on a
  corner. And with no margin, the gap between two arms that end exactly on a border may pass for such a
  ditch, and get a setback.
- **A rule misses a value that's spelled another way,** such as `AE` with a space after it. It only gets
  a warning if it picks nothing at all. A line with no setback, or a misspelled `--restriction-layer`,
  also subtracts nothing and gets just a warning.
- **A restriction that's narrower than a cell may be missed.** Choose a `--grid` that's finer than the
  narrowest strip.
- **An outline that crosses or overlaps itself in up to 1% of its area is put down to rounding,** and its
  area may then be off by 2%. A hole of that size whose corners run the wrong way is added to its parcel.
- **A restriction with `bad_geometry` is subtracted as it's drawn,** and the exit code is 1.

### A parcel can be refused though it could be measured
- **Tiles that disagree by over 4 units are refused,** as happens when a server simplifies each tile by
  itself.
- **A wrong-way hole in a polygon that fills its tile makes the whole tile missing,** with the note
  "a polygon is broken". A parcel that lies only in that tile gets no row.
- **A parcel that's sent as two features in one tile can be `bad_geometry`,** even if they only
  overlap by rounding.
- **A sliver that rounding turned inside out gives `bad_geometry` if it comes first in its feature.**
- **A tile may leave out a sliver, or a tip that's under 5 units deep, but not if the same feature also
  crosses into that tile elsewhere.** That can give `open_cut` or `restrictions_unknown`.
- **A broken attribute makes its tile missing, even in a layer that isn't used.** One label in Latin-1
  is enough.

### Time, memory and files
- **A finely drawn zone that wraps around the site, without entering it, can take minutes.** One with
  100,000 corners took 157 seconds around 40,000 lots.
- **`--max-tiles` doesn't hold back a slip in `--site`.** With one minus sign left off, a server was
  asked for 68,174 tiles, with no warning. Nor does it count the restriction tiles under an unfinished
  parcel, however far that was followed.
- **At a high zoom, the gap or a setback covers many tiles,** and may need a higher `--max-tiles`.
- **Every tile is kept in memory,** so a sea that's followed for 1,000,000 tiles takes about 5 GB.
- **A save that fails, as on a full disk, can cost the earlier areas.csv.**
- **Each run makes areas.csv anew, so it loses its permissions, or its link if it's a symbolic one.**
  outlines.geojson keeps both. A private table may become readable, and the folder that both links led
  to is left with the new outlines beside the old table.

## What's proved
Stet's prover checks each of these statements for every input to the step that it's about. Reading the
tiles, working out where each piece lies, and handing one step's results to the next are
[only tested](#whats-only-tested).

- **Failures and 404s.** A tile is missing unless the server's last answer, after any retries and
  redirects, was 200 or 204, or 404 at a sparse server. Such a 404 is an empty tile, whatever its body
  says, but counts as missing if none of that server's answers was a tile. Which servers `--sparse`
  names, getting past a 404's body that can't be read, and that the option changes nothing else are only
  tested.
- **Following.** Every tile under the site is asked for. Until `--max-tiles` is used up, so is every tile
  on the map that a followed outline reaches, that's within the gap of a parcel with an id, or that's
  within the largest setback of a parcel. An outline has each of its pieces from the tiles that came,
  just once.
- **The limit.** No more than `--max-tiles` answers are kept from each server, besides the tiles that
  don't count. That no other tiles are asked for, and the order of asking, are only tested.
- **Joining.** A whole outline is made of closed rings, and its area is exactly the sum of its pieces'
  areas, in the server's integer coordinates. outlines.geojson gets every ring, with its corners in
  order. Putting a hole in the right polygon is only tested.
- **Measuring.** A parcel's open area is its area times the share of its cells that no restriction or
  setback covers, rounded down. So a cell is taken off once, however many restrictions it's under. The
  open and restricted areas add up to the whole, and neither is negative. Finding the cells that a piece
  or its setback covers is only tested.
- **Names.** A name's area is what would be restricted if only its rules subtracted anything. The
  restricted area is at least each name's, and at most their sum.
- **Missing tiles and editions.** An outline gets no area if a tile that its known pieces reach is
  missing or was left unasked, if those tiles differ in edition, or if the pieces do. For a parcel with
  an id, that takes in every tile within the gap.
- **Unknown restrictions.** A parcel's restriction tiles are those on the map that are under it, or
  within the largest setback of it. It gets no area if:
  - one of them is missing or was left unasked;
  - they differ in edition, or one restriction's pieces in them do; or
  - a fetched tile's margin shows a restriction in one of them, which has no piece of it at all. With no
    id, any piece like it counts. A side or a line's end that was found on the border of a 404 counts as
    shown there. Finding those, and whether a piece that is there meets the margin, are only tested.
- **No other refusals.** A parcel with a whole outline is measured unless the grid has no cell in it, or
  its restriction tiles are missing, differ in edition or were found to lack a piece. That sound tiles
  are accepted and give a whole outline is only tested. A tile that was sent can still count as missing,
  as when one polygon in it is broken.
- **The table.** A row is `final` and has areas, in the names' columns too, just when its parcel was
  measured. That each parcel on the site gets a row, and each name its own column, is only tested.

The proofs cover runs that finish. Overflow and indexes are checked at run time.

## What's only tested
These jobs are only tested, as are those that are named above:

- Reading the options, the rules and the tiles, with their editions and margins, and telling which tiles
  are completely empty and so needn't name an edition.
- Picking features, and choosing the outlines to follow.
- Trimming each piece to its tile, and working out its box and the tiles that it reaches.
- The checks behind `open_cut`, `no_id` and `bad_geometry`.
- Converting to and from meters, square meters and degrees.
- The text and figures of both files, the warnings and the exit code.
- Fetching and saving while servers or disks fail.

Following and measuring are compared with a separate model, on generated shapes that have slanted cuts
and holes, and that leave a tile and come back. Those shapes are also run with one tile lost, emptied
or from another edition, and with a 404 at servers of any margin. Other generated parcels have a strip
with no width, cross themselves, or have a hole along a side and face each way. Parcels in scattered
parts have a model too, and the limit is tried against servers whose shapes never end. The areas under
generated rules, polygons, lines, points and ditches with no width are compared with a model that knows
nothing of tiles.

The built program is run against the sample county, against a sea, and on 40,000 parcels, which take
a few seconds and about 130 MB. It's also timed with restrictions that have many corners, islands, parts
or features, and on 40,000 lots that 100 streams cross, which take under two seconds with a setback of
30 m or 500 m. With `--sparse`, it's run against 404s whose bodies are damaged, cut short or huge, and
has to give what it does for 204s. It hasn't been tried on a real county's server.

## Working on it
`stet prove --thorough` checks the proofs, and `stet test --thorough --scripts` runs every test. NOTES.md
has the rules that must always hold, and the finer ones that this page leaves out.

Start with src/survey.stet, which does the whole job for one site. For each server in turn, it goes
through these steps.

| Step | Modules in src/ |
|-|-|
| Fetch a tile, and read its pieces | tile_server, sheet, footprint, margins |
| Follow outlines, and decide which tiles came | atlas |
| Join the pieces, and look for flaws | stitch, outline, cross_check, fit |
| Count the open cells, once both servers are done | measure, patches, setback, grid |
| Word the results | area_table, geojson, warnings |

src/tolerances.stet has the numbers that say how much is put down to rounding, such as the 4, 5 and 6
units and the 1% above.

A module's own tests are beside it, and two files that end in `_model.tests` compare whole surveys with
slow models. The tests that run the real command are in src/end_to_end/, with a file for each topic and
their fake servers in rig.tests. The scripts in test/ run the built program, through test/rig.py.
