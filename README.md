# Parcels stitched from tiles
Reassembles land parcels and restricted areas that a map server cuts into tiles, and measures how
much of each parcel remains open for planning.

It fetches a site's vector tiles (MVT) and follows each cut edge into the next tile until the outline
closes. It does the same for flood zones and utility strips from a second server, and measures their
overlap with each parcel on a grid. A file of [rules](#rules) can say which features restrict land, and
how far.

## Running it
`stet build` writes the program to tmp/main. To try it, start the made-up county, which stops by
itself after ten minutes:

    python3 test/sample_county.py 8000 &
    sleep 1
    tmp/main --site -93.621,41.595,-93.616,41.6 --grid 1 --out tmp/plan \
      --parcels 'http://127.0.0.1:8000/parcels/{z}/{x}/{y}.pbf' --zoom 16 \
      --restrictions 'http://127.0.0.1:8000/restrictions/{z}/{x}/{y}.pbf' --restriction-zoom 15

`--site` is west, south, east and north in degrees, and `--grid` is a cell's side in meters. Parcels
come from the layer `parcels`, and without `--rules` every polygon on the second server is a restriction.
Editions come from the header `X-Edition` and the attribute `edition`. `--help` lists the options that
change these. If a server sends polygons, or features that a rule picks, but names no edition in either
way, a warning says that its editions weren't checked.

A parcel may be in several parts, as when a road splits a farm. So a parcel with an id *touches* each
tile that overlaps the bounding box of one of its pieces, widened on every side by `--part-gap` meters
(0 to 1000, and 100 by default). Those tiles are fetched too, and a part that's found there is joined,
followed and looked around in the same way.

`--max-tiles` (0 to 1,000,000, and 10,000 by default) is the most tiles that are asked of each server.
Retries don't count, nor do the tiles under the site or, at the second server, under the parcels. Those
that are fewer steps away go first. A tile that's needed but left unasked is a missing tile, and a line
on standard error says which server reached the limit. The results are saved, and the exit code is 1.

**areas.csv** has a row for each parcel with land in the site's tiles that came. Its areas take in the land
that's off the site too, as far as the tiles show it (see [Limits](#limits)).

    parcel,status,edition,area_m2,restricted_m2,open_m2,restricted_by,note
    101,final,2026-12,60004.56,5999.86,54004.70,utility,
    102,final,2026-12,240002.80,78029.87,161972.93,flood and utility,

Only a `final` row has areas. In any other, the note says what went wrong.

| Status | Meaning |
|-|-|
| `missing_tile` | A tile that the parcel lies in or touches couldn't be fetched or read, or is past `--max-tiles`. |
| `mixed_editions` | Those tiles, or its pieces, are from different editions. |
| `open_cut` | One tile shows it going on into the next, which has nothing to meet it. |
| `no_id` | It reaches a tile's border, and has no id to follow it by. Try `--parcel-id`. |
| `bad_geometry` | It crosses or overlaps itself, has a stray hole, or its tiles' extents differ. |
| `restrictions_unknown` | One of the first three applies to the restriction tiles under it, or within the largest setback. |
| `grid_too_coarse` | No cell has its center in the parcel. Use a finer `--grid`. |

**outlines.geojson** has each joined parcel and restriction. One that's `whole` has its area in square
meters, and its exact area in the server's coordinates beside those of its pieces. An unfinished one
has one of the first five statuses above and no area. It's drawn as far as it's known, unless it has a
stray hole, it crosses itself so evenly that its area cancels, or its tiles' extents differ.

It exits with 0 if everything is whole and measured, 1 if it saved results with something missing, 2
for a bad option or rules file, and 3 if it found no parcel or couldn't save.

## Servers that keep no empty tiles
If a server's tiles are plain files, there may be no file where there's nothing to draw. It then answers
404, and parcels come out `missing_tile` or `restrictions_unknown` however often you run it. For such a
server, add `--sparse parcels`, `--sparse restrictions` or `--sparse both`.

That server's 404 is then an empty tile, as a 204 is. It costs no parcel its area, isn't reported and
doesn't change the exit code, unless a neighbor's margin shows something in it or it names another
edition. Its body is ignored, it needn't name an edition, and it counts against `--max-tiles` like any
other tile. Any other failure, such as 403, 410, 503 or a refused connection, is still a missing tile.

A wrong address or a lost tile gets a 404 too, so there are two limits that a 204 doesn't have:

- **A server's 404s only count as empty if it sent some tile in that run,** as a readable 200 or a 204.
  Otherwise they're missing tiles, and a line on standard error names the server and says to check the
  address and the zoom. A site with truly no restrictions can be widened until it takes in a tile that
  the server has.
- **A polygon's side or a picked line's end that lies right on the border of a 404 is taken as going on
  into it,** just as if a margin showed that. The parcel is then `open_cut`, or those over that tile are
  `restrictions_unknown`. A true boundary on such a border is refused too.

Only use `--sparse` for a server that you know works this way (see [Limits](#limits)).

## Rules
`--rules FILE` says what restricts land and how far, in place of `--restriction-layer`. It's a CSV file
in UTF-8, such as test/sample_rules.csv:

    name,layer,attribute,value,setback_m
    flood,flood,FLD_ZONE,AE,
    pipe,pipelines,,,15
    well,wells,,,30

The made-up county has a flood map, a pipeline and a well to try it on. While that's running:

    tmp/main --site -93.621,41.595,-93.616,41.6 --out tmp/plan --rules test/sample_rules.csv \
      --parcels 'http://127.0.0.1:8000/parcels/{z}/{x}/{y}.pbf' --zoom 16 \
      --restrictions 'http://127.0.0.1:8000/hazards/{z}/{x}/{y}.pbf'

areas.csv then has a column for each name:

    parcel,status,edition,area_m2,restricted_m2,open_m2,restricted_by,note,flood_m2,pipe_m2,well_m2
    101,final,2026-12,60004.56,10397.76,49606.80,pipe and well,,0.00,8985.79,1411.97
    102,final,2026-12,240002.80,86971.19,153031.61,flood and pipe,,60010.21,35947.32,0.00

- A name is a lowercase letter, then lowercase letters, digits or `_`, and isn't `area`, `restricted` or
  `open`. Rules may share one. Its column has what `restricted_m2` would be if only its rules subtracted
  anything, so land under two names is in both columns. `restricted_by` lists names.
- A rule picks the features of its layer, or with an attribute and a value, just those that have it.
  Text must match exactly, and a value that's sent as a number matches an equal number. A feature that
  no rule picks isn't subtracted, followed or written, and its shape isn't checked.
- A rule restricts each cell whose center is in a picked polygon, or within the setback of a picked
  polygon, line or point. The setback is 0 to 500 meters, with at most two decimals, and blank is 0.
  Ends and corners are round. It's measured from all that's drawn, even where a polygon has no width.

The bounding box of each of a parcel's pieces is widened by the file's largest setback, and the
restriction tiles that overlap it are fetched and checked like those under the parcel. They count against
`--max-tiles`, and go before the tiles that only follow a zone. Picked polygons in those boxes are
followed and written, without their setbacks. Lines and points aren't, and need no id.

A warning gives the line of each rule that picks nothing in the fetched tiles, or that picks lines or
points but has no setback. It changes neither the rows nor the exit code. A file that's wrong is refused
with exit code 2, before anything is fetched.

## Limits
### A row can be `final` with wrong areas
The program only knows what the tiles show. In these cases it gives no warning unless one is mentioned,
and the exit code may be 0.

- **A part that's further than `--part-gap` from the rest of its parcel may be left out.** It's joined
  only if it's in a tile that came, or shows in such a tile's margin. Choose a wider gap or a site that
  covers all the parts, and run again if one of the site's tiles is reported.
- **A misspelled `--parcel-id` leaves every parcel with no id.** Each part that lies inside one tile
  then passes for a whole parcel. The only sign is a name such as `unnamed-15724-24420-1`.
- **Unrelated parcels that share an id are joined,** as happens if a server numbers each tile's features
  from 1. Use `--parcel-id` for such a server.
- **A nearby tile's edition is only known by its header.** At a server that sends no header, a part that
  another edition dropped or renumbered isn't noticed.
- **A tile that wrongly comes empty is believed, unless a fetched neighbor's margin shows otherwise.**
  A restriction or a whole parcel that no other fetched tile shows is lost with it. That includes a file
  with no bytes, and a redirect to a blank login page.
- **A tile's file that's cut off exactly between two layers is believed,** if the server gives the
  shorter length. The later layers are lost.
- **With `--sparse`, a tile that the server has lost looks empty, and so does a redirect that ends in a
  404.** It's only noticed if the server sent no other tile, or if a fetched tile shows something in it
  or has a side or a line's end on its border.
- **A piece that a server with no margin drops is left out.** With a margin of less than 6 units, a cut
  that nothing meets may pass for a true boundary. With any margin, so may a sliver that's one unit wide.
  Then a parcel is too small, or a restriction is. It's noticed if the next tile is a 404.
- **A ditch that has no width, and lies exactly on a tile's border, may lose its setback,** since it can
  look just like what a server's clipping leaves there. With no margin, that happens if it runs to a
  tile's corner, or is joined to land in each tile that draws it. With a margin, it has to end right on a
  corner. And with no margin, the gap between two arms that end exactly on a border may pass for such a
  ditch, and get a setback.
- **A rule misses a value that's spelled another way,** such as `AE` with a space after it. It only gets
  a warning if it picks nothing at all. A line with no setback, or a misspelled `--restriction-layer`,
  also subtracts nothing and gets just a warning.
- **A restriction that's narrower than a cell may be missed.** Choose a `--grid` that's finer than the
  narrowest strip.
- **A tangle in up to 1% of an outline is put down to rounding,** and its area may then be off by 2%.
  A hole of that size that runs the wrong way is added to its parcel.
- **A restriction with `bad_geometry` is subtracted as it's drawn,** and the exit code is 1.

### A parcel can be refused though it could be measured
- **Tiles that disagree by over 4 units are refused,** as happens when a server simplifies each tile by
  itself.
- **A wrong-way hole in a polygon that fills its tile makes the whole tile missing,** with the note
  "a polygon is broken". A parcel that lies only in that tile gets no row.
- **A parcel that's sent as two features in one tile is `bad_geometry` if they overlap at all,** even
  by no more than rounding.
- **A sliver that rounding turned inside out gives `bad_geometry` if it's its feature's first ring.**
- **A tile may leave out a sliver, or a tip that's under 5 units deep, but not if the same feature also
  crosses into that tile elsewhere.** That can give `open_cut` or `restrictions_unknown`.
- **A broken attribute makes its tile missing, even in a layer that isn't used.** One label in Latin-1
  is enough.

### Time, memory and files
- **A finely drawn zone that wraps around the site, without entering it, can take minutes.** One with
  100,000 corners took 157 seconds around 40,000 lots.
- **`--max-tiles` doesn't hold back a slip in `--site`.** With one minus sign left off, a server was
  asked for 68,174 tiles, with no warning. Nor does it count the restriction tiles under an unfinished
  parcel, however far that was followed.
- **At a high zoom, the gap or a setback covers many tiles,** and may need a higher `--max-tiles`.
- **Every tile is kept in memory,** so a sea that's followed for 1,000,000 tiles takes about 5 GB.
- **A save that fails, as on a full disk, can cost the earlier areas.csv.**
- **Each run makes areas.csv anew, so it loses its permissions, or its link if it's a symbolic one.**
  outlines.geojson keeps both. A private table may become readable, and the folder that both links led
  to is left with the new outlines beside the old table.

## What's proved
Each step below is proved on what it's given. Reading the tiles, working out where each piece lies, and
handing one step's results to the next are [only tested](#whats-only-tested).

- **Failures and 404s.** A tile is missing unless the server's last answer, after any retries and
  redirects, was 200 or 204, or 404 at a sparse server. Such a 404 is an empty tile, whatever its body
  says, but counts as missing if none of that server's answers was a tile. Which servers `--sparse`
  names, getting past a 404's body that can't be read, and that the option changes nothing else are only
  tested.
- **Following.** Every tile under the site is asked for. Until `--max-tiles` is used up, so is every tile
  on the map that a followed outline reaches, that's within the gap of a parcel with an id, or that's
  within the largest setback of a parcel. An outline has each of its pieces from the tiles that came,
  just once.
- **The limit.** No more than `--max-tiles` answers are kept from each server, besides the tiles that
  don't count. That no other tiles are asked for, and the order of asking, are only tested.
- **Joining.** A whole outline is made of closed rings, and its area is exactly the sum of its pieces'
  areas, in the server's integer coordinates. outlines.geojson gets every ring, with its corners in
  order. Putting a hole in the right polygon is only tested.
- **Measuring.** A parcel's open area is its area times the share of its cells that no restriction or
  setback covers, rounded down. So a cell is taken off once, however many restrictions it's under. The
  open and restricted areas add up to the whole, and neither is negative. Finding the cells that a piece
  or its setback covers is only tested.
- **Names.** A name's area is what would be restricted if only its rules subtracted anything. The
  restricted area is at least each name's, and at most their sum.
- **Missing tiles and editions.** An outline gets no area if a tile that its known pieces reach is
  missing or was left unasked, if those tiles differ in edition, or if the pieces do. For a parcel with
  an id, that takes in every tile within the gap.
- **Unknown restrictions.** A parcel's restriction tiles are those on the map that are under it, or
  within the largest setback of it. It gets no area if:
  - one of them is missing or was left unasked;
  - they differ in edition, or one restriction's pieces in them do; or
  - a fetched tile's margin shows a restriction in one of them, which has no piece of it at all. With no
    id, any piece like it counts. A side or a line's end that was found on the border of a 404 counts as
    shown there. Finding those, and whether a piece that is there meets the margin, are only tested.
- **No other refusals.** A parcel with a whole outline is measured unless the grid has no cell in it, or
  its restriction tiles are missing, differ in edition or were found to lack a piece. That sound tiles
  are accepted and give a whole outline is only tested. A tile that came can still count as missing, as
  when one polygon in it is broken.
- **The table.** A row is `final` and has areas, in the names' columns too, just when its parcel was
  measured. That each parcel on the site gets a row, and each name its own column, is only tested.

The proofs cover runs that finish. Overflow and indexes are checked at run time.

## What's only tested
Besides what's named above:

- Reading the options, the rules and the tiles, with their editions and margins, and telling which tiles
  are completely empty and so needn't name an edition.
- Picking features, and choosing the outlines to follow.
- Trimming each piece to its tile, and working out its box and the tiles that it reaches.
- The checks behind `open_cut`, `no_id` and `bad_geometry`.
- Converting to and from meters, square meters and degrees.
- The text and figures of both files, the warnings and the exit code.
- Fetching and saving while servers or disks fail.

Following and measuring are compared with a separate model, on generated shapes that have slanted cuts
and holes, and that leave a tile and come back. Those shapes are also run with one tile lost, emptied
or from another edition, and with a 404 at servers of any margin. Other generated parcels have a strip
with no width, cross themselves, or have a hole along a side and face each way. Parcels in scattered
parts have a model too, and the limit is tried against servers whose shapes never end. The areas under
generated rules, polygons, lines, points and ditches with no width are compared with a model that knows
nothing of tiles.

The built program is run against the sample county, against a sea, and on 40,000 parcels, which take
about three seconds and 125 MB. It's also timed with restrictions that have many corners, islands, parts
or features, and on 40,000 lots that 100 streams cross, which take under two seconds with a setback of
30 m or 500 m. With `--sparse`, it's run against 404s whose bodies are damaged, cut short or huge, and
has to give what it does for 204s. It hasn't been tried on a real county's server.
