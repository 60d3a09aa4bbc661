# Reviews

## 2027-01-07, of 10dec35
I ran the built program against made-up servers on the loopback address. These gave the right answers:

- 400 random parcels with holes, under a polygon, a line and a point with setbacks, at mixed zooms,
  extents and margins. Each matched a separate model, to 0.4% in its area and to five points in its
  restricted share, which was sampled. Each gave the same results with `--sparse both` and 404s as with 204s.
- 404s whose bodies stall, are reset or are oddly encoded; 403, 410, 429 and 503; redirect loops and
  redirects to another host; tiles that are cut short; and a key in the address, which wasn't shown.
- Repeated features, ids that look like formulas or CSV, `--grid 0.01`, `--max-tiles 0`, `--out` through
  a link, and areas.csv given as the rules.

Below, unless a case says otherwise, the zoom is 16, the extent 4096 and the margin 64. Coordinates count
from the northwest corner of tile 16/15724/24420, and the site is 100 to 3900 both ways. Tiles are of
edition e1, and empty ones answer 204. Lot 1 is the square from 500 to 900.

### Bugs, worst first
1. **A parcel that crosses itself evenly is left out, with no warning.**
   - Input: lot 1, and lot 2 with the ring (1000,1000), (1400,1000), (1000,1400), (1400,1400). That's a
     square with two corners swapped.
   - Right: a `bad_geometry` row for lot 2, and exit code 1. README.md promises a row for each parcel with
     land on the site. That's what happens if the second corner is (1401,1000).
   - Seen: lot 2 has no row, the summary says "1 of 1", and the exit code is 0. If it's the only parcel,
     the run says that none was found.
   - The same shape as a flood zone over lot 1 takes off 996.06 m², yet isn't in outlines.geojson. The run
     says "no restriction was found in any tile" and exits with 0, where README.md says 1.
2. **A wrong-way hole in a polygon that fills a tile makes the whole tile missing.**
   - Input: lot 1, and a flood zone from -200 to 4300 both ways. Its hole, from 600 to 1300, runs the same
     way as its outside.
   - Right: lot 1 is `final` with 1991.13 restricted, and the zone is `bad_geometry`. NOTES.md says that
     such a hole counts as restricted, and "the parcels over it keep their areas". That's what happens if
     the zone is from 200 to 3800.
   - Seen: lot 1 is `restrictions_unknown`, since "tile 16/15724/24420 is missing: a polygon is broken",
     and the zone isn't written. It's the same with `--rules`.
   - At the parcel server, a farm of that size with a wrong-way hole from 600 to 700 loses the sound lot in
     the hole too, and the run exits with 3. src/sheet.tests expects this refusal, so it and NOTES.md disagree.
3. **A parcel that's sent as two features loses its area to rounding.**
   - Input: two features with id 1, side by side. One is (1000,1000), (1500,1000), (1700,2000), (1000,2000).
     The other is (1500,1000), (2500,1000), (2500,2000), (1700,2000), (1566,1332). That last corner is on
     their shared side, rounded from x 1566.4, so they overlap by 0.013%.
   - Right: `final`, with 18669.78, as when the same two rings are one feature. NOTES.md takes an overlap
     of under 1% as rounding.
   - Seen: `bad_geometry`, "two pieces with this id cover the same land", and exit code 1.
4. **A finely drawn zone that wraps around the site, without entering it, takes minutes.**
   - Input: 200 by 200 lots, each 180 units wide, from (0,0). The site is 10 to 35,990 both ways. One
     L-shaped flood zone, 1500 units wide, lies 900 units past the town's east and south sides. Its inner
     side is a zigzag of 100,000 corners, 20 units deep, as fine as test/dense.py's coast. It's served in one
     200 KB tile, at `--restriction-zoom 11` and extent 65536. The rule is `flood,flood,,,15`.
   - Right: a few seconds. It takes 4.8 s if the zone is moved to reach 300 units into the town.
   - Seen: 157 s. With no rules, 40,000 corners and zoom 10, it's 50 s against 2.6 s.
5. **A hair-thin spike makes a parcel depend on restriction tiles that are far from it.**
   - Input: one parcel, (3000,1000), (4000,1000), (4000,1100), (4120,1100), (4000,1101), (4000,1300),
     (3000,1300), and `--restriction-zoom 18`. Tile 18/62903/97683, about 400 m away, answers 403.
   - Right: `final`. NOTES.md says that only the tiles under a parcel can cost it its area, and that a hair
     has the box of what's drawn. It's `final` with no spike, or with one that's 20 units wide.
   - Seen: `restrictions_unknown`, naming that tile, and exit code 1. There were 34 requests, and 19 with the
     wider spike.
6. **A sliver that rounding turned inside out spoils a parcel if it's the first ring.**
   - Input: one feature with the ring (3000,1000), (3100,1001), (3200,1001), and then lot 1's square. A strict
     server wouldn't send this, but one that just rounds its corners may.
   - Right: `final`, with 1990.51, as when the sliver is the second ring. NOTES.md allows for such a bit.
   - Seen: `bad_geometry`, "it has a hole with no land around it", and exit code 1.

### For the owner to decide
README.md or NOTES.md names each of these gaps. Each gave a `final` row with wrong areas, and exit code 0.
The farm is x 1000–6000, y 1000–3000, and has 124,451 m².

- **With `--sparse restrictions`, a redirect that ends in a 404 is an empty tile.** One tile was redirected to
  a login page that answered 404. The farm's restricted area fell from 49,513 to 24,756 m², with no warning.
  Only NOTES.md mentions redirects here. Should such a 404 be a missing tile?
- **A lost or emptied restriction tile opens the land in it.** Lot 1, deep in a flood zone, was all open when
  its tile answered 404 under `--sparse`. So was the farm when every tile did, or when its zone's file had no
  bytes. The only sign was the warning that no restriction was found, which any other zone would silence.
- **With no margin and `--sparse parcels`, a lost tile cuts a parcel short.** The farm came to 77,060 m², with
  no warning.
- **A part that's past `--part-gap` is left out,** which halved a parcel, with no warning. So is one that
  another edition renumbered, at a server that sends no edition header.
- **A rule misses a value that's spelled another way.** A zone marked `AE ` left a flooded lot all open. There
  was no warning, since another zone was marked `AE`.
- **A strip that's narrower than a cell may be missed.** One of 0.45 m took 44 m² off lot 1, or nothing,
  depending on where it lay.
- **A wrong-way hole in under 1% of a parcel is added to it.** The parcel came to 112,981 m², and has 111,030.

## 2027-01-07, a second review, of 2d8ae86
The code is the same as above, so I looked elsewhere, again with the built program. These gave the right answers:

- 600 random parcels whose parts and holes touch at corners, turned at various angles, and laid over a tile's
  corner with margins of 0 to 4096. All were `final`, and outlines.geojson had land and holes where they belong.
- 2,000 tiles with a byte or two changed, none of which caused a panic or a hang.
- Gzip in two members or cut short, chunks, 103, 206, `Retry-After`, redirects to another port, escapes in
  the address, long ids that are sent as doubles, and rules from a pipe.
- 100 rounds of six runs into one folder, with a kill at a random time in half of them. The two files never
  came from different runs.
- 64 farms with a 500 m setback at `--grid 0.1` (6 s). 40,000 lots with 201 rules (5 s), or with all their
  easements as one feature (13 s). The slowest was 20,000 points with no ids and a margin of 2048 (29 s).

The cases below use the first review's zoom, coordinates, site and lot 1. The server clips each shape and rounds
its corners, as test/sample_county.py does. Bugs 1 and 2 need a server that keeps what rounds to no width.

### Bugs, worst first
1. **A narrow ditch loses its whole setback if it's joined to a pond, and the lot is called open.**
   - Input: lot 1, the rule `water,water,,,15` and `--restriction-zoom 13`. The layer `water` has the polygon
     (200,702), (3000,702), (3000,500), (3400,500), (3400,900), (3000,900), (3000,706), (200,706). That's a pond
     with a ditch that crosses the lot. The ditch is 0.45 m wide, which rounds to nothing at that zoom.
   - Right: about 1,350 m² restricted. NOTES.md says that a polygon's setback is measured from "even a hair".
     The ditch with no pond gives 1327.42. With the pond, and the ditch 4 units further south, it's 1371.67.
   - Seen: `final`, with 0.00 restricted and 1991.13 open. There's no warning, and the exit code is 0.
   - A hair by itself loses its setback too, if it lies just beside a tile's border. At zoom 16, take the lot
     x 3700–4050, y 1000–1300, and a polygon with no width from y 500 to 2000. At x 4092 it restricts 335.06, and
     at x 4100, 301.55. Between them, at x 4094 or 4098, it restricts 0.00, with no warning.
2. **A parcel isn't followed across a cut that rounds to no width, and is `final` at half its area.**
   - Input: one parcel, (1000,1000), (2000,1000), (2000,1500), (5000,1500), (5000,1000), (6000,1000), (6000,2000),
     (5000,2000), (5000,1500.4), (2000,1500.4), (2000,2000), (1000,2000). That's two fields joined by a strip. Both
     tiles draw the strip out through their margins, and the server drops nothing.
   - Right: 24889.73, as when the site's east side is at 4200. Rule 6 says that a parcel is followed across every
     cut. With the strip 0.3 units further south, it's followed, and has 24927.06. README.md's limits speak of
     detached parts and dropped pieces, but here the outline is drawn across the border.
   - Seen: `final`, with 12444.86. Tile 16/15725/24420 is never asked for. There's no warning, and the exit code is 0.
3. **A sound farm is `bad_geometry` if a hole lies along its slanted side.**
   - Input: the farm (5192,3000), (2192,3000), (2192,1300), (5192,1000), with the hole (4133,1106), (4172,1495),
     (4322,1480), (4283,1091), and the site's east side at 8000. That's a house lot cut out beside the road, and
     it's strictly inside the farm.
   - Right: `final`, with about 68,340. Its mirror image gives 68340.99, and it gives 68336.61 if it's moved 2500
     units east, into one tile.
   - Seen: `bad_geometry`, "it has a hole with no land around it", and exit code 1.
   - It's the same within one tile, if rounding leaves the hole 0.3 units over the side, though NOTES.md takes that
     as rounding. Try (1000,1200), (3000,1000), (3000,3000), (1000,3000), with the hole (1497,1150), (1540,1550),
     (2040,1500), (1997,1100). Four of its eight turns and mirror images are refused, and four give 44775.44.
4. **A sliver or a tip that NOTES.md says may be absent costs the area, if its shape also crosses elsewhere.**
   - Input: the farm x 1000–6000, y 1000–3000. One flood feature has two rings: x 3000–5000, y 1500–2000, and the
     sliver x 3900–4300, y 2500–2501. Tile 16/15725/24420 has the first and leaves out the sliver.
   - Right: `final`, with 12510.67 restricted, as when the sliver has an id of its own. NOTES.md says that a sliver
     that's a unit wide, or a tip that's under 5 units deep, may be absent.
   - Seen: the farm is `restrictions_unknown`, the zone is `open_cut`, and the exit code is 1. It's the same with
     x 3900–4100, y 2500–2700, whose tip is 4 units deep, in the sliver's place. A parcel with such a tip is `open_cut`.
5. **A second run drops areas.csv's link or its permissions, though it keeps those of outlines.geojson.**
   - Input: run into `o`. Move both files to `o/s`, and leave a symbolic link to each in `o`. Run again with
     another parcel.
   - Right: both files in `o/s` are from one run. NOTES.md says that areas.csv is never beside another run's outlines.
   - Seen: `o/s` has the new outlines beside the old table, `o/areas.csv` is a plain file, and the exit code is 0.
   - After `chmod 600 o/*` and another run, outlines.geojson is still 600, but anyone can read areas.csv (644).

### For the owner to decide
- **A misspelled `--parcel-id` gets no warning, and can halve a parcel.** Two parts, 45 m apart across a tile's
  border, gave 3982.26 with `--parcel-id PIN`. With `pin` there was one `final` row of 1991.13, and the exit code
  was 0. The only sign was its name, `unnamed-15724-24420-1`. README.md says that `--part-gap` needs an id, but
  its limits don't list this.
- **A server that numbers each tile's features from 1 gets unrelated parcels joined.** A lot of 1991.13 m² came
  out `final` with 14436.38, having taken in a field 400 m away. The exit code was 0.
- **A tile's file that's cut off exactly between two layers is believed,** if the server gives the shorter length.
  Lot 1's restricted area fell from 1460.17 to 973.45, with no warning.
- **A redirect that ends in an empty 200 is an empty tile, even without `--sparse`.** A blank login page left a
  flooded lot all open, with exit code 0 and just the warning that no restriction was found.
- **With `--rules`, a bad attribute in a layer that no rule names makes its tile missing.** One label in Latin-1
  left lot 1 `restrictions_unknown`, as the tile "isn't a vector tile, or is cut short". A value with nothing in it
  cost the area too. Such a tile breaks the format, but README.md says that an unpicked feature isn't checked.
- **A save that fails costs the earlier table.** With a limit on file size, standing in for a full disk, the run
  exited with 3 and the old areas.csv was gone. NOTES.md only says so of a crash.
- **A slip in `--site` isn't held back by `--max-tiles`.** With the east side's minus sign left off and
  `--max-tiles 10`, the parcel server got 68,174 requests, with no warning first.
