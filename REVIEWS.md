# Reviews

## 2027-01-07, of 10dec35
I ran the built program against made-up servers on the loopback address. These gave the right answers:

- 400 random parcels with holes, under a polygon, a line and a point with setbacks, at mixed zooms,
  extents and margins. Each matched a separate model, to 0.4% in its area and to five points in its
  restricted share, which was sampled. Each gave the same results with `--sparse both` and 404s as with 204s.
- 404s whose bodies stall, are reset or are oddly encoded; 403, 410, 429 and 503; redirect loops and
  redirects to another host; tiles that are cut short; and a key in the address, which wasn't shown.
- Repeated features, ids that look like formulas or CSV, `--grid 0.01`, `--max-tiles 0`, `--out` through
  a link, and areas.csv given as the rules.

Below, unless a case says otherwise, the zoom is 16, the extent 4096 and the margin 64. Coordinates count
from the northwest corner of tile 16/15724/24420, and the site is 100 to 3900 both ways. Tiles are of
edition e1, and empty ones answer 204. Lot 1 is the square from 500 to 900.

### Bugs, worst first
1. **A parcel that crosses itself evenly is left out, with no warning.**
   - Input: lot 1, and lot 2 with the ring (1000,1000), (1400,1000), (1000,1400), (1400,1400). That's a
     square with two corners swapped.
   - Right: a `bad_geometry` row for lot 2, and exit code 1. README.md promises a row for each parcel with
     land on the site. That's what happens if the second corner is (1401,1000).
   - Seen: lot 2 has no row, the summary says "1 of 1", and the exit code is 0. If it's the only parcel,
     the run says that none was found.
   - The same shape as a flood zone over lot 1 takes off 996.06 m², yet isn't in outlines.geojson. The run
     says "no restriction was found in any tile" and exits with 0, where README.md says 1.
2. **A wrong-way hole in a polygon that fills a tile makes the whole tile missing.**
   - Input: lot 1, and a flood zone from -200 to 4300 both ways. Its hole, from 600 to 1300, runs the same
     way as its outside.
   - Right: lot 1 is `final` with 1991.13 restricted, and the zone is `bad_geometry`. NOTES.md says that
     such a hole counts as restricted, and "the parcels over it keep their areas". That's what happens if
     the zone is from 200 to 3800.
   - Seen: lot 1 is `restrictions_unknown`, since "tile 16/15724/24420 is missing: a polygon is broken",
     and the zone isn't written. It's the same with `--rules`.
   - At the parcel server, a farm of that size with a wrong-way hole from 600 to 700 loses the sound lot in
     the hole too, and the run exits with 3. src/sheet.tests expects this refusal, so it and NOTES.md disagree.
3. **A parcel that's sent as two features loses its area to rounding.**
   - Input: two features with id 1, side by side. One is (1000,1000), (1500,1000), (1700,2000), (1000,2000).
     The other is (1500,1000), (2500,1000), (2500,2000), (1700,2000), (1566,1332). That last corner is on
     their shared side, rounded from x 1566.4, so they overlap by 0.013%.
   - Right: `final`, with 18669.78, as when the same two rings are one feature. NOTES.md takes an overlap
     of under 1% as rounding.
   - Seen: `bad_geometry`, "two pieces with this id cover the same land", and exit code 1.
4. **A finely drawn zone that wraps around the site, without entering it, takes minutes.**
   - Input: 200 by 200 lots, each 180 units wide, from (0,0). The site is 10 to 35,990 both ways. One
     L-shaped flood zone, 1500 units wide, lies 900 units past the town's east and south sides. Its inner
     side is a zigzag of 100,000 corners, 20 units deep, as fine as test/dense.py's coast. It's served in one
     200 KB tile, at `--restriction-zoom 11` and extent 65536. The rule is `flood,flood,,,15`.
   - Right: a few seconds. It takes 4.8 s if the zone is moved to reach 300 units into the town.
   - Seen: 157 s. With no rules, 40,000 corners and zoom 10, it's 50 s against 2.6 s.
5. **A hair-thin spike makes a parcel depend on restriction tiles that are far from it.**
   - Input: one parcel, (3000,1000), (4000,1000), (4000,1100), (4120,1100), (4000,1101), (4000,1300),
     (3000,1300), and `--restriction-zoom 18`. Tile 18/62903/97683, about 400 m away, answers 403.
   - Right: `final`. NOTES.md says that only the tiles under a parcel can cost it its area, and that a hair
     has the box of what's drawn. It's `final` with no spike, or with one that's 20 units wide.
   - Seen: `restrictions_unknown`, naming that tile, and exit code 1. There were 34 requests, and 19 with the
     wider spike.
6. **A sliver that rounding turned inside out spoils a parcel if it's the first ring.**
   - Input: one feature with the ring (3000,1000), (3100,1001), (3200,1001), and then lot 1's square. A strict
     server wouldn't send this, but one that just rounds its corners may.
   - Right: `final`, with 1990.51, as when the sliver is the second ring. NOTES.md allows for such a bit.
   - Seen: `bad_geometry`, "it has a hole with no land around it", and exit code 1.

### For the owner to decide
README.md or NOTES.md names each of these gaps. Each gave a `final` row with wrong areas, and exit code 0.
The farm is x 1000–6000, y 1000–3000, and has 124,451 m².

- **With `--sparse restrictions`, a redirect that ends in a 404 is an empty tile.** One tile was redirected to
  a login page that answered 404. The farm's restricted area fell from 49,513 to 24,756 m², with no warning.
  Only NOTES.md mentions redirects here. Should such a 404 be a missing tile?
- **A lost or emptied restriction tile opens the land in it.** Lot 1, deep in a flood zone, was all open when
  its tile answered 404 under `--sparse`. So was the farm when every tile did, or when its zone's file had no
  bytes. The only sign was the warning that no restriction was found, which any other zone would silence.
- **With no margin and `--sparse parcels`, a lost tile cuts a parcel short.** The farm came to 77,060 m², with
  no warning.
- **A part that's past `--part-gap` is left out,** which halved a parcel, with no warning. So is one that
  another edition renumbered, at a server that sends no edition header.
- **A rule misses a value that's spelled another way.** A zone marked `AE ` left a flooded lot all open. There
  was no warning, since another zone was marked `AE`.
- **A strip that's narrower than a cell may be missed.** One of 0.45 m took 44 m² off lot 1, or nothing,
  depending on where it lay.
- **A wrong-way hole in under 1% of a parcel is added to it.** The parcel came to 112,981 m², and has 111,030.
