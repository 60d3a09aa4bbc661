# Parcels stitched from tiles
Reassembles land parcels and restricted areas that a map server cuts into tiles, and measures how
much of each parcel remains open for planning.

It fetches a site's vector tiles (MVT) and follows each cut edge into the next tile until the outline
closes. It does the same for flood zones and utility strips from a second server, and measures their
overlap with each parcel on a grid.

## Running it
`stet build` writes the program to tmp/main. To try it, start the made-up county, which stops by
itself after ten minutes:

    python3 test/sample_county.py 8000 &
    sleep 1
    tmp/main --site -93.621,41.595,-93.616,41.6 --grid 1 --out tmp/plan \
      --parcels 'http://127.0.0.1:8000/parcels/{z}/{x}/{y}.pbf' --zoom 16 \
      --restrictions 'http://127.0.0.1:8000/restrictions/{z}/{x}/{y}.pbf' --restriction-zoom 15

`--site` is west, south, east and north in degrees, and `--grid` is a cell's side in meters. Parcels
come from the layer `parcels`, and every polygon on the second server is a restriction. Editions come
from the header `X-Edition` and the attribute `edition`. `--help` lists the options that change these.

**areas.csv** has a row for each parcel with land on the site. Its areas are for the whole parcel.

    parcel,status,edition,area_m2,restricted_m2,open_m2,restricted_by,note
    101,final,2026-12,60004.56,5999.86,54004.70,utility,
    102,final,2026-12,240002.80,78029.87,161972.93,flood and utility,

Only a `final` row has areas. In any other, the note says what went wrong.

| Status | Meaning |
|-|-|
| `missing_tile` | A tile that the parcel lies in or touches couldn't be fetched or read. |
| `mixed_editions` | Those tiles, or its pieces, are from different editions. |
| `open_cut` | One tile shows it going on into the next, which has nothing to meet it. |
| `no_id` | It reaches a tile's border, and has no id to follow it by. Try `--parcel-id`. |
| `bad_geometry` | It crosses or overlaps itself, has a stray hole, or its tiles' extents differ. |
| `restrictions_unknown` | One of the first three applies to the restriction tiles under it. |
| `grid_too_coarse` | No cell has its center in the parcel. Use a finer `--grid`. |

**outlines.geojson** has each joined parcel and restriction. One that's `whole` has its area in square
meters, and its exact area in the server's coordinates beside those of its pieces. An unfinished one
is drawn as far as it's known, with one of the first five statuses above and no area.

It exits with 0 if everything is whole and measured, 1 if it saved results with something missing, 2
for a bad option, and 3 if it found no parcel or couldn't save.

## What's proved
- A joined outline is made of closed rings, and their area is exactly the sum of its pieces' areas, in
  the server's integer coordinates. Trimming each piece to its tile, and writing the rings in degrees,
  are only tested.
- Counting on the grid takes a restricted cell off once, however many restrictions it's under. Finding
  the cells that each shape covers is only tested.
- A parcel isn't measured if a tile that it needs is missing, or if those tiles or its pieces name
  different editions. Nor is it if a restriction tile that it needs is missing, or if those tiles'
  headers name different editions. Working out which tiles it needs is only tested.
- A parcel's open and restricted areas add up to its area, and neither is negative.

## What's only tested
Reading tiles, following outlines, the checks behind the other statuses, converting to square meters,
and fetching and saving while servers or disks fail. The built program is also run against the sample
county, and on 40,000 parcels, which take about two seconds and 120 MB. It hasn't been tried on a real
county's server. Overflow and indexes are checked at run time.
