# Parcels stitched from tiles
Reassembles land parcels and restricted areas that a map server cuts into tiles, and measures how
much of each parcel remains open for planning.
