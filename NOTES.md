# Notes

## Open questions
SPEC.md is a brief, so these were decided without the owner.

- **What do the servers speak?** Mapbox Vector Tiles in Web Mercator, at addresses with `{z}`, `{x}` and `{y}` in them.
- **How does a server name its edition?** The format has no place for one, so both a response header and a feature's attribute are read. If a server gives neither, its pieces count as one edition.
- **Is a 404 an empty tile?** No, it's a missing one. Some servers answer 404 where there's nothing to draw, but taking it that way could pass a flood zone off as open land.
- **Does a gap in a flood zone, far from a parcel, cost that parcel its area?** No. Only the restriction tiles under the parcel count. The zone's own outline is marked as unfinished.

## Rules that must always hold
1. Joining neither adds land nor loses any: a parcel's joined area equals the sum of its pieces, exactly, in the server's integer coordinates.
2. Land under two restrictions is subtracted once.
3. A parcel with a missing tile, or with pieces from different editions, gets no final area.
4. Land is never called open because its restrictions couldn't be fetched.
5. A parcel's open and restricted areas add up to its area, and neither is negative.
6. A parcel on the site is followed to its end, however far from the site that is.
