#!/usr/bin/env python3
# Runs the built program against a server that sends the same full tile for every address.
import rig
import sample_county
from sample_county import MARGIN, commands, cut, field, rectangle

ring = rectangle(-MARGIN, -MARGIN, 4096 + MARGIN, 4096 + MARGIN)
feature = field(1, 1) + field(3, 3) + field(4, commands([ring]))
water = field(3, field(15, 2) + field(1, b"sea") + field(2, feature) + field(5, 4096))


class Sea:
    """Has every tile, and lists the calls. It dries up in the end, so that this test does."""

    def __init__(self):
        self.asked = []

    def get(self, name):
        self.asked.append(name)
        return water if len(self.asked) <= 15_000 else None


def run(parcels, restrictions, *options, zoom=16):
    """Returns the table's one row, and each outline's properties."""
    server = sample_county.serve(rig.PORT, parcels, restrictions)
    done = rig.run("-93.6201,41.5999,-93.6199,41.6001", *options, zoom=zoom, timeout=300)
    server.shutdown()
    server.server_close()
    assert done.returncode == 1
    [row] = rig.saved_rows()
    return row, [each["properties"] for each in rig.saved_outlines()]


# Two tiles are under the site and the lot, and the rest are the default limit.
sea = Sea()
row, outlines = run(cut([("parcels", 1, [rectangle(0, 0, 30, 30)])], 16, 4096), sea)
assert len(sea.asked) == len(set(sea.asked)) == 2 + 10_000, len(sea.asked)
assert (row["status"], row["open_m2"]) == ("final", "0.00"), row
assert (outlines[1]["status"], outlines[1]["area_m2"]) == ("missing_tile", None)

# At the highest zoom, the widest gap puts over a million tiles near each piece.
row, _ = run(Sea(), {}, "--parcel-layer", "sea", "--part-gap", "1000", "--max-tiles", "100", zoom=24)
assert row["status"] == "missing_tile" and "--max-tiles" in row["note"], row
