#!/usr/bin/env python3
# Runs the built program on 40,000 irregular parcels, with a winding river that goes on for 60 km.
# Every tile is sound, so rounding at their borders mustn't cost any parcel its area.
import math
import random
import time

import rig
import sample_county
from sample_county import rectangle, sides

COUNT, SIDE = 200, 50
random.seed(1)
corners = {
    (x, y): (x * SIDE + random.uniform(-15, 15), y * SIDE + random.uniform(-15, 15))
    for x in range(COUNT + 1)
    for y in range(COUNT + 1)
}
lots = [[corners[at] for at in rectangle(x, y, x + 1, y + 1)] for x in range(COUNT) for y in range(COUNT)]

# The river is 300 m across, and each strip is 10 m, measured along the axes.
bank = [(5000 + 900 * math.sin(y / 700), y) for y in range(-25_000, 35_000, 100)]
restrictions = [("flood", 1, [[(x + 300, y) for x, y in bank] + bank[::-1]])]
restrictions += [("utility", y, [rectangle(-900, y, 11_000, y + 10)]) for y in range(250, 10_000, 500)]

parcels = [("parcels", at + 1, [lot]) for at, lot in enumerate(lots)]
sample_county.serve(
    rig.PORT,
    sample_county.cut(parcels, 16, 4096),
    sample_county.cut(restrictions, 15, 4096),
)

site, start = rig.site_around(corners.values()), time.monotonic()
rig.run(site, "--restriction-zoom", "15", check=True, timeout=120)
print(f"{len(lots)} parcels took {time.monotonic() - start:.1f} s")

rows = rig.saved_rows()
assert len(rows) == len(lots)
for row, lot in zip(rows, lots):
    true_area = sum(a[0] * b[1] - b[0] * a[1] for a, b in sides(lot)) / 2
    assert abs(float(row["area_m2"]) - true_area) < 20, (row, true_area)

# Subtracting the crossings twice would add 60,000 square meters.
true_restricted = 300 * 10_000 + 20 * 10 * (10_000 - 300)
restricted = sum(float(row["restricted_m2"]) for row in rows)
assert abs(restricted - true_restricted) < 15_000, restricted
