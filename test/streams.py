#!/usr/bin/env python3
# Runs the built program on a town of 40,000 lots that's crossed by 100 winding streams, with an
# ordinary setback and with the widest.
import math
import time

import rig
import sample_county
from sample_county import LINE, cut, rectangle

COUNT, WIDTH, DEPTH = 200, 20, 35
EAST, SOUTH = COUNT * WIDTH, COUNT * DEPTH
lots = [
    rectangle(x, y, x + WIDTH, y + DEPTH) for x in range(0, EAST, WIDTH) for y in range(0, SOUTH, DEPTH)
]

# The streams are 70 m apart and wind together, so that their setbacks of 30 m never meet.
course = [(x, 4 * math.sin(x / 50)) for x in range(-190, 4190, 22)]
streams = [[(x, y + 35 + 70 * at) for x, y in course] for at in range(100)]
assert len(course) == 200

sample_county.serve(
    rig.PORT,
    cut([("parcels", at + 1, [lot]) for at, lot in enumerate(lots)], 16, 4096),
    cut([("streams", 0, [stream], LINE) for stream in streams], 16, 4096),
)

site = rig.site_around(rectangle(0, 0, EAST, SOUTH))
for setback, true_share in [(30, 60 / 70), (500, 1)]:
    with open("rules.csv", "w") as rules:
        rules.write(f"name,layer,attribute,value,setback_m\nstream,streams,,,{setback}\n")
    start = time.monotonic()
    rig.run(site, "--rules", "rules.csv", check=True, timeout=60)
    print(f"A setback of {setback} m took {time.monotonic() - start:.1f} s")

    rows = rig.saved_rows()
    assert len(rows) == len(lots)
    assert all(row["status"] == "final" and row["stream_m2"] == row["restricted_m2"] for row in rows)
    share = sum(float(row["stream_m2"]) for row in rows) / (EAST * SOUTH)
    assert abs(share - true_share) < 0.005, share
