#!/usr/bin/env python3
# Runs the built program against a server that sends the same full tile for every address.
import csv
import json
import os
import subprocess

import sample_county
from sample_county import MARGIN, commands, cut, field, rectangle

ring = rectangle(-MARGIN, -MARGIN, 4096 + MARGIN, 4096 + MARGIN)
feature = field(1, 1) + field(3, 3) + field(4, commands([ring]))
water = field(3, field(15, 2) + field(1, b"sea") + field(2, feature) + field(5, 4096))


class Sea:
    """Has every tile, and counts the calls. It dries up in the end, so that this test does."""

    asked = []

    def get(self, name):
        self.asked.append(name)
        return water if len(self.asked) <= 15_000 else None


lot = cut([("parcels", 1, [rectangle(0, 0, 30, 30)])], 16, 4096)
sample_county.serve(int(os.environ["PORT"]), lot, Sea())

url = os.environ["URL"]
done = subprocess.run([
    os.environ["PROGRAM"], "--site", "-93.6201,41.5999,-93.6199,41.6001", "--out", "plan",
    "--parcels", url + "/parcels/{z}/{x}/{y}.pbf", "--zoom", "16",
    "--restrictions", url + "/restrictions/{z}/{x}/{y}.pbf",
], timeout=300)

# Two tiles are under the site and the lot, and the rest are the default limit.
assert len(Sea.asked) == len(set(Sea.asked)) == 2 + 10_000, len(Sea.asked)
assert done.returncode == 1
[row] = csv.DictReader(open("plan/areas.csv"))
assert (row["status"], row["open_m2"]) == ("final", "0.00"), row
sea = json.load(open("plan/outlines.geojson"))["features"][1]["properties"]
assert (sea["status"], sea["area_m2"]) == ("missing_tile", None), sea["status"]
