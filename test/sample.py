#!/usr/bin/env python3
# Runs the built program against the sample county, whose true areas are known in meters.
import math
import os

import rig
import sample_county

lost = set()
sample_county.serve_sample(rig.PORT, lost)


def run(second="restrictions", options=("--restriction-zoom", "15")):
    done = rig.run("-93.621,41.595,-93.616,41.6", *options, restrictions=second)
    return done.returncode, {row["parcel"]: row for row in rig.saved_rows()}, rig.saved_outlines()


def area_in_units(feature, zoom):
    """Recovers the server's integer coordinates from the degrees that were written."""
    across, twice = feature["properties"]["extent"] << zoom, 0
    for ring in (ring for polygon in feature["geometry"]["coordinates"] for ring in polygon):
        assert ring[0] == ring[-1]
        points = [[round(value) for value in sample_county.on_map(*place, across)] for place in ring]
        twice += sum(b[0] * a[1] - a[0] * b[1] for a, b in zip(points, points[1:]))
    return twice / 2


code, rows, features = run()
assert code == 0
true_areas = {
    "101": (60_000, 54_000),
    "102": (240_000, 162_000),
    "103": (500_000, 360_000),
    "104": (60_000, 60_000),
}
assert list(rows) == list(true_areas), rows
for parcel, (whole, open_area) in true_areas.items():
    assert abs(float(rows[parcel]["area_m2"]) - whole) < whole / 1000, rows[parcel]
    assert abs(float(rows[parcel]["open_m2"]) - open_area) < whole / 1000, rows[parcel]

assert [[len(rings) for rings in each["geometry"]["coordinates"]] for each in features] == [
    [1], [1], [2], [1], [1], [1],
]
for feature in features:
    about = feature["properties"]
    pieces = sum(float(piece["area_units"]) for piece in about["pieces"])
    zoom = 16 if about["kind"] == "parcel" else 15
    assert area_in_units(feature, zoom) == float(about["area_units"]) == pieces, about

# The well is on the line between two parcels.
code, rows, _ = run("hazards", ["--rules", os.path.join(os.path.dirname(__file__), "sample_rules.csv")])
assert code == 0
half_well = math.pi * 30**2 / 2
true_areas = {
    "101": (9000 + half_well, 0, 9000, half_well),
    "102": (87_000, 60_000, 36_000, 0),
    "103": (140_000 + half_well, 140_000, 0, half_well),
    "104": (0, 0, 0, 0),
}
for parcel, areas in true_areas.items():
    for name, area in zip(["restricted", "flood", "pipe", "well"], areas):
        assert abs(float(rows[parcel][f"{name}_m2"]) - area) <= area / 100, rows[parcel]

lost.add(f"/parcels/{features[1]['properties']['pieces'][-1]['tile']}.pbf")
code, rows, _ = run()
assert code == 1
assert [row["status"] for row in rows.values()] == ["final", "missing_tile", "final", "final"]
assert rows["102"]["area_m2"] == rows["102"]["open_m2"] == ""
