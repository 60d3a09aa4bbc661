"""Runs the built program for the scripts in this folder, and reads what it saved."""
import csv
import json
import os
import subprocess

from sample_county import degrees

PORT, URL = int(os.environ["PORT"]), os.environ["URL"]


def site_around(places):
    """Returns the --site that just holds these places, which are in the sample county's meters."""
    longitudes, latitudes = zip(*(degrees(*place) for place in places))
    return f"{min(longitudes)},{min(latitudes)},{max(longitudes)},{max(latitudes)}"


def run(site, *options, zoom=16, parcels="parcels", restrictions="restrictions", **how):
    """The two servers are at these paths under URL. `how` is passed on to subprocess.run."""
    template = "{z}/{x}/{y}.pbf"
    return subprocess.run([
        os.environ["PROGRAM"], "--site", site, "--zoom", str(zoom), "--out", "plan",
        "--parcels", f"{URL}/{parcels}/{template}",
        "--restrictions", f"{URL}/{restrictions}/{template}", *options,
    ], **how)


def saved_rows():
    return list(csv.DictReader(open("plan/areas.csv")))


def saved_outlines():
    return json.load(open("plan/outlines.geojson"))["features"]
