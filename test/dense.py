#!/usr/bin/env python3
# Runs the built program on a town whose restrictions are finely drawn. Each kind of detail may add
# its own cost, but not that cost again for every parcel. Times are compared with that of the town
# alone, so a slow machine doesn't matter.
import resource

import rig
import sample_county
from sample_county import cut, rectangle

COUNT, SIDE = 100, 20
WIDTH = COUNT * SIDE
corners = [(x * SIDE, y * SIDE) for x in range(COUNT) for y in range(COUNT)]
town = cut(
    [("parcels", at + 1, [rectangle(x, y, x + SIDE, y + SIDE)]) for at, (x, y) in enumerate(corners)],
    16,
    4096,
)


def run(restrictions):
    """Returns the processor's time, and the share of the town that's restricted."""
    server = sample_county.serve(rig.PORT, town, cut(restrictions, 12, 1 << 16))
    site = rig.site_around(rectangle(0, 0, WIDTH, WIDTH))
    before = resource.getrusage(resource.RUSAGE_CHILDREN).ru_utime
    rig.run(site, "--restriction-zoom", "12", check=True, timeout=300, capture_output=True)
    seconds = resource.getrusage(resource.RUSAGE_CHILDREN).ru_utime - before
    server.shutdown()
    server.server_close()
    rows = rig.saved_rows()
    assert len(rows) == len(corners)
    return seconds, sum(float(row["restricted_m2"]) for row in rows) / WIDTH**2


def easements():
    strips = [rectangle(x + 2, y + 2, x + 18, y + 7) for x, y in corners]
    return [("utility", at + 1, [strip]) for at, strip in enumerate(strips)], 0.2


def coast(count, west, east):
    """A rectangle over the town's whole height, with this many corners on its east side."""
    side = [(east + at % 2 * 2 - 1, WIDTH * at / count) for at in range(count + 1)]
    return side + [(west, WIDTH), (west, 0)]


def many_corners():
    return [("flood", 1, [coast(40_000, 0, WIDTH / 2)])], 0.5


def many_islands():
    islands = [rectangle(x - 2500, y + 2, x - 2490, y + 12)[::-1] for x, y in corners]
    return [("flood", 1, [coast(100_000, -2600, -200)] + islands)], 0


def many_parts():
    marsh = [rectangle(x - 2500, y, x - 2485, y + 15) for x, y in corners]
    return [("flood", 1, [ring for part in marsh for ring in (part, inset(part)[::-1])])], 0


def inset(part):
    (west, north), _, (east, south), _ = part
    return rectangle(west + 5, north + 5, east - 5, south - 5)


alone, _ = run([])
slow = []
for kind in [easements, many_corners, many_islands, many_parts]:
    restrictions, true_share = kind()
    seconds, share = run(restrictions)
    print(f"{kind.__name__} took {seconds:.1f} s, and the town alone {alone:.1f} s")
    assert abs(share - true_share) < 0.005, (kind.__name__, share)
    if seconds > 20 * alone:
        slow.append(f"{kind.__name__}: {seconds / alone:.0f} times")

assert not slow, slow
