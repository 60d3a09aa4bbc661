"""Made-up tile servers, for the tests and for trying the program.

    python3 test/sample_county.py PORT

It serves /parcels/{z}/{x}/{y}.pbf, and the same under /restrictions and /hazards, for ten minutes.
Like a real server, it clips with a margin, rounds each tile by itself and gzips. It shares no code
with the program.
"""
import collections
import gzip
import http.server
import math
import sys
import threading
import time

MARGIN = 64
POINT, LINE, POLYGON = 1, 2, 3

# Shapes are in meters east and south of this place, and turned so that no edge follows a border.
LONGITUDE, LATITUDE = -93.62, 41.6
TURN = math.radians(17)


def degrees(x, y):
    east, south = x * math.cos(TURN) - y * math.sin(TURN), x * math.sin(TURN) + y * math.cos(TURN)
    angle = math.radians(LATITUDE)
    meters_north = 111132.92 - 559.82 * math.cos(2 * angle) + 1.175 * math.cos(4 * angle)
    meters_east = 111412.84 * math.cos(angle) - 93.5 * math.cos(3 * angle)
    return LONGITUDE + east / meters_east, LATITUDE - south / meters_north


def on_map(longitude, latitude, across):
    south = 0.5 - math.asinh(math.tan(math.radians(latitude))) / math.tau
    return (longitude + 180) / 360 * across, south * across


def rectangle(west, north, east, south):
    return [(west, north), (east, north), (east, south), (west, south)]


def sides(ring):
    return zip(ring, ring[1:] + ring[:1])


def clip(ring, low, high):
    for axis in (0, 1):
        for limit, sign in ((low[axis], 1), (high[axis], -1)):
            kept = []
            for a, b in sides(ring):
                a_in, b_in = sign * (a[axis] - limit) >= 0, sign * (b[axis] - limit) >= 0
                if a_in:
                    kept.append(a)
                if a_in != b_in:
                    share = (limit - a[axis]) / (b[axis] - a[axis])
                    kept.append((a[0] + (b[0] - a[0]) * share, a[1] + (b[1] - a[1]) * share))
            ring = kept
    return ring


def clip_line(line, low, high):
    """Returns the stretches of a line that are in a rectangle."""
    parts = []
    for a, b in zip(line, line[1:] or line):
        if kept := clip([a, b], low, high):
            kept.sort(key=lambda point: math.dist(a, point))
            if parts and parts[-1][-1] == a:
                parts[-1].append(kept[-1])
            else:
                parts.append([kept[0]] if a == b else [kept[0], kept[-1]])
    return parts


def varint(number):
    return bytes([number]) if number < 128 else bytes([number & 127 | 128]) + varint(number >> 7)


def field(number, value):
    if isinstance(value, int):
        return varint(number * 8) + varint(value)
    return varint(number * 8 + 2) + varint(len(value)) + value


def commands(rings, kind=POLYGON):
    numbers, pen = [], (0, 0)
    for ring in rings:
        for at, point in enumerate(ring):
            numbers += {0: [9], 1: [(len(ring) - 1) * 8 + 2]}.get(at, [])
            steps = (point[0] - pen[0], point[1] - pen[1])
            numbers += [2 * step if step >= 0 else -2 * step - 1 for step in steps]
            pen = point
        if kind == POLYGON:
            numbers.append(15)
    return b"".join(map(varint, numbers))


def cut(features, zoom, extent):
    """Returns the bytes of each tile, given each feature as (layer, id, rings).

    That may be followed by its kind, and then by its FLD_ZONE.
    """
    tiles = collections.defaultdict(lambda: collections.defaultdict(list))
    zones = sorted({feature[4] for feature in features if len(feature) > 4})
    values = b"".join(field(4, field(1, zone.encode())) for zone in zones)
    attributes = field(3, b"FLD_ZONE") + values if zones else b""
    for layer, number, rings, *more in features:
        kind = more[0] if more else POLYGON
        tags = field(2, bytes([0, zones.index(more[1])])) if more[1:] else b""
        rings = [[on_map(*degrees(*point), extent << zoom) for point in ring] for ring in rings]
        columns, rows = (
            range(int(min(values) - MARGIN) // extent, int(max(values) + MARGIN) // extent + 1)
            for values in zip(*rings[0])
        )
        for x, y in ((x, y) for x in columns for y in rows):
            left, top = x * extent, y * extent
            low, high = (left - MARGIN, top - MARGIN), (left + extent + MARGIN, top + extent + MARGIN)
            if kind == POLYGON:
                parts = [clip(ring, low, high) for ring in rings]
            else:
                parts = [part for line in rings for part in clip_line(line, low, high)]
            parts = [[(round(a) - left, round(b) - top) for a, b in part] for part in parts if part]
            if parts:
                feature = field(1, number) + tags + field(3, kind) + field(4, commands(parts, kind))
                tiles[f"{zoom}/{x}/{y}"][layer].append(field(2, feature))
    return {
        name: b"".join(
            field(3, field(15, 2) + field(1, layer.encode()) + b"".join(items) + attributes + field(5, extent))
            for layer, items in layers.items()
        )
        for name, layers in tiles.items()
    }


def serve(port, parcels, restrictions, lost=(), hazards=None):
    """Starts the servers on one port. A path that's in `lost` gets a 404."""
    servers = {"parcels": parcels, "restrictions": restrictions, "hazards": hazards or {}}

    class Tiles(http.server.BaseHTTPRequestHandler):
        protocol_version = "HTTP/1.1"
        disable_nagle_algorithm = True

        def do_GET(self):
            kind, _, name = self.path[1:].removesuffix(".pbf").partition("/")
            tile = servers.get(kind, {}).get(name)
            status = 404 if self.path in lost else 200 if tile else 204
            body = gzip.compress(tile, 1) if status == 200 else b""
            self.send_response(status)
            if status == 200:
                self.send_header("Content-Encoding", "gzip")
                self.send_header("X-Edition", "2026-12")
            if status != 204:
                self.send_header("Content-Length", str(len(body)))
            self.end_headers()
            self.wfile.write(body)

        def log_message(self, *_):
            pass

    http.server.ThreadingHTTPServer.request_queue_size = 32
    server = http.server.ThreadingHTTPServer(("127.0.0.1", port), Tiles)
    threading.Thread(target=server.serve_forever, daemon=True).start()
    return server


def serve_sample(port, lost=()):
    parcels = [
        ("parcels", 101, [rectangle(0, 0, 300, 200)]),
        ("parcels", 102, [rectangle(300, 0, 1500, 200)]),
        ("parcels", 103, [rectangle(0, 200, 800, 900), rectangle(200, 400, 500, 600)[::-1]]),
        ("parcels", 104, [rectangle(200, 400, 500, 600)]),
        ("parcels", 105, [rectangle(800, 200, 1500, 900)]),
    ]
    restrictions = [
        ("flood", 1, [rectangle(600, -2000, 900, 3000)]),
        ("utility", 1, [rectangle(-500, 100, 2500, 120)]),
    ]
    hazards = [
        ("flood", 1, [rectangle(600, -2000, 900, 3000)], POLYGON, "AE"),
        ("flood", 2, [rectangle(-2000, -2000, 600, 3000)], POLYGON, "X"),
        ("flood", 3, [rectangle(900, -2000, 3000, 3000)], POLYGON, "X"),
        ("pipelines", 0, [[(-500, 110), (2500, 110)]], LINE),
        ("wells", 0, [[(150, 200)]], POINT),
    ]
    serve(port, cut(parcels, 16, 4096), cut(restrictions, 15, 8192), lost, cut(hazards, 16, 4096))


if __name__ == "__main__":
    serve_sample(int(sys.argv[1]))
    time.sleep(600)
