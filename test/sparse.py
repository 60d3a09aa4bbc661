#!/usr/bin/env python3
# Runs the built program with --sparse against servers whose 404s have every kind of bad body.
import gzip
import http.server
import threading

import rig
from sample_county import cut, rectangle

tiles = {
    "parcels": cut([("parcels", 1, [rectangle(0, 0, 30, 30)])], 16, 4096),
    "restrictions": cut([("flood", 1, [rectangle(0, 0, 10, 30)])], 16, 4096),
}
page, huge = b"<html>There's no such file.</html>", bytes(17 << 20)


def sized(body, **headers):
    return {"Content_Length": len(body), **headers}, body


bodies = {
    "a page": sized(page),
    "no length": ({}, page),
    "cut short": ({"Content_Length": 1000}, page),
    "bad chunks": ({"Transfer_Encoding": "chunked"}, page + b"\r\n"),
    "bad gzip": sized(page, Content_Encoding="gzip"),
    "huge": sized(huge),
    "huge once it's unzipped": sized(gzip.compress(huge), Content_Encoding="gzip"),
}


class Tiles(http.server.BaseHTTPRequestHandler):
    """Closes each connection. Everything under /moved is redirected."""

    protocol_version = "HTTP/1.1"
    if_empty = None

    def do_GET(self):
        kind, _, name = self.path[1:].removesuffix(".pbf").partition("/")
        if kind == "moved":
            status, headers, body = 302, *sized(b"", Location=f"/{name}.pbf")
        elif name in tiles[kind]:
            status, headers, body = 200, *sized(tiles[kind][name], X_Edition="e1")
        else:
            status, headers, body = self.if_empty
        self.send_response(status)
        for header, value in {**headers, "Connection": "close"}.items():
            self.send_header(header.replace("_", "-"), value)
        self.end_headers()
        try:
            self.wfile.write(body)
        except ConnectionError:
            pass  # The program needn't read it all.

    def log_message(self, *_):
        pass


def run(prefix, if_empty, *options):
    Tiles.if_empty = if_empty
    done = rig.run(
        "-93.621,41.599,-93.619,41.601", "--part-gap", "300", *options,
        parcels=f"{prefix}parcels", restrictions=f"{prefix}restrictions", capture_output=True, timeout=120,
    )
    files = [open(f"plan/{name}").read() for name in ("areas.csv", "outlines.geojson")]
    return done.returncode, done.stdout, done.stderr, files


http.server.ThreadingHTTPServer.request_queue_size = 32
server = http.server.ThreadingHTTPServer(("127.0.0.1", rig.PORT), Tiles)
threading.Thread(target=server.serve_forever, daemon=True).start()

for edition, status in (({}, "final"), ({"X_Edition": "e2"}, "mixed_editions")):
    expected = run("", (204, edition, b""))
    assert f"1,{status}," in expected[3][0], expected
    for about, (headers, body) in bodies.items():
        for prefix in ("", "moved/"):
            found = run(prefix, (404, {**headers, **edition}, body), "--sparse", "both")
            assert found == expected, (about, prefix, edition, found[:3], found[3][0])
