#!/usr/bin/env python3
# Runs the built program over real TLS, against an archive whose replies have no Content-Length.
# Python's server closes each connection without close_notify.
import http.server
import os
import ssl
import subprocess
import threading
import time

import small_archive

NEW_KEY = "openssl req -x509 -newkey ec -pkeyopt ec_paramgen_curve:P-256 -nodes -days 2"
for options in [
    "-subj /CN=authority -keyout authority.key -out authority.pem",
    "-subj /CN=localhost -keyout server.key -out server.pem -CA authority.pem -CAkey authority.key"
    " -addext subjectAltName=DNS:localhost -addext basicConstraints=CA:FALSE",
]:
    subprocess.run(f"{NEW_KEY} {options}".split(), check=True, capture_output=True)
os.environ["SSL_CERT_FILE"] = os.path.abspath("authority.pem")

INDEX_FILE, TILE_FILE = "t2m/index.json", "t2m/2020-01/0.f32"
TILE = small_archive.tile_of([1, 3])
INDEX = small_archive.index_of(TILE)
paths, times = [], []


class Archive(http.server.BaseHTTPRequestHandler):
    """Sends /latest on to /v2, with a delay for the index. At /cut, the first reply is cut short."""

    def do_GET(self):
        paths.append(self.path)
        times.append(time.monotonic())
        _, release, file = self.path.split("/", 2)
        body = INDEX if file == INDEX_FILE else TILE
        if release == "latest":
            body = b""
            self.send_response(302)
            self.send_header("Location", f"/v2/{file}")
            if file == INDEX_FILE:
                self.send_header("Retry-After", 5)
        else:
            self.send_response(200)
        self.end_headers()
        self.wfile.write(body[:-9] if release == "cut" and len(paths) == 1 else body)

    def log_message(self, *_):
        pass


def expect_row(release):
    paths.clear()
    times.clear()
    run = small_archive.run(f"https://localhost:{os.environ['PORT']}/{release}", "--cache", release)
    assert run.stdout == small_archive.table_of("2,2"), run


context = ssl.SSLContext(ssl.PROTOCOL_TLS_SERVER)
context.load_cert_chain("server.pem", "server.key")
server = http.server.ThreadingHTTPServer(("127.0.0.1", int(os.environ["PORT"])), Archive)
server.socket = context.wrap_socket(server.socket, server_side=True)
threading.Thread(target=server.serve_forever, daemon=True).start()

expect_row("latest")
assert paths == [f"/{release}/{file}" for file in [INDEX_FILE, TILE_FILE] for release in ["latest", "v2"]], paths
assert times[1] - times[0] >= 5, "the retry delay wasn't obeyed"

expect_row("cut")
assert paths == [f"/cut/{INDEX_FILE}", f"/cut/{INDEX_FILE}", f"/cut/{TILE_FILE}"], paths
