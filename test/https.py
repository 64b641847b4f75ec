#!/usr/bin/env python3
# Runs the built program over real TLS, against an archive whose replies have no Content-Length.
# Python's server closes each connection without close_notify, which has to make no difference.
import itertools
import os
import shutil
import ssl
import subprocess
import time

import archive_server
import program
import small_archive

NEW_KEY = "openssl req -x509 -newkey ec -pkeyopt ec_paramgen_curve:P-256 -nodes -days 2"
for options in [
    "-subj /CN=authority -keyout authority.key -out authority.pem",
    "-subj /CN=localhost -keyout server.key -out server.pem -CA authority.pem -CAkey authority.key"
    " -addext subjectAltName=DNS:localhost -addext basicConstraints=CA:FALSE",
]:
    subprocess.run(f"{NEW_KEY} {options}".split(), check=True, capture_output=True)
os.environ["SSL_CERT_FILE"] = os.path.abspath("authority.pem")

INDEX_FILE, TILE_FILE = "t2m/index.json", "t2m/2020-01/0.f32"
TILE = small_archive.tile_of([1, 3])
INDEX = small_archive.index_of(TILE)
HTTPS, HTTP = program.PORT, program.PORT + 1
paths, times = [], []
odd_replies = {}  # the status and the body of the next reply for a file


class Archive(archive_server.Handler):
    """Sends /latest on to /v2, with a delay for the index."""

    def do_GET(self):
        paths.append(self.path)
        times.append(time.monotonic())
        _, release, file = self.path.split("/", 2)
        body = INDEX if file == INDEX_FILE else TILE
        if file in odd_replies:
            status, body = odd_replies.pop(file)
            self.send_response(status)
            self.send_header("Location", f"/v2/{file}")
            self.send_header("Content-Range", f"bytes 0-{len(TILE) - 1}/{len(TILE)}")
            self.send_header("Retry-After", 0)
        elif release == "latest":
            body = b""
            self.send_response(302)
            self.send_header("Location", f"/v2/{file}")
            if file == INDEX_FILE:
                self.send_header("Retry-After", 5)
        else:
            self.send_response(200)
        self.end_headers()
        self.wfile.write(body)


def run(scheme, release):
    """Returns the exit code, the table and the paths that were requested, starting with no cache."""
    paths.clear()
    times.clear()
    shutil.rmtree("tiles", ignore_errors=True)
    address = f"{scheme}://localhost:{HTTPS if scheme == 'https' else HTTP}/{release}"
    ended = program.run(program.arguments(small_archive.ALL_CELLS, archive=address))
    return ended.returncode, ended.stdout, list(paths)


context = ssl.SSLContext(ssl.PROTOCOL_TLS_SERVER)
context.load_cert_chain("server.pem", "server.key")
archive_server.start(Archive, HTTPS, context)
archive_server.start(Archive, HTTP)

table = small_archive.table_of("2,2")
moves = [f"/{release}/{file}" for file in [INDEX_FILE, TILE_FILE] for release in ["latest", "v2"]]
assert run("https", "latest") == (0, table, moves), paths
assert times[1] - times[0] >= 5, "the retry delay wasn't obeyed"

odd_replies[INDEX_FILE] = (200, INDEX[:-9])
assert run("https", "v2") == (0, table, [f"/v2/{INDEX_FILE}"] * 2 + [f"/v2/{TILE_FILE}"]), paths

# Whatever a reply's status, and however much of its body comes, https is the same as http.
for file, whole in [(INDEX_FILE, INDEX), (TILE_FILE, TILE)]:
    for status, body in itertools.product([200, 206, 301, 308, 404, 429, 503], [b"", whole[:5], whole]):
        outcomes = []
        for scheme in "http", "https":
            odd_replies[file] = (status, body)
            outcomes.append(run(scheme, "v1"))
        assert outcomes[0] == outcomes[1], (status, body, outcomes)
        assert outcomes[0][:2] == ((1, "") if status == 404 else (0, table)), (status, body, outcomes)
