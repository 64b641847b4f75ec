#!/usr/bin/env python3
# Runs the built program over a real socket, on a year of quarter-degree grids, with each file behind
# the ten redirects that it allows at most.
import socket

import archive_server
import demo_archive
import program
from program import URL

requests = []
other = socket.create_server(("127.0.0.1", 0))
other.setblocking(False)
elsewhere = f"127.0.0.1:{other.getsockname()[1]}/v2/t2m/index.json"


class Archive(demo_archive.Archive):
    """Sends /N/FILE on to /N-1/FILE, and serves /0/FILE. The odd steps have two slashes."""

    def do_GET(self):
        target = self.requestline.split()[1]  # self.path has lost any second slash.
        requests.append(target)
        step, file = target.partition("?")[0].lstrip("/").split("/", 1)
        if step == "away":
            self.reply(302, {"Location": f"http://ann:hush@{elsewhere}?key=hush"}, b"")
        elif step == "0":
            self.path = f"/{file}"
            super().do_GET()
        else:
            status = [301, 302, 303, 307, 308][int(step) % 5]
            self.reply(status, {"Location": URL + target_of(int(step) - 1, file)}, b"moved")


def target_of(step, file):
    return f"{'/' * (1 + step % 2)}{step}/{file}?key=hush{step}"


def run(path, *options):
    requests.clear()
    words = program.arguments(["globe=-90,90,0,360"], *options, archive=URL + path, last="2020-12")
    ended = program.run(words)
    assert "hush" not in ended.stderr, ended.stderr
    return ended


archive_server.start(Archive, program.PORT)

direct = run("/0", "--cache", "direct")
files = [target.removeprefix("/0/") for target in requests]
assert direct.returncode == 0 and len(files) == 1 + 48, direct

moved = run("/10?key=mine", "--redirects", "10")
assert (moved.returncode, moved.stdout) == (0, direct.stdout), moved
assert requests == [
    target
    for file in files
    for target in [f"/10/{file}?key=mine"] + [target_of(step, file) for step in reversed(range(10))]
], requests

too_far = run("/11", "--redirects", "10")
assert (too_far.returncode, too_far.stdout, len(requests)) == (1, "", 11), too_far
assert "t2m/index.json" in too_far.stderr and "--redirects" in too_far.stderr, too_far

away = run("/away")
assert (away.returncode, away.stdout) == (1, "") and f"http://{elsewhere}" in away.stderr, away
try:
    other.accept()
    raise AssertionError("the other server was called")
except BlockingIOError:
    pass
