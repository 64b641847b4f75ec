"""Runs the built program for a script, with its state folder in the working folder."""
import hashlib
import os
import subprocess

# Where the script's archive is to listen.
PORT, URL = int(os.environ["PORT"]), os.environ["URL"]

# The folder for that archive's tiles, below the cache, as README.md describes it.
_SERVER = URL.removeprefix("http://")
ARCHIVE_FOLDER = f"t2m/{_SERVER.replace(':', '_')}_{hashlib.sha256(_SERVER.encode()).hexdigest()[:16]}"


def arguments(regions, *options, archive=URL, first="2020-01", last="2020-01", limit=1000, per="1s"):
    words = ["--archive", archive, "--limit", str(limit), "--per", per]
    words += ["--variable", "t2m", "--from", first, "--to", last]
    return [*words, *(f"--region={region}" for region in regions), *options]


def _environment():
    return {**os.environ, "XDG_STATE_HOME": os.path.abspath("state")}


def start(words):
    return subprocess.Popen([os.environ["PROGRAM"], *words], env=_environment())


def run(words, timeout=120):
    command = [os.environ["PROGRAM"], *words]
    return subprocess.run(command, env=_environment(), capture_output=True, text=True, timeout=timeout)


def table(words, timeout=120):
    """Returns what's printed by a run that has to succeed."""
    ended = run(words, timeout)
    assert ended.returncode == 0, ended.stderr[-1000:]
    return ended.stdout
