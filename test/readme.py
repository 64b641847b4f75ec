#!/usr/bin/env python3
# Runs README.md's examples against the made-up archive, and expects the tables that it shows.
import os
import pathlib
import re
import shlex
import subprocess
import textwrap

import archive_server
import demo_archive

readme = (pathlib.Path(__file__).parent.parent / "README.md").read_text()
blocks = [textwrap.dedent(block) for block in re.findall(r"(?:^    .*\n)+", readme, re.MULTILINE)]
examples = [pair for pair in zip(blocks, blocks[1:]) if pair[0].startswith("tmp/main")]
assert len(examples) == 2, examples

archive_server.start(demo_archive.Archive, int(os.environ["PORT"]))
os.environ["XDG_STATE_HOME"] = os.path.abspath("state")
for line, table in examples:
    words = shlex.split(line.replace("\\\n", "").replace("http://127.0.0.1:8000", os.environ["URL"]))
    command = [os.environ["PROGRAM"], *words[1:]]
    printed = subprocess.run(command, check=True, stdout=subprocess.PIPE, text=True, timeout=120).stdout
    assert printed == table, printed
