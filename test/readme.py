#!/usr/bin/env python3
# Runs README.md's examples against the made-up archive, and expects the tables that it shows.
import pathlib
import re
import shlex
import textwrap

import archive_server
import demo_archive
import program

readme = (pathlib.Path(__file__).parent.parent / "README.md").read_text()
blocks = [textwrap.dedent(block) for block in re.findall(r"(?:^    .*\n)+", readme, re.MULTILINE)]
examples = [pair for pair in zip(blocks, blocks[1:]) if pair[0].startswith("tmp/main")]
assert len(examples) == 2, examples

archive_server.start(demo_archive.Archive, program.PORT)
for line, table in examples:
    words = shlex.split(line.replace("\\\n", "").replace("http://127.0.0.1:8000", program.URL))
    printed = program.table(words[1:])
    assert printed == table, printed
