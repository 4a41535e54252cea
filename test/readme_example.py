#!/usr/bin/env python3
"""Runs README.md's example on the built server, and checks that it shows what it says it will."""
import json
import os
import pathlib
import re
import shutil
import subprocess
import sys

sys.dont_write_bytecode = True
from harness import running_server

if not shutil.which("curl"):
    pathlib.Path(os.environ["SKIP_FILE"]).write_text("the example needs curl")
    sys.exit()

readme = (pathlib.Path(__file__).resolve().parent.parent / "README.md").read_text()
example = re.search(r"```sh\n(.*?)```", readme, re.S)[1]
with running_server(names=[]):
    command = example.replace("127.0.0.1:8080", "127.0.0.1:" + os.environ["PORT"])
    printed = subprocess.check_output(["bash", "-ec", command], text=True)

replies = [json.loads(line) for line in printed.splitlines() if line]
assert not any("error" in reply for reply in replies), replies
_, found, first, signed_in, results, won = replies

[collision] = found["collisions"]
assert collision["must_exclude"] and f'# "{collision["clashes"][0]["reason"]}"' in example, collision
assert list(first["variants"]) == [collision["experiment"]] and signed_in == first, signed_in
counts = [(it["visitors"], it["goals"]["signup"]["converted"]) for it in results["variants"]]
assert sorted(counts) == [(0, 0), (1, 1)], results
assert len(won["paused"]) == 1, won
