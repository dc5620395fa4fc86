#!/usr/bin/env python3
"""Runs the example in README.md against the built server. No call may fail, and a block that's
followed by its output has to print just that."""
import os
import re
import shutil
import subprocess
from pathlib import Path

from client import ADMIN, with_server

END = "-- end of block --\n"


def run():
    readme = (Path(__file__).parent.parent / "README.md").read_text()
    blocks = re.findall(r"```sh\n(.*?)```\n(?:```text\n(.*?)```)?", readme, re.DOTALL)
    script = "".join(f"{commands}echo {END}" for commands, _ in blocks)
    printed = subprocess.run(
        ["sh", "-euc", script],
        env={**os.environ, "ADMIN_TOKEN": ADMIN}, stdout=subprocess.PIPE, text=True, check=True,
    ).stdout
    assert '"error"' not in printed, printed
    assert any(shown for _, shown in blocks)
    for (_, shown), got in zip(blocks, printed.split(END)):
        assert not shown or got == shown, got


if shutil.which("curl"):
    with_server(run)
else:
    Path(os.environ["SKIP_FILE"]).write_text("it needs curl")
