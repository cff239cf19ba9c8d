#!/usr/bin/env python3
"""Runs the example in README.md, which has to print just what its comments show."""
import os
import pathlib
import re
import subprocess
import sys

sys.dont_write_bytecode = True
from service import ADMIN_TOKEN, server

readme = (pathlib.Path(__file__).resolve().parent.parent / "README.md").read_text()

# The first block builds the server and starts it, which `server` does here.
commands = "".join(re.findall(r"```sh\n(.*?)```", readme, re.DOTALL)[1:])
shown = [line.removeprefix("# ") for line in commands.splitlines() if line.startswith("# ")]

with server():
    settings = dict(os.environ, ADMIN_TOKEN=ADMIN_TOKEN)
    printed = subprocess.check_output(["sh", "-ec", commands], env=settings, text=True, timeout=60)
    assert shown and printed.splitlines() == shown, printed
