#!/usr/bin/env python3
"""Runs README.md's example as it's shown, but on a free PORT. It needs PROGRAM, and curl."""
import os
import re
import subprocess

from client import Server

with open(os.path.join(os.path.dirname(__file__), "..", "README.md")) as readme:
    blocks = re.findall(r"```sh\n(.*?)```", readme.read(), re.DOTALL)
example = "".join(blocks).replace(":8080", f":{os.environ['PORT']}")

with Server():
    printed = subprocess.check_output(["sh", "-e", "-c", example], text=True, timeout=60)

saved = re.findall(r"ccd/(\w+)/\S+: OK", printed)
assert saved == ["science", "flat", "bias", "bias"]
assert printed.splitlines().count("True") == 3
assert "'kind': 'bias', 'required': 2, 'found': 1" in printed
assert re.search(r"\[{'frame': '\w+', 'references': {'bias': \['\w+', '\w+'\]}}\]$", printed)
