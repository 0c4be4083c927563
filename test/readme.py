#!/usr/bin/env python3
"""Runs README.md's example with the built program, $PROGRAM, and compares what the office prints."""
import os
import re
import subprocess

from harness import PORT

PROJECT = os.path.join(os.path.dirname(__file__), "..")

# On a busy machine, the office may need more than the example's second to start.
WAIT_FOR_OFFICE = f"""
for _ in $(seq 100); do
  python3 -c 'import socket; socket.create_connection(("127.0.0.1", {PORT}))' 2>/dev/null && break
  sleep 0.2
done"""

with open(os.path.join(PROJECT, "README.md")) as file:
    blocks = dict(re.findall(r"```(\w+)\n(.*?)```", file.read(), re.DOTALL))

script = (blocks["sh"].replace("8471", str(PORT)).replace("tmp/main", '"$PROGRAM"')
          .replace("sleep 1", WAIT_FOR_OFFICE))
printed = subprocess.check_output(["sh", "-c", script], cwd=PROJECT, text=True, timeout=120,
                                  env=os.environ | {"TMPDIR": os.getcwd()})
assert printed == blocks["text"], printed
