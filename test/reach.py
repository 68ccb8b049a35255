#!/usr/bin/env python3
"""Fails if `may read anything` is used for more than the names in the folders that preview lists."""
import os
import subprocess

NAMED_PLACES = {
    "args",
    "$--rules",
    "$--state",
    "$HOME/.config/downsort/rules",
    "$HOME/.local/state/downsort",
    "$XDG_CONFIG_HOME/downsort/rules",
    "$XDG_STATE_HOME/downsort",
}

project = os.path.dirname(os.path.dirname(os.path.abspath(__file__)))
table = subprocess.check_output(["stet", "needs", "-v"], cwd=project, text=True)
rows = [line.split(" | ") for line in table.splitlines()]

# A `made` row says which function builds a path, and a `read` row says what's done with one.
others = [
    (row[0], row[1], row[3].split("#")[0])
    for row in rows
    if row[0] in ("made", "read") and row[1] not in NAMED_PLACES
]
assert others == [
    ("made", "any", "./src/main.preview"),
    ("read", "any", "std/system.Fs.list"),
], others
