#!/usr/bin/env python3
"""Moves downloads out and straight back, in a shell loop, while the built program is watching."""
import os
import subprocess
import sys

from harness import wait_for_file, watching, write

PDFS = int(sys.argv[1]) if len(sys.argv) > 1 else 500
FOLDERS = ["Downloads", "Documents", "Pictures", "Taxes"]
LOOP = 'for f in *.pdf; do mv "$f" ../Taxes/; mv "../Taxes/$f" .; done'


def download(name):
    write(f"Downloads/{name}", name)


for folder in FOLDERS:
    os.mkdir(folder)
write("rules", "name *.jpg -> Pictures\nname *.pdf -> Documents\n")
pdfs = [f"{number:05}.pdf" for number in range(PDFS)]
for name in pdfs + [f"{number}.jpg" for number in range(50)]:
    download(name)

# Files that no rule matches make each look slower, so that more trips fall within one.
others = [f"0-{number}.txt" for number in range(10 * PDFS)]
for name in others:
    download(name)

with watching(FOLDERS, settle="1h", seconds_to_stop=120) as sorter:
    wait_for_file("state/ledger", sorter)  # It has taken its first look.
    subprocess.check_call(["sh", "-c", LOOP], cwd="Downloads")

with watching(FOLDERS, seconds_to_stop=120) as sorter:
    download("last.jpg")
    wait_for_file("Pictures/last.jpg", sorter)

assert os.listdir("Documents") == [] and len(os.listdir("Pictures")) == 51
assert sorted(os.listdir("Downloads")) == sorted(pdfs + others)
