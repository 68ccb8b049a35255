#!/usr/bin/env python3
"""Moves downloads out and straight back, in a shell loop, while the built program is watching."""
import os
import subprocess
import sys
import time

PDFS = int(sys.argv[1]) if len(sys.argv) > 1 else 500
FOLDERS = ["Downloads", "Documents", "Pictures", "Taxes"]
COMMAND = [os.environ["PROGRAM"], "--rules", "rules", "--state", "state", "watch", *FOLDERS]
LOOP = 'for f in *.pdf; do mv "$f" ../Taxes/; mv "../Taxes/$f" .; done'


def download(name):
    with open(f"Downloads/{name}", "w") as file:
        file.write(name)


def wait_for(what, is_done):
    start = time.monotonic()
    while not is_done():
        assert time.monotonic() - start < 120, f"gave up waiting for {what}"
        time.sleep(0.05)


def watch(settle, scene):
    sorter = subprocess.Popen(COMMAND + ["--settle", settle], stderr=subprocess.DEVNULL)
    try:
        scene()
    finally:
        sorter.terminate()
        sorter.wait()


def make_trips():
    wait_for("the first look", lambda: os.path.exists("state/ledger"))
    subprocess.check_call(["sh", "-c", LOOP], cwd="Downloads")


def let_it_sort():
    download("last.jpg")
    wait_for("the last download", lambda: os.path.exists("Pictures/last.jpg"))


for folder in FOLDERS:
    os.mkdir(folder)
with open("rules", "w") as file:
    file.write("name *.jpg -> Pictures\nname *.pdf -> Documents\n")
pdfs = [f"{number:05}.pdf" for number in range(PDFS)]
for name in pdfs + [f"{number}.jpg" for number in range(50)]:
    download(name)

# Files that no rule matches make each look slower, so that more trips fall within one.
others = [f"0-{number}.txt" for number in range(10 * PDFS)]
for name in others:
    download(name)

watch("1h", make_trips)
watch("200ms", let_it_sort)
assert os.listdir("Documents") == [] and len(os.listdir("Pictures")) == 51
assert sorted(os.listdir("Downloads")) == sorted(pdfs + others)
