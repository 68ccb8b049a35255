#!/usr/bin/env python3
"""Sorts a crowded folder onto two disks and undoes that, killing the built program as it works."""
import os
import subprocess
import sys
import tempfile

from harness import COMMAND, output, read, wait_for, write

DOWNLOADS = int(sys.argv[1]) if len(sys.argv) > 1 else 600
FOLDERS = ["Downloads", "Documents", "Pictures"]
WATCH = ["watch", *FOLDERS, "--settle", "200ms"]
UNDO = ["undo", *FOLDERS, "--since", "1h"]


def kill_once(arguments, is_far_enough):
    process = subprocess.Popen(
        COMMAND + arguments, stdout=subprocess.DEVNULL, stderr=subprocess.DEVNULL
    )
    try:
        wait_for(
            "the moment to kill it",
            lambda: is_far_enough(len(os.listdir("Downloads"))),
            process,
            seconds=300,
            interval=0.005,
        )
    finally:
        process.kill()
        process.wait()


def history():
    return [line.split("  ", 1)[1] for line in output("history")]


places = {}
for number in range(DOWNLOADS // 2):
    places[f"{number:06}.jpg"] = f"Pictures/{number:06}.jpg"
    places[f"{number:06}.pdf"] = f"Documents/{number:06}.pdf"
lines = [f"{name} -> {place}" for name, place in places.items()]
stops = range(0, DOWNLOADS, DOWNLOADS // 5)

with tempfile.TemporaryDirectory(dir="/dev/shm") as other_disk:
    os.mkdir("Downloads")
    os.mkdir("Documents")
    os.symlink(other_disk, "Pictures")
    write("rules", "name *.jpg -> Pictures\nname *.pdf -> Documents\n")
    for name in places:
        write(f"Downloads/{name}", name)

    for stop in reversed(stops):
        kill_once(WATCH, lambda count: count <= stop)
    assert output("undo", *FOLDERS, "--name", "nothing") == ["No moves."]  # This takes a look.
    assert history() == lines

    for stop in stops:
        kill_once(UNDO, lambda count: count > stop)
    output(*UNDO)
    assert sorted(os.listdir("Downloads")) == list(places)
    assert os.listdir("Documents") == os.listdir("Pictures") == []

    kill_once(WATCH, lambda count: count == 0)
    assert output("undo", *FOLDERS, "--name", "nothing") == ["No moves."]
    assert history() == [f"{line}  (undone)" for line in lines] + lines
    assert output("corrections") == ["No corrections yet."]
    for name, place in places.items():
        assert read(place) == name
