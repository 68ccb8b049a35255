#!/usr/bin/env python3
"""Runs the built program on a crowded folder, while its owner drags files back."""
import os
import subprocess
import sys
import time

DOWNLOADS = int(sys.argv[1]) if len(sys.argv) > 1 else 2000
ALREADY_FILED = 5 * DOWNLOADS
COMMAND = [os.environ["PROGRAM"], "--rules", "rules", "--state", "state"]


def write(path, text):
    with open(path, "w") as file:
        file.write(text)


def output(*arguments):
    return subprocess.check_output([*COMMAND, *arguments], text=True).splitlines()


def wait_for(what, is_done):
    start = time.monotonic()
    while not is_done():
        assert sorter.poll() is None, "the sorter has stopped"
        assert time.monotonic() - start < 300, f"gave up waiting for {what}"
        time.sleep(0.05)


os.mkdir("Downloads")
os.mkdir("Documents")
write("rules", "bytes %PDF -> Documents\n")
kept = [f"ticket-{number}.pdf" for number in range(DOWNLOADS // 2)]
for name in kept + [f"work-{number}.pdf" for number in range(DOWNLOADS // 2)]:
    write(f"Downloads/{name}", f"%PDF {name}")
for number in range(ALREADY_FILED):
    write(f"Documents/old-{number}.pdf", "%PDF")

sorter = subprocess.Popen(
    COMMAND + ["watch", "Downloads", "Documents", "--settle", "200ms"], stderr=subprocess.DEVNULL
)
try:
    for name in sorted(kept):
        wait_for(name, lambda: os.path.exists(f"Documents/{name}"))
        os.rename(f"Documents/{name}", f"Downloads/{name}")

    wait_for("the corrections", lambda: len(output("corrections")) == len(kept))
    write("Downloads/last", "%PDF last")
    wait_for("the last download", lambda: os.path.exists("Documents/last"))
finally:
    sorter.terminate()
    sorter.wait()

assert sorted(os.listdir("Downloads")) == sorted(kept)
assert len(os.listdir("Documents")) == ALREADY_FILED + DOWNLOADS // 2 + 1
suggested = output("suggest")
assert suggested[2] == "name ticket*.pdf -> Downloads" and len(suggested) == 3 + len(kept)
assert output("suggest", "--since", "1d") == suggested
assert output("corrections", "--since", "1d") == output("corrections")
assert output("suggest", "--since", "0s") == ["# Nothing to suggest."]
assert output("corrections", "--since", "0s") == ["No corrections in that time."]
