#!/usr/bin/env python3
"""Runs the built program on a crowded folder, while its owner drags files back."""
import os
import sys

from harness import output, wait_for, wait_for_file, watching, write

DOWNLOADS = int(sys.argv[1]) if len(sys.argv) > 1 else 2000
ALREADY_FILED = 5 * DOWNLOADS
SECONDS = 300

os.mkdir("Downloads")
os.mkdir("Documents")
write("rules", "bytes %PDF -> Documents\n")
kept = [f"ticket-{number}.pdf" for number in range(DOWNLOADS // 2)]
for name in kept + [f"work-{number}.pdf" for number in range(DOWNLOADS // 2)]:
    write(f"Downloads/{name}", f"%PDF {name}")
for number in range(ALREADY_FILED):
    write(f"Documents/old-{number}.pdf", "%PDF")

with watching(["Downloads", "Documents"], seconds_to_stop=SECONDS) as sorter:
    for name in sorted(kept):
        wait_for_file(f"Documents/{name}", sorter, SECONDS)
        os.rename(f"Documents/{name}", f"Downloads/{name}")

    wait_for("the corrections", lambda: len(output("corrections")) == len(kept), sorter, SECONDS)
    write("Downloads/last", "%PDF last")
    wait_for_file("Documents/last", sorter, SECONDS)

assert sorted(os.listdir("Downloads")) == sorted(kept)
assert len(os.listdir("Documents")) == ALREADY_FILED + DOWNLOADS // 2 + 1
suggested = output("suggest")
assert suggested[2] == "name ticket*.pdf -> Downloads" and len(suggested) == 3 + len(kept)
assert output("suggest", "--since", "1d") == suggested
assert output("corrections", "--since", "1d") == output("corrections")
assert output("suggest", "--since", "0s") == ["# Nothing to suggest."]
assert output("corrections", "--since", "0s") == ["No corrections in that time."]
