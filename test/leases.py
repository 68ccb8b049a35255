#!/usr/bin/env python3
"""Runs the built program while this one holds real leases, and ignores requests to release them."""
import fcntl
import os
import signal

from harness import output, read, wait_for_file, watching, write

SECONDS = 20  # By default, Linux itself ends a lease after 45.

signal.signal(signal.SIGIO, signal.SIG_IGN)


def lease(path):
    held = os.open(path, os.O_RDONLY)
    fcntl.fcntl(held, fcntl.F_SETLEASE, fcntl.F_WRLCK)
    return held


def sort_another(name):
    write(f"Downloads/{name}", name)
    wait_for_file(f"Documents/{name}", sorter, SECONDS)


os.mkdir("Downloads")
os.mkdir("Documents")
write("rules", "name *.pdf -> Documents\n")
filed = [f"Documents/old-{number}.pdf" for number in range(200)]
for path in filed + ["Downloads/late.pdf", "Downloads/late.pdf.aria2"]:
    write(path, path)

leases = [lease(path) for path in filed]
with watching(["Downloads", "Documents"]) as sorter:
    sort_another("first.pdf")

    # This lease is on a file that the sorter has already read.
    late = lease("Downloads/late.pdf")
    os.remove("Downloads/late.pdf.aria2")
    sort_another("second.pdf")
    sort_another("third.pdf")
    assert os.listdir("Downloads") == ["late.pdf"]

    os.close(late)
    write("Downloads/late.pdf", "edited")  # This saves waiting for the next try.
    wait_for_file("Documents/late.pdf", sorter, SECONDS)

troubles = [line for line in read("log").splitlines(True) if not line.startswith("sorted ")]
assert sorted(troubles) == sorted(
    f"can't read \"{path}\": it's busy\n" for path in filed + ["Downloads/late.pdf"]
)
assert output("corrections") == ["No corrections yet."]
