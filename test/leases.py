#!/usr/bin/env python3
"""Runs the built program while this one holds real leases, and ignores requests to release them."""
import fcntl
import os
import signal
import subprocess
import time

COMMAND = [os.environ["PROGRAM"], "--rules", "rules", "--state", "state"]
signal.signal(signal.SIGIO, signal.SIG_IGN)


def write(path, text):
    with open(path, "w") as file:
        file.write(text)


def lease(path):
    held = os.open(path, os.O_RDONLY)
    fcntl.fcntl(held, fcntl.F_SETLEASE, fcntl.F_WRLCK)
    return held


def wait_for(path):
    start = time.monotonic()
    while not os.path.exists(path):
        # By default, Linux itself ends a lease after 45 seconds.
        assert time.monotonic() - start < 20, f"gave up waiting for {path}"
        time.sleep(0.05)


def sort_another(name):
    write(f"Downloads/{name}", name)
    wait_for(f"Documents/{name}")


os.mkdir("Downloads")
os.mkdir("Documents")
write("rules", "name *.pdf -> Documents\n")
filed = [f"Documents/old-{number}.pdf" for number in range(200)]
for path in filed + ["Downloads/late.pdf", "Downloads/late.pdf.aria2"]:
    write(path, path)

leases = [lease(path) for path in filed]
with open("log", "w") as log:
    sorter = subprocess.Popen(
        COMMAND + ["watch", "Downloads", "Documents", "--settle", "200ms"], stderr=log
    )
try:
    sort_another("first.pdf")

    # This lease is on a file that the sorter has already read.
    late = lease("Downloads/late.pdf")
    os.remove("Downloads/late.pdf.aria2")
    sort_another("second.pdf")
    sort_another("third.pdf")
    assert os.listdir("Downloads") == ["late.pdf"]

    os.close(late)
    write("Downloads/late.pdf", "edited")  # This saves waiting for the next try.
    wait_for("Documents/late.pdf")

    sorter.terminate()
    sorter.wait(20)
finally:
    sorter.kill()

with open("log") as log:
    troubles = [line for line in log if not line.startswith("sorted ")]
assert sorted(troubles) == sorted(
    f"can't read \"{path}\": it's busy\n" for path in filed + ["Downloads/late.pdf"]
)
assert subprocess.check_output(COMMAND + ["corrections"]) == b"No corrections yet.\n"
