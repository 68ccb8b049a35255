#!/usr/bin/env python3
"""Deletes, replaces and edits the old copy of a download while the built program compares the two."""
import filecmp
import glob
import os
import shutil
import signal
import sys
import tempfile
import time

from harness import output, read, wait_for, watching, write

MEGABYTES = int(sys.argv[1]) if len(sys.argv) > 1 else 200
OLD, DOWNLOAD = "Documents/a.pdf", "Downloads/a.pdf"


def bytes_read(process):
    return int(read(f"/proc/{process.pid}/io").split()[1])


def replace():
    write("Documents/.new", "small")
    os.rename("Documents/.new", OLD)


def overwrite():
    with open(OLD, "r+") as file:
        file.write("edited")


def try_out(act, other_disk):
    os.mkdir("Downloads")
    os.symlink(other_disk, "Documents")
    shutil.copy("whole", OLD)
    os.utime(OLD, (time.time() - 86400,) * 2)
    shutil.copy("whole", DOWNLOAD)
    with watching(["Downloads", "Documents"]) as sorter:
        wait_for("the comparison", lambda: bytes_read(sorter) > 4_000_000, sorter, interval=0.001)
        sorter.send_signal(signal.SIGSTOP)  # So a slow machine can't make this late.
        was_in_time = os.path.exists(DOWNLOAD)
        if was_in_time:
            act()
        sorter.send_signal(signal.SIGCONT)
        wait_for("the move", lambda: "a.pdf" in read("log"), sorter)

    whole = [path for path in glob.glob("Do*/*") if filecmp.cmp("whole", path, shallow=False)]
    history = output("history")
    if act is nothing or not was_in_time:
        assert whole == [OLD] and history[-1].endswith(f"  a.pdf -> {OLD}"), (whole, history)
    else:
        assert whole == [DOWNLOAD] and history == ["No moves."], (whole, history)
        assert read("log").startswith("couldn't move")

    shutil.rmtree("Downloads")
    shutil.rmtree("state")
    os.remove("Documents")


def nothing():
    pass


write("rules", "name *.pdf -> Documents\n")
with open("whole", "wb") as file:
    for _ in range(MEGABYTES):
        file.write(os.urandom(1_000_000))

for act in [nothing, lambda: os.remove(OLD), replace, overwrite]:
    with tempfile.TemporaryDirectory(dir="/dev/shm") as other_disk:
        try_out(act, other_disk)
