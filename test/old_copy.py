#!/usr/bin/env python3
"""Deletes, replaces and edits the old copy of a download while the built program compares the two."""
import filecmp
import glob
import os
import shutil
import signal
import subprocess
import sys
import tempfile
import time

MEGABYTES = int(sys.argv[1]) if len(sys.argv) > 1 else 200
COMMAND = [os.environ["PROGRAM"], "--rules", "rules", "--state", "state"]
OLD, DOWNLOAD = "Documents/a.pdf", "Downloads/a.pdf"


def wait_for(what, is_done):
    start = time.monotonic()
    while not is_done():
        assert time.monotonic() - start < 120, f"gave up waiting for {what}"
        time.sleep(0.001)


def read(path):
    with open(path) as file:
        return file.read()


def bytes_read(process):
    return int(read(f"/proc/{process.pid}/io").split()[1])


def replace():
    with open("Documents/.new", "w") as file:
        file.write("small")
    os.rename("Documents/.new", OLD)


def overwrite():
    with open(OLD, "r+") as file:
        file.write("edited")


def try_out(act, other_disk):
    os.mkdir("Downloads")
    os.symlink(other_disk, "Documents")
    shutil.copy("whole", OLD)
    os.utime(OLD, (time.time() - 86400,) * 2)
    shutil.copy("whole", DOWNLOAD)
    with open("log", "w") as log:
        sorter = subprocess.Popen(
            COMMAND + ["watch", "Downloads", "Documents", "--settle", "200ms"], stderr=log
        )
    try:
        wait_for("the comparison", lambda: bytes_read(sorter) > 4_000_000)
        sorter.send_signal(signal.SIGSTOP)  # So a slow machine can't make this late.
        was_in_time = os.path.exists(DOWNLOAD)
        if was_in_time:
            act()
        sorter.send_signal(signal.SIGCONT)
        wait_for("the move", lambda: "a.pdf" in read("log"))
        sorter.terminate()
        sorter.wait(20)
    finally:
        sorter.kill()

    whole = [path for path in glob.glob("Do*/*") if filecmp.cmp("whole", path, shallow=False)]
    history = subprocess.check_output(COMMAND + ["history"], text=True)
    if act is nothing or not was_in_time:
        assert whole == [OLD] and history.endswith(f"  a.pdf -> {OLD}\n"), (whole, history)
    else:
        assert whole == [DOWNLOAD] and history == "No moves.\n", (whole, history)
        assert read("log").startswith("couldn't move")

    shutil.rmtree("Downloads")
    shutil.rmtree("state")
    os.remove("Documents")


def nothing():
    pass


with open("rules", "w") as file:
    file.write("name *.pdf -> Documents\n")
with open("whole", "wb") as file:
    for _ in range(MEGABYTES):
        file.write(os.urandom(1_000_000))

for act in [nothing, lambda: os.remove(OLD), replace, overwrite]:
    with tempfile.TemporaryDirectory(dir="/dev/shm") as other_disk:
        try_out(act, other_disk)
