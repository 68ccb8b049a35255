"""What the scripts here share. Each runs in an empty folder, with the built program in $PROGRAM."""
import contextlib
import os
import subprocess
import time

COMMAND = [os.environ["PROGRAM"], "--rules", "rules", "--state", "state"]


def read(path):
    with open(path) as file:
        return file.read()


def write(path, text):
    with open(path, "w") as file:
        file.write(text)


def output(*arguments):
    return subprocess.check_output([*COMMAND, *arguments], text=True).splitlines()


def wait_for(what, is_done, process, seconds=120, interval=0.05):
    """Fails if the time runs out or the process ends first."""
    deadline = time.monotonic() + seconds
    while True:
        has_ended = process.poll() is not None
        if is_done():
            return
        assert not has_ended, f"the program stopped before {what}"
        assert time.monotonic() < deadline, f"gave up waiting for {what}"
        time.sleep(interval)


def wait_for_file(path, process, seconds=120):
    wait_for(path, lambda: os.path.exists(path), process, seconds)


@contextlib.contextmanager
def watching(folders, settle="200ms", seconds_to_stop=20):
    """Runs `watch` during the block, with its standard error in the file `log`."""
    with open("log", "w") as log:
        sorter = subprocess.Popen([*COMMAND, "watch", *folders, "--settle", settle], stderr=log)
    try:
        yield sorter
        sorter.terminate()
        sorter.wait(seconds_to_stop)
    finally:
        sorter.kill()
