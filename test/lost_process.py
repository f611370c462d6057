#!/usr/bin/env python3
"""Kills the old module's process while the built program waits for its answer."""

import os
import signal
import subprocess
import sys
import time
from pathlib import Path

START, TARGET = "4000 glucose", "4000 fructose"

# Python only grows this large once it's matching the lesson above.
BUSY_BYTES = 60 << 20


def busy_descendant(root):
    parents, busy = {}, []
    for stat in Path("/proc").glob("[0-9]*/stat"):
        try:
            fields = stat.read_bytes().rsplit(b")", 1)[1].split()
        except (OSError, IndexError):
            continue  # That process has ended.

        pid = int(stat.parent.name)
        parents[pid] = int(fields[1])
        if int(fields[21]) * os.sysconf("SC_PAGE_SIZE") > BUSY_BYTES:
            busy.append(pid)

    def is_descendant(pid):
        return pid in parents and (parents[pid] == root or is_descendant(parents[pid]))

    return next(filter(is_descendant, busy), None)


def run_and_kill(*arguments):
    """Returns the exit code, the output and the last message."""
    with open("out", "w") as out, open("messages", "w") as messages:
        with subprocess.Popen([os.environ["PROGRAM"], *arguments], stdout=out, stderr=messages) as run:
            while (python := busy_descendant(run.pid)) is None:
                assert run.poll() is None, "the program ended before Python was seen at work"
                time.sleep(0.01)

            os.kill(python, signal.SIGKILL)

    return run.returncode, Path("out").read_text(), Path("messages").read_text().splitlines()[-1]


if not Path("/proc/self/stat").exists():
    Path(os.environ["SKIP_FILE"]).write_text("it needs /proc to find Python's process")
    sys.exit()

ended = run_and_kill(START, TARGET)
assert ended == (3, "", "rebuild: the old module gave no answer"), ended

Path("kit.txt").write_text(f"lesson Before: water -> water\nlesson Lost: {START} -> {TARGET}\n"
                           "lesson After: water -> water\n")
exit_code, pages, message = run_and_kill("--booklet", "kit.txt")
assert (exit_code, message) == (3, "rebuild: line 2: the old module gave no answer"), message
assert [line for line in pages.splitlines() if line.startswith("Lesson")] == ["Lesson 1: Before"], pages
